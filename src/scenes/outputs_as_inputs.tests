// Inputs that are really some step's output: declared ones first, and then found ones.
import file_details
import io
import server/scenarios {
  CommandResult, main_host, read_file, remove_file, run_command, write_file,
}
import ./helpers {
  expect_refused, finding, is_up_to_date, one_step, pair_and_last, printed, ran_because, set_mode,
  with_found, with_project,
}

test "no step runs on an output that was damaged earlier in the same build" with scenarios {
  with_project(() => {
    others = """
      step vandal
        out v
        run put x o; join v
      step user
        in  x
        out y
        run join y
      """
    write_file("Wholefile", one_step("join x") + others)
    expect run_command("").stderr == "user: failed, because input x changed after step s finished\n"
    expect read_file("y") is none
    expect run_command("").exit_code == 0 and read_file("y") == "one"
  })
}

test "no step runs on an output under another name" with scenarios {
  name = each("./x", "/here/x", "../here/x", "link")
  with_project(() => {
    write_file("Wholefile", one_step("fail") + "step user\nin {name}\nout y\nrun join y")
    write_file("x", "half")
    main_host().run_function(() => file_details.make_symlink("x", "link"))
    expect run_command("user").stderr
      == "user: failed, because input {name} is really the output x, and has to be named that way\n"
    expect read_file("y") is none
  })
}

test "no step runs on a link that's in an output's place" with scenarios {
  with_project(() => {
    write_file("Wholefile", one_step("join x") + "step user\nin ./x\nout y\nrun join y")
    main_host().run_function(() => file_details.make_symlink("b", "x"))
    expect run_command("user").exit_code == 1 and read_file("y") is none
  })
}

test "an input is refused just when its path comes to an output, wherever that leads"
    with scenarios {
  (link, target): (Path, Path) = each(("out/x", "../d/x"), ("out/x", "/here/d/x"), ("out", "d"))
  name = each("./out/x", "out/.//x", "d/../out/x", "/here/out/x", "../here/out/x", "far", "d/x")
  with_project(() => {
    write_file("Wholefile", "step s\nout out/x\nrun fail\nstep user\nin {name}\nout y\nrun join y")
    write_file("d/x", "source")
    main_host().run_function(() => {
      if "{link}" != "out" { io.make_folders("out") }
      file_details.make_symlink(target, link)
      file_details.make_symlink("out/x", "far")
    })

    ran = run_command("user")
    if name == "d/x" {
      expect ran.exit_code == 0 and read_file("y") == "source"
    } else {
      expect ran.stderr.contains("input {name} is really the output out/x")
      expect ran.exit_code == 1 and read_file("y") is none
    }
  })
}

test "a declared hard link to an output counts as a source" with scenarios {
  with_project(() => {
    by_link = "step by-link\nin hard\nout y\nrun join y\n"
    by_name = "step by-name\nin ./x\nout z\nrun join z\n"
    write_file("Wholefile", one_step("join x") + by_link + by_name)
    expect run_command("s").exit_code == 0
    main_host().run_function(() => file_details.make_hard_link("x", "hard"))
    expect run_command("by-link by-name") == CommandResult {
      exit_code: 1,
      stdout: "by-link: running, because it has no receipt\nby-link: installed y\n",
      stderr: "by-name: failed, because input ./x is really the output x, "
        + "and has to be named that way\n",
    }

    expect read_file("y") == "one" and read_file("z") is none
  })
}

const generator = "step gen\nin a\nout out/h\nrun join out/h\n"

// Leaves half of the generator's output in place, with several ways to reach it.
fn plant_half_output() {
  write_file("out/h", "on")
  main_host().run_function(() => {
    file_details.make_symlink("out/h", "near")
    file_details.make_symlink("/here/out", "folder")
    file_details.make_hard_link("out/h", "hard")
  })
}

test "an output can only be found if it's declared, however it's spelled or linked" with scenarios {
  path = each(
    "out/h",
    "d/../out//h",
    "/here/out/h",
    "../here/out/h",
    "near",
    "folder/h",
    "hard",
    "$STAGE/up",
  )
  with_project(() => {
    plant_half_output()
    user = finding("link up /here/near; join x; list x: {path}")
    write_file("Wholefile", generator + user)
    said = path.replace("$STAGE", "/here/.whole/stage/s")
    expect_refused("input {said} is made by step gen, and has to be declared")

    write_file("Wholefile", generator + user + "in out/h")
    expect run_command("s").exit_code == 0 and read_file("x") == "one"
    expect run_command("s") == printed(["gen: up to date", "s: up to date"])
  })
}

test "a finished output, a missing one and the step's own can't be found either" with scenarios {
  with_project(() => {
    write_file("Wholefile", generator + finding("join x; list x: out/h"))
    reason = "input out/h is made by step gen, and has to be declared"
    expect_refused(reason)
    expect run_command("").stderr == "s: failed, because {reason}\n" and read_file("out/h") == "one"

    write_file("x", "old")
    write_file("Wholefile", finding("join x; list x: x"))
    expect_refused("input x is made by step s, and has to be declared")
  })
}

test "declaring one output doesn't allow another of the same step" with scenarios {
  with_project(() => {
    write_file(
      "Wholefile",
      pair_and_last + "\n" + finding("join x; list x: out/joined") + "in out/size",
    )
    expect_refused("input out/joined is made by step pair, and has to be declared")
  })
}

test "a recorded input that's now an output has just that cause" with scenarios {
  contents: Str? = each("one", "new", none)
  with_found("x: ./d/a", () => {
    write_file("Wholefile", finding("copy-list list; join x") + "step gen\nout d/a\nrun fail")
    remove_file("d/a")
    main_host().run_function(() => io.remove("d"))
    if contents is some(text) { write_file("d/a", text) }
    cause = "input ./d/a is now made by step gen"
    expect run_command("s").stdout == "s: running, because {cause}\n"
    expect_refused("input ./d/a is made by step gen, and has to be declared")
    write_file("list", "")
    expect run_command("s") == ran_because(cause) and is_up_to_date()
  })
}

test "a hard link stops being an output once that output is replaced" with scenarios {
  with_project(() => {
    first = "step first\nout y\ndeps\nrun join y; list y: b\n"
    write_file("Wholefile", first + generator + finding("join x; list x: hard"))
    write_file("hard", "on")
    main_host().run_function(() => file_details.make_hard_link("b", "twin"))
    expect run_command("first s").exit_code == 0

    main_host().run_function(() => {
      io.make_folders("out")
      file_details.make_hard_link("hard", "out/h")
      file_details.make_hard_link("hard", "spare")
    })

    ran = run_command("")
    expect ran.exit_code == 0 and ran.stdout.ends_with("gen: installed out/h\ns: up to date\n")
  })
}

type Obstacle = shut | unsearchable | long_name | file_for_folder | circle | denied

test "an output that can't be looked at makes no difference to a step that doesn't need it"
    with scenarios {
  obstacle = each(Obstacle.all)
  with_project(() => {
    output = if obstacle is :long_name { "k".repeat(256) } else { "priv/k" }
    user = finding("copy-list list; join x")
    write_file("Wholefile", "step d\nout {output}\nrun fail\n" + generator + user)
    plant_half_output()
    main_host().run_function(() => file_details.make_hard_link("b", "twin"))
    if obstacle is not :file_for_folder | :circle { write_file("priv/k", "") }
    match obstacle {
      :shut => set_mode("priv", 0)
      :unsearchable => set_mode("priv", 0o600)
      :long_name => {}
      :file_for_folder => write_file("priv", "")
      :circle => main_host().run_function(() => file_details.make_symlink("priv", "priv"))
      :denied => main_host().edit_disk(disk => disk.denied.push("priv/k"))
    }

    write_file("list", "x: b")
    expect run_command("s") == printed(["s: running, because it has no receipt", "s: installed x"])
    expect is_up_to_date()
    write_file("b", "new")
    expect run_command("s") == ran_because("input b changed")

    // The outputs that can be looked at still count.
    write_file("list", "x: b hard")
    write_file("b", "newer")
    expect_refused("input hard is made by step gen, and has to be declared")
  })
}
