// Running steps in their staging folders, and what a failure leaves.
import file_details
import server/scenarios { CommandResult, main_host, read_file, run_command, write_file }
import ./helpers {
  contents_of, has_staged_files, is_up_to_date, mode_of, one_step, pair_and_last, printed,
  with_project,
}

test "steps run in order, and their outputs are installed" with scenarios {
  with_project(() => {
    write_file("Wholefile", pair_and_last)
    expect run_command("") == printed([
      "pair: running, because it has no receipt",
      "pair: installed out/joined, out/size",
      "last: running, because it has no receipt",
      "last: installed last",
    ])
    expect read_file("out/joined") == "onetwo" and read_file("last") == "6"
    expect not has_staged_files()
  })
}

test "a step that fails leaves the old output" with scenarios {
  (command, reason) = each(
    ("join x; fail", "its command exited with 3"),
    ("fail\nrun join x", "its command exited with 3"),
    ("join other", "it didn't write the file $STAGE/x"),
  )
  with_project(() => {
    write_file("Wholefile", one_step(command))
    write_file("x", "old")
    ran = run_command("")
    expect ran.exit_code == 1 and ran.stderr == "s: failed, because {reason}\n"
    expect read_file("x") == "old" and not has_staged_files()
  })
}

test "no output is installed unless all were written" with scenarios {
  with_project(() => {
    write_file("Wholefile", one_step("join x") + "out y")
    expect run_command("").stderr == "s: failed, because it didn't write the file $STAGE/y\n"
    expect read_file("x") is none
  })
}

test "a failure stops the steps that need it, and no others" with scenarios {
  with_project(() => {
    others = """
      step t
        in  x
        out y
        run join y
      step u
        in  y
        out z
        run join z
      step apart
        in  b
        out w
        run join w
      """
    write_file("Wholefile", one_step("fail") + others)
    write_file("x", "old")
    expect run_command("").stderr.lines() == [
      "s: failed, because its command exited with 3",
      "t: skipped, because step s didn't finish",
      "u: skipped, because step t didn't finish",
    ]
    expect read_file("y") is none and read_file("w") == "two"
  })
}

test "a step fails if an input is missing, or a folder is in an output's place" with scenarios {
  with_project(() => {
    write_file("Wholefile", one_step("join x") + "in c")
    expect run_command("")
      == CommandResult { exit_code: 1, stderr: "s: failed, because c: no such file or folder\n" }
    write_file("c", "")
    write_file("x/kept", "mine")
    expect run_command("")
      == CommandResult { exit_code: 1, stderr: "s: failed, because x: it's a folder\n" }
  })
}

test "what a command writes outside its staging folder isn't trusted" with scenarios {
  with_project(() => {
    write_file("Wholefile", one_step("join x"))
    expect run_command("").exit_code == 0
    write_file("Wholefile", one_step("put x half"))
    expect run_command("").exit_code == 1
    write_file("Wholefile", one_step("join x"))
    expect run_command("").stdout.contains("because output x doesn't match its receipt")
  })
}

test "a read-only folder in a staging folder doesn't block later builds" with scenarios {
  mode = each(0o500, 0)
  with_project(() => {
    write_file("Wholefile", one_step("join x"))
    write_file(".whole/stage/s/unpacked/inner/file", "")
    main_host().run_function(() => {
      file_details.chmod(".whole/stage/s/unpacked/inner", mode)
      file_details.chmod(".whole/stage/s/unpacked", mode)
      file_details.chmod(".whole/stage/s", mode)
    })

    expect run_command("").exit_code == 0 and not has_staged_files()
  })
}

test "no mode of a staging folder makes any difference to a step" with scenarios {
  folder = each(".", "p", "p/q")
  mode = each("0", "100", "200", "300", "400", "500", "600", "2555")
  with_project(() => {
    // If the runner lost its watch, the new files would look like a swap of d.
    make = "join x; join p/y; join p/q/z; mode p/q/z 440; put new 1; put d/new 1; list x: b"
    write_file(
      "Wholefile",
      "step s\nin d/a\nout x p/y p/q/z\ndeps\nrun {make}; mode {folder} {mode}",
    )
    write_file("x", "old")
    expect run_command("")
      == printed(["s: running, because it has no receipt", "s: installed x, p/y, p/q/z"])
    expect contents_of(["x", "p/y", "p/q/z"]) == ["one", "one", "one"]
    expect mode_of("p/q/z") == 0o440 and mode_of("p") == 0o755 and mode_of("p/q") == 0o755
    expect is_up_to_date() and not has_staged_files()
  })
}
