// These tests run the real main on a simulated machine.
import file_details
import io
import sim
import system
import tasks
import unix { FileInfo }
import server/scenarios {
  CommandResult, main_host, power_loss, read_file, remove_file, run_command, start_command, wait,
  write_file,
}
import ./fake_shell
import ./receipt

fn with_project(scene: fn()) {
  scenarios.run(
    main,
    autostart: false,
    files: [("a", "one"), ("b", "two"), ("d/a", "one"), ("other/a", "two")],
    other_programs: fake_shell.run,
    scene,
  )
}

// A step with two outputs, and a step that needs one of them.
const pair_and_last = """
  step last
    in  out/size
    out last
    run join last
  step pair
    in  a b
    out out/joined out/size
    run join out/joined
    run size out/size
  """

// A step named s that makes x from this input.
fn step_on(input: Str, command: Str) -> Text { "step s\nin {input}\nout x\nrun {command}\n" }

fn one_step(command: Str) -> Text { step_on("a", command) }

fn printed(lines: [Str]) -> CommandResult { CommandResult { stdout: lines.join("\n") + "\n" } }

fn has_staged_files() -> Bool {
  main_host().edit_disk(disk => disk.files.any((path, _) => path.contains(".whole/stage")))
}

fn refusal(message: Str) -> CommandResult {
  CommandResult { exit_code: 2, stderr: "whole: {message}\n" }
}

test "a missing or mistaken Wholefile is refused" with scenarios {
  with_project(() => {
    expect run_command("") == refusal("Wholefile: no such file or folder")
    write_file("Wholefile", "step a\nout b\n")
    expect run_command("") == refusal("Wholefile:1: the step has no run line")
    write_file("Wholefile", "step a\nout b\nrun c\n")
    expect run_command("b") == refusal("no step is named b")
    write_file("Wholefile", "step a\nin y\nout x\nrun join x\nstep b\nin x\nout y\nrun join y")
    expect run_command("") == refusal("a step needs its own output: a -> b -> a")
  })
}

test "steps run in order, and their outputs are installed" with scenarios {
  with_project(() => {
    write_file("Wholefile", pair_and_last)
    expect run_command("") == printed([
      "pair: running, because it has no receipt",
      "pair: installed out/joined, out/size",
      "last: running, because it has no receipt",
      "last: installed last",
    ])
    expect read_file("out/joined") == "onetwo" and read_file("last") == "6"
    expect not has_staged_files()
  })
}

test "a step that fails leaves the old output" with scenarios {
  (command, reason) = each(
    ("join x; fail", "its command exited with 3"),
    ("fail\nrun join x", "its command exited with 3"),
    ("join other", "it didn't write the file $STAGE/x"),
  )
  with_project(() => {
    write_file("Wholefile", one_step(command))
    write_file("x", "old")
    ran = run_command("")
    expect ran.exit_code == 1 and ran.stderr == "s: failed, because {reason}\n"
    expect read_file("x") == "old" and not has_staged_files()
  })
}

test "no output is installed unless all were written" with scenarios {
  with_project(() => {
    write_file("Wholefile", one_step("join x") + "out y")
    expect run_command("").stderr == "s: failed, because it didn't write the file $STAGE/y\n"
    expect read_file("x") is none
  })
}

test "a failure stops the steps that need it, and no others" with scenarios {
  with_project(() => {
    others = """
      step t
        in  x
        out y
        run join y
      step u
        in  y
        out z
        run join z
      step apart
        in  b
        out w
        run join w
      """
    write_file("Wholefile", one_step("fail") + others)
    write_file("x", "old")
    expect run_command("").stderr.lines() == [
      "s: failed, because its command exited with 3",
      "t: skipped, because step s didn't finish",
      "u: skipped, because step t didn't finish",
    ]
    expect read_file("y") is none and read_file("w") == "two"
  })
}

fn with_finished_build(scene: fn()) {
  with_project(() => {
    write_file("Wholefile", pair_and_last)
    expect run_command("").exit_code == 0
    scene()
  })
}

fn nothing_to_do() -> CommandResult { printed(["pair: up to date", "last: up to date"]) }

test "a file that's written again with the same bytes causes nothing" with scenarios {
  with_finished_build(() => {
    expect run_command("") == nothing_to_do()
    write_file("a", "one")
    write_file("last", "6")
    expect run_command("") == nothing_to_do()
    expect run_command("pair") == printed(["pair: up to date"])
  })
}

test "a changed input is followed as far as it makes a difference" with scenarios {
  with_finished_build(() => {
    write_file("a", "ONE")
    expect run_command("") == printed([
      "pair: running, because input a changed",
      "pair: installed out/joined, out/size (same as before)",
      "last: up to date",
    ])
    write_file("b", "three")
    expect run_command("") == printed([
      "pair: running, because input b changed",
      "pair: installed out/joined, out/size",
      "last: running, because input out/size changed",
      "last: installed last",
    ])
    expect read_file("out/joined") == "ONEthree" and read_file("last") == "8"
  })
}

test "an output that's cut short or missing is made again" with scenarios {
  with_finished_build(() => {
    write_file("out/joined", "one")
    remove_file("out/size")
    expect run_command("") == printed([
      "pair: running, because output out/joined doesn't match its receipt; output out/size is missing",
      "pair: installed out/joined (same as before), out/size (same as before)",
      "last: up to date",
    ])
    expect read_file("out/joined") == "onetwo"
  })
}

fn set_mode(path: Str, mode: Int) {
  main_host().run_function(() => file_details.chmod(system.any_path(path), mode))
}

test "an output whose owner's executable bit flips is made again, and triggers nothing"
    with scenarios {
  made = each("644", "755", "655", "700")
  (mode, is_executable) = each((0o400, false), (0o677, false), (0o500, true), (0o4777, true))
  with_project(() => {
    write_file("Wholefile", one_step("join x; mode x {made}") + "step t\nin x\nout y\nrun join y")
    expect run_command("").exit_code == 0
    set_mode("x", mode)
    set_mode("a", mode)
    if is_executable != made.starts_with("7") {
      expect run_command("") == printed([
        "s: running, because output x doesn't match its receipt",
        "s: installed x (same as before)",
        "t: up to date",
      ])
    }

    expect run_command("") == printed(["s: up to date", "t: up to date"])
  })
}

test "an output whose bytes and executable bit both differ is named once" with scenarios {
  with_finished_build(() => {
    write_file("last", "edited")
    set_mode("last", 0o755)
    expect run_command("").stdout.lines()[1]
      == "last: running, because output last doesn't match its receipt"
  })
}

test "an output that's made with the same bytes and another mode is the same as before"
    with scenarios {
  with_finished_build(() => {
    write_file("Wholefile", pair_and_last + "; mode out/size 755")
    expect run_command("") == printed([
      "pair: running, because its commands changed",
      "pair: installed out/joined (same as before), out/size (same as before)",
      "last: up to date",
    ])
  })
}

// Leaves what an older release would have after it ran `one_step("join x")`. Its receipt has the
// output's path and checksum, and then `more_fields`.
fn plant_older_build(more_fields: Str) {
  sum = `"sha256":"98ea6e4f216f2fb4b69fff9b3a44842c38686ca685f3f55dc48c5d3fb1107be4"`
  (input, output) = (`{"path":"a",` + sum + "}", `{"path":"x",` + sum + more_fields + "}")
  files = `"inputs":[` + input + `],"outputs":[` + output + "]"
  write_file(".whole/receipts/s", `{"commands":["join x"],` + files + "}")
  for path in ["a", "x"] { write_file(path, "hi\n") }
}

test "a receipt with no executable bits goes by bytes alone, until its step runs" with scenarios {
  with_project(() => {
    plant_older_build("")
    write_file("Wholefile", one_step("join x"))
    for mode in [0o644, 0o755] {
      set_mode("x", mode)
      expect run_command("") == printed(["s: up to date"])
    }

    rebuilt = printed([
      "s: running, because output x doesn't match its receipt",
      "s: installed x (same as before)",
    ])
    write_file("x", "h")
    expect run_command("") == rebuilt
    set_mode("x", 0o755)
    expect run_command("") == rebuilt
  })
}

test "a changed command or a damaged receipt runs the step again" with scenarios {
  with_finished_build(() => {
    write_file("Wholefile", pair_and_last.replace("join last", "size last"))
    write_file(".whole/receipts/pair", `{"commands":[`)
    expect run_command("") == printed([
      "pair: running, because its receipt is damaged",
      "pair: installed out/joined, out/size",
      "last: running, because its commands changed",
      "last: installed last",
    ])
    expect run_command("") == nothing_to_do()
  })
}

test "what a command writes outside its staging folder isn't trusted" with scenarios {
  with_project(() => {
    write_file("Wholefile", one_step("join x"))
    expect run_command("").exit_code == 0
    write_file("Wholefile", one_step("put x half"))
    expect run_command("").exit_code == 1
    write_file("Wholefile", one_step("join x"))
    expect run_command("").stdout.contains("because output x doesn't match its receipt")
  })
}

test "a step fails if an input is missing, or a folder is in an output's place" with scenarios {
  with_project(() => {
    write_file("Wholefile", one_step("join x") + "in c")
    expect run_command("")
      == CommandResult { exit_code: 1, stderr: "s: failed, because c: no such file or folder\n" }
    write_file("c", "")
    write_file("x/kept", "mine")
    expect run_command("")
      == CommandResult { exit_code: 1, stderr: "s: failed, because x: it's a folder\n" }
  })
}

fn changed(path: Str) -> Text { "input {path} changed while it ran, which voids the result" }

test "an input that changes during a step voids the result, even if it's put back" with scenarios {
  command = each("join x; put a new", "put a new; join x", "put a new; join x; put a one")
  with_project(() => {
    write_file("Wholefile", one_step(command))
    write_file("x", "old")
    expect_refused(changed("a"))
    expect read_file("x") == "old" and read_file(".whole/receipts/s") is none
  })
}

fn change_time(path: Path) -> Moment {
  metadata = main_host().run_function(() => file_details.metadata(path, follow: false))
  (metadata else panic("the test made it")).changed.moment()
}

// An edit in the same tick of the clock would leave the change time as it was.
test "no command starts within a tick of the last change to an input or its link" with scenarios {
  newest: Path = each("a", "b", "link")
  with_project(() => {
    write_file("Wholefile", "step s\nin a link\nout x\nrun time x")
    main_host().run_function(() => file_details.make_symlink("b", "link"))
    wait(10s + 1ms)
    main_host().run_function(() => {
      io.rename(newest, "away")
      io.rename("away", newest)
    })

    expect run_command("").exit_code == 0
    started = Moment.from_ms(read_file("x")?.to_int() else panic("it's a time"))
    expect 20ms <= started - change_time(newest) < 1s
  })
}

test "whenever an input is edited, the next build's output is right" with scenarios {
  operation = each(1..=120)
  is_put_back = each(false, true)
  with_project(() => {
    write_file("Wholefile", one_step("join x"))
    (_, edited) = sim.pause_at_file_operation(
      operation,
      1m,
      () => run_command(""),
      _ => { write_file("a", "new") },
    )
    if operation == 120 { expect edited is none }  // So no operation was left out.
    if is_put_back { write_file("a", "one") }
    expect run_command("").exit_code == 0
    expect read_file("x") == read_file("a")
  })
}

// Makes deeper folders in d and other, and links that lead into d.
fn plant_links() {
  for path in ["d/e/a", "other/e/a"] { write_file(path, path) }
  main_host().run_function(() => {
    file_details.make_symlink("d/a", "mid")
    file_details.make_symlink("mid", "outer")
    file_details.make_symlink("d/e", "current")
  })
}

fn limit_watches(limit: Int?) {
  main_host().edit_disk(disk => { disk.max_watches = limit })
}

test "whatever is swapped on the way to an input voids the result, even if it's put back"
    with scenarios {
  (input, swapped) = each(
    ("d/a", "d other"),
    ("d/e/a", "d other"),
    ("d/e/a", "d/e other/e"),
    ("d/e/../a", "d/e other/e"),
    ("/here/d/a", "d other"),
    ("../here/d/a", "d other"),
    ("outer", "mid b"),
    ("outer", "d other"),
    ("current/a", "current other"),
    ("current/a", "d/e other/e"),
  )
  max_watches: Int? = each(none, 0, 1)
  with_project(() => {
    plant_links()
    write_file("x", "x")
    limit_watches(max_watches)
    write_file("Wholefile", step_on(input, "swap {swapped}; join x; swap {swapped}"))
    expect_refused(changed(input))
    expect read_file("x") == "x" and read_file(".whole/receipts/s") is none
  })
}

test "other changes in an input's folders don't void the result" with scenarios {
  (command, max_watches): (Str, Int?) = each(
    ("put new 1; put d/new 1; swap a b; swap other b", none),
    ("put new 1", 0),
    ("put d/new 1", 0),
  )
  with_project(() => {
    limit_watches(max_watches)
    write_file("Wholefile", step_on("d/a", "{command}; join x"))
    expect run_command("").exit_code == 0 and read_file("x") == "one"
  })
}

test "a folder that was moved during one step doesn't void the next" with scenarios {
  with_project(() => {
    next = "step t\nin d/a\nout y\nrun put new 1; put d/new 1; join y"
    write_file("Wholefile", step_on("d/a", "swap d other; swap d other; fail") + next)
    expect run_command("").stderr == "s: failed, because its command exited with 3\n"
    expect read_file("y") == "one"
  })
}

test "whenever a folder is swapped, no receipt credits an input with another's bytes"
    with scenarios {
  // The test makes one swap, and the command may make another, which undoes it.
  command = each("join x", "join x; swap d other", "swap d other; join x")
  operation = each(1..=150)
  with_project(() => {
    write_file("Wholefile", step_on("d/a", command))
    (_, swapped) = sim.pause_at_file_operation(
      operation,
      1m,
      () => run_command(""),
      _ => main_host().run_function(() => fake_shell.swap_names("d", "other") catch _ {}),
    )
    if operation == 150 { expect swapped is none }  // So no operation was left out.
    if read_file(".whole/receipts/s") is some(saved) {
      expect receipt.decode(saved) is :intact(copied)
        and copied.inputs[0].sha256 == copied.outputs[0].sha256
    }
  })
}

test "no step runs on an output that was damaged earlier in the same build" with scenarios {
  with_project(() => {
    others = """
      step vandal
        out v
        run put x o; join v
      step user
        in  x
        out y
        run join y
      """
    write_file("Wholefile", one_step("join x") + others)
    expect run_command("").stderr == "user: failed, because input x changed after step s finished\n"
    expect read_file("y") is none
    expect run_command("").exit_code == 0 and read_file("y") == "one"
  })
}

test "no step runs on an output under another name" with scenarios {
  name = each("./x", "/here/x", "../here/x", "link")
  with_project(() => {
    write_file("Wholefile", one_step("fail") + "step user\nin {name}\nout y\nrun join y")
    write_file("x", "half")
    main_host().run_function(() => file_details.make_symlink("x", "link"))
    expect run_command("user").stderr
      == "user: failed, because input {name} is really the output x, and has to be named that way\n"
    expect read_file("y") is none
  })
}

test "a declared hard link to an output counts as a source" with scenarios {
  with_project(() => {
    by_link = "step by-link\nin hard\nout y\nrun join y\n"
    by_name = "step by-name\nin ./x\nout z\nrun join z\n"
    write_file("Wholefile", one_step("join x") + by_link + by_name)
    expect run_command("s").exit_code == 0
    main_host().run_function(() => file_details.make_hard_link("x", "hard"))
    expect run_command("by-link by-name") == CommandResult {
      exit_code: 1,
      stdout: "by-link: running, because it has no receipt\nby-link: installed y\n",
      stderr: "by-name: failed, because input ./x is really the output x, "
        + "and has to be named that way\n",
    }

    expect read_file("y") == "one" and read_file("z") is none
  })
}

test "no step runs on a link that's in an output's place" with scenarios {
  with_project(() => {
    write_file("Wholefile", one_step("join x") + "step user\nin ./x\nout y\nrun join y")
    main_host().run_function(() => file_details.make_symlink("b", "x"))
    expect run_command("user").exit_code == 1 and read_file("y") is none
  })
}

test "an input is refused just when its path comes to an output, wherever that leads"
    with scenarios {
  (link, target): (Path, Path) = each(("out/x", "../d/x"), ("out/x", "/here/d/x"), ("out", "d"))
  name = each("./out/x", "out/.//x", "d/../out/x", "/here/out/x", "../here/out/x", "far", "d/x")
  with_project(() => {
    write_file("Wholefile", "step s\nout out/x\nrun fail\nstep user\nin {name}\nout y\nrun join y")
    write_file("d/x", "source")
    main_host().run_function(() => {
      if "{link}" != "out" { io.make_folders("out") }
      file_details.make_symlink(target, link)
      file_details.make_symlink("out/x", "far")
    })

    ran = run_command("user")
    if name == "d/x" {
      expect ran.exit_code == 0 and read_file("y") == "source"
    } else {
      expect ran.stderr.contains("input {name} is really the output out/x")
      expect ran.exit_code == 1 and read_file("y") is none
    }
  })
}

test "what an interrupted build staged is never installed" with scenarios {
  with_project(() => {
    write_file("Wholefile", one_step("join other"))
    write_file(".whole/stage/s/x", "half")
    write_file(".whole/stage/gone/y", "half")
    ran = run_command("")
    expect ran.stdout.lines() == [
      "gone: discarded what an interrupted build had staged",
      "s: discarded what an interrupted build had staged",
      "s: running, because it has no receipt",
    ]
    expect ran.exit_code == 1 and read_file("x") is none and not has_staged_files()
  })
}

fn all_outputs() -> List<Text?> { ["out/joined", "out/size", "last"].map(read_file) }

test "after any crash or fault, each output is whole, and the next build is right" with scenarios {
  set_time_limit(120s)
  is_first_build = each(false, true)
  is_put_back = each(false, true)
  with_project(() => {
    write_file("Wholefile", pair_and_last)
    if not is_first_build { expect run_command("").exit_code == 0 }
    before = all_outputs()
    write_file("a", "longer")
    after: List<Text?> = ["longertwo", "9", "9"]

    ran = simulate(() => run_command(""))
    for at, output in all_outputs() { expect output == before[at] or output == after[at] }
    if ran.exit_code == 0 {
      power_loss()
      expect all_outputs() == after and run_command("").stdout.ends_with(nothing_to_do().stdout)
    }

    // With the input put back, the old receipt is right about everything but a new output.
    if is_put_back { write_file("a", "one") }
    expected: List<Text?> = if is_put_back { ["onetwo", "6", "6"] } else { after }
    expect run_command("").exit_code == 0 and all_outputs() == expected
    expect run_command("") == nothing_to_do() and not has_staged_files()
  })
}

test "of three builds at once, one does the work" with scenarios {
  with_project(() => {
    write_file("Wholefile", pair_and_last)
    runs = simulate(only: [], () => tasks.map_index(3, _ => run_command("")))
    expect runs.all(ran => ran.exit_code == 0)
    expect runs.count(ran => ran.stdout == nothing_to_do().stdout) == 2
    expect all_outputs() == ["onetwo", "6", "6"]
  })
}

test "Ctrl-C stops the build, and leaves the old output" with scenarios {
  with_project(() => {
    write_file("Wholefile", one_step("join x; sleep") + "step t\nout y\nrun join y")
    write_file("x", "old")
    process = start_command("")
    expect scenarios.becomes_true(10s, has_staged_files)
    wait(100ms)
    process.signal(:int)
    expect process.wait_for_exit(1m) == 130
    expect process.stderr() == "s: failed, because the build was interrupted\n"
    expect read_file("x") == "old" and read_file("y") is none and not has_staged_files()
  })
}

test "a shared input is read again if it's edited between two steps" with scenarios {
  with_project(() => {
    others = "step editor\nout e\nrun put a new; join e\nstep t\nin a\nout y\nrun join y"
    write_file("Wholefile", one_step("join x") + others)
    expect run_command("").exit_code == 0
    expect read_file("x") == "one" and read_file("y") == "new"
    expect run_command("s t")
      == printed(["s: running, because input a changed", "s: installed x", "t: up to date"])
  })
}

test "a shared input is read again if it's now another file of the same age" with scenarios {
  with_project(() => {
    wholefile = """
      step s
        in  d/a
        out x
        run join x
      step swapper
        out e
        run swap d other; join e
      step t
        in  d/a
        out y
        run join y
      """
    write_file("Wholefile", wholefile)
    expect change_time("d/a") == change_time("other/a")
    expect run_command("t").exit_code == 0 and read_file("y") == "one"
    expect run_command("").exit_code == 0
    expect read_file("x") == "one" and read_file("y") == "two"
  })
}

// The files of `pair_and_last`.
table File | path: Str {
  a        | "a"
  b        | "b"
  joined   | "out/joined"
  size     | "out/size"
  last     | "last"
}

// A few contents, so that a file often gets back what it had, or what a step would have made.
table Contents | text: Str {
  empty        | ""
  one          | "one"
  two          | "two"
  six          | "6"
  both         | "onetwo"
}

type Event = write(File, Contents) | remove_output(Bool) | build

fn contents_of(paths: [Str]) -> List<Text?> { paths.map(read_file) }

test "a step runs just when its files differ from its last run's" (events: [Event; 10])
    with scenarios {
  with_finished_build(() => {
    var pair_saw = contents_of(["a", "b", "out/joined", "out/size"])
    var last_saw = contents_of(["out/size", "last"])
    for event in events {
      match event {
        :write(file, contents) => write_file(file.path, contents.text)
        :remove_output(is_last) => remove_file(if is_last { "last" } else { "out/size" })
        :build => {
          joined = contents_of(["a", "b"]).map(text => text else panic("inputs stay")).join("")
          size = "{joined.size}"
          pair_runs = pair_saw != contents_of(["a", "b", "out/joined", "out/size"])
          last_runs = last_saw != [size, read_file("last")]
          had = all_outputs()
          were = ["out/joined", "out/size", "last"].map(identity)

          ran = run_command("")
          expect ran.exit_code == 0 and all_outputs() == [joined, size, size]
          expect ran.stdout.contains("pair: running") == pair_runs
          expect ran.stdout.contains("last: running") == last_runs

          // A file is replaced just when the build brings something new in it.
          for at, path in ["out/joined", "out/size", "last"] {
            expect (identity(path) == were[at]) == (read_file(path) == had[at])
          }

          pair_saw = contents_of(["a", "b", "out/joined", "out/size"])
          last_saw = contents_of(["out/size", "last"])
        }
      }
    }
  })
}

test "a read-only folder in a staging folder doesn't block later builds" with scenarios {
  mode = each(0o500, 0)
  with_project(() => {
    write_file("Wholefile", one_step("join x"))
    write_file(".whole/stage/s/unpacked/inner/file", "")
    main_host().run_function(() => {
      file_details.chmod(".whole/stage/s/unpacked/inner", mode)
      file_details.chmod(".whole/stage/s/unpacked", mode)
      file_details.chmod(".whole/stage/s", mode)
    })

    expect run_command("").exit_code == 0 and not has_staged_files()
  })
}

test "no mode of a staging folder makes any difference to a step" with scenarios {
  folder = each(".", "p", "p/q")
  mode = each("0", "100", "200", "300", "400", "500", "600", "2555")
  with_project(() => {
    // If the runner lost its watch, the new files would look like a swap of d.
    make = "join x; join p/y; join p/q/z; mode p/q/z 440; put new 1; put d/new 1; list x: b"
    write_file(
      "Wholefile",
      "step s\nin d/a\nout x p/y p/q/z\ndeps\nrun {make}; mode {folder} {mode}",
    )
    write_file("x", "old")
    expect run_command("")
      == printed(["s: running, because it has no receipt", "s: installed x, p/y, p/q/z"])
    expect contents_of(["x", "p/y", "p/q/z"]) == ["one", "one", "one"]
    expect mode_of("p/q/z") == 0o440 and mode_of("p") == 0o755 and mode_of("p/q") == 0o755
    expect is_up_to_date() and not has_staged_files()
  })
}

// A step named s that makes x, and has deps.
fn finding(command: Str) -> Text { "step s\nout x\ndeps\nrun {command}\n" }

// Expects the next build to fail at step s, and to leave its output and its receipt.
fn expect_refused(reason: Str) {
  before = (read_file("x"), read_file(".whole/receipts/s"))
  ran = run_command("s")
  expect ran.exit_code == 1 and ran.stderr == "s: failed, because {reason}\n"
  expect (read_file("x"), read_file(".whole/receipts/s")) == before and not has_staged_files()
}

test "a list that's missing or mistaken fails the step" with scenarios {
  (command, reason) = each(
    ("join x", "it didn't write the file $DEPS"),
    ("join x; list a b", "line 1 of $DEPS isn't a rule"),
    ("join x; list x: a gone", "$DEPS names gone, which isn't a file"),
    ("join x; list x: d", "$DEPS names d, which isn't a file"),
    (
      "join x; list x: .whole/stage/s/../gone",
      "$DEPS names .whole/stage/s/../gone, which isn't a file",
    ),
    (
      "join x; list x: .whole/stage/s/t/../../u",
      "$DEPS names .whole/stage/s/t/../../u, which isn't a file",
    ),
    ("join x; list x: .whole/stage/s2/own", "$DEPS names .whole/stage/s2/own, which isn't a file"),
    ("join x; list x: a/b", "$DEPS names a/b, which isn't a file"),
  )
  with_project(() => {
    write_file("Wholefile", finding("size x; list x: a"))
    expect run_command("") == printed(["s: running, because it has no receipt", "s: installed x"])
    expect not has_staged_files()
    write_file("Wholefile", finding(command))
    expect_refused(reason)
  })
}

fn ran_because(causes: Str) -> CommandResult {
  printed(["s: running, because {causes}", "s: installed x (same as before)"])
}

fn is_up_to_date() -> Bool { run_command("s") == printed(["s: up to date"]) }

// Builds a step s that lists what the file named list has, and makes an empty x.
fn with_found(list: Str, scene: fn()) {
  with_project(() => {
    write_file("Wholefile", finding("copy-list list; join x"))
    write_file("list", list)
    expect run_command("").exit_code == 0 and is_up_to_date()
    scene()
  })
}

test "found inputs' causes follow the declared ones', and each run replaces them" with scenarios {
  with_project(() => {
    write_file("Wholefile", finding("copy-list a; size x") + "in a")
    write_file(
      "a",
      "x.o: a inc/one.h \\\n my\\ two.h inc/one.h p\\#$$:q.h\n\n# a note\ninc/one.h:\n",
    )
    for path in ["inc/one.h", "my two.h", "p#$:q.h"] { write_file(path, "old") }
    expect run_command("").exit_code == 0 and read_file("x") == "{read_file("a")?.size else 0}"

    write_file("a", "x.o: a my\\ two.h\n")
    remove_file("inc/one.h")
    for path in ["my two.h", "p#$:q.h", "x"] { write_file(path, "new") }
    expect run_command("") == printed([
      "s: running, because input a changed; input inc/one.h is missing; input my two.h changed; "
        + "input p#$:q.h changed; output x doesn't match its receipt",
      "s: installed x",
    ])
    for path in ["inc/one.h", "my two.h", "p#$:q.h"] { write_file(path, "new") }
    write_file("p#$:q.h", "other")
    expect is_up_to_date()
  })
}

test "each spelling of a found input is said once" with scenarios {
  with_found("x: /here/a b a\ny: ./a b a", () => {
    write_file("a", "new")
    expect run_command("")
      == ran_because("input /here/a changed; input a changed; input ./a changed")
  })
}

test "a found input that's no longer a file to read is a cause, and no failure" with scenarios {
  with_found("x: a b d/a other/a", () => {
    for path in ["a", "b", "d/a"] { remove_file(path) }
    write_file("a/inner", "")
    main_host().run_function(() => {
      file_details.make_symlink("b", "b")
      io.remove("d")
      io.save("d", "")
    })

    set_mode("other/a", 0)
    write_file("list", "")
    expect run_command("") == ran_because(
      "input a is missing; input b is missing; input d/a is missing; input other/a can't be read"
    )
    expect is_up_to_date()
  })
}

test "adding or removing deps is a cause, before any input's" with scenarios {
  with_project(() => {
    // The command does nothing with $DEPS unless it's given one.
    without = one_step("size x; list x: b")
    write_file("Wholefile", without)
    expect run_command("").exit_code == 0
    write_file("Wholefile", without + "deps")
    write_file("a", "ONE")
    expect run_command("") == ran_because("its deps line changed; input a changed")
    expect is_up_to_date()
    write_file("Wholefile", without)
    expect run_command("") == ran_because("its deps line changed")
    write_file("b", "new")
    expect is_up_to_date()
  })
}

test "declaring a found input hides no change to it" with scenarios {
  with_found("x: a", () => {
    write_file("Wholefile", finding("copy-list list; join x") + "in a")
    write_file("a", "")
    expect run_command("") == ran_because("its list of inputs changed; input a changed")
  })
}

test "a receipt from another place gives the first cause, and an older one stands" with scenarios {
  with_found("x: /here/a", () => {
    saved = read_file(".whole/receipts/s") else panic("the step finished")
    write_file(".whole/receipts/s", saved.replace(`,"root":"/here"`, ""))
    expect read_file(".whole/receipts/s") != saved and is_up_to_date()

    write_file(".whole/receipts/s", saved.replace("/here", "/there"))
    write_file("Wholefile", finding("copy-list list; join x; sleep"))
    expect run_command("") == ran_because(
      "the project was moved or copied; its commands changed; input /there/a is missing"
    )
    expect is_up_to_date()
  })
}

test "a listed path in the staging folder is ignored, however it's spelled" with scenarios {
  path = each("$STAGE/own", "$STAGE/x", "$STAGE/gone/../own", "d/../.whole/stage/s//gone", "in/own")
  with_project(() => {
    main_host().run_function(() => file_details.make_symlink(".whole/stage/s", "in"))
    write_file("Wholefile", finding("join own; join x; list x: {path}"))
    expect run_command("").exit_code == 0 and is_up_to_date()
  })
}

test "a file that's reached through the staging folder is still tracked" with scenarios {
  (path, said) = each(
    ("$STAGE/../../../near", "/here/near"),
    (".whole/stage/s/../../../d/a", "d/a"),
    ("$STAGE/top/near", "/here/near"),
  )
  with_project(() => {
    main_host().run_function(() => file_details.make_symlink("d/a", "near"))
    write_file("Wholefile", finding("link top /here; join x; list x: {path}"))
    expect run_command("").exit_code == 0 and is_up_to_date()
    write_file("d/a", "new")
    expect run_command("") == ran_because("input {said} changed")
  })
}

const generator = "step gen\nin a\nout out/h\nrun join out/h\n"

// Leaves half of the generator's output in place, with several ways to reach it.
fn plant_half_output() {
  write_file("out/h", "on")
  main_host().run_function(() => {
    file_details.make_symlink("out/h", "near")
    file_details.make_symlink("/here/out", "folder")
    file_details.make_hard_link("out/h", "hard")
  })
}

test "an output can only be found if it's declared, however it's spelled or linked" with scenarios {
  path = each(
    "out/h",
    "d/../out//h",
    "/here/out/h",
    "../here/out/h",
    "near",
    "folder/h",
    "hard",
    "$STAGE/up",
  )
  with_project(() => {
    plant_half_output()
    user = finding("link up /here/near; join x; list x: {path}")
    write_file("Wholefile", generator + user)
    said = path.replace("$STAGE", "/here/.whole/stage/s")
    expect_refused("input {said} is made by step gen, and has to be declared")

    write_file("Wholefile", generator + user + "in out/h")
    expect run_command("s").exit_code == 0 and read_file("x") == "one"
    expect run_command("s") == printed(["gen: up to date", "s: up to date"])
  })
}

test "a finished output, a missing one and the step's own can't be found either" with scenarios {
  with_project(() => {
    write_file("Wholefile", generator + finding("join x; list x: out/h"))
    reason = "input out/h is made by step gen, and has to be declared"
    expect_refused(reason)
    expect run_command("").stderr == "s: failed, because {reason}\n" and read_file("out/h") == "one"

    write_file("x", "old")
    write_file("Wholefile", finding("join x; list x: x"))
    expect_refused("input x is made by step s, and has to be declared")
  })
}

test "declaring one output doesn't allow another of the same step" with scenarios {
  with_project(() => {
    write_file(
      "Wholefile",
      pair_and_last + "\n" + finding("join x; list x: out/joined") + "in out/size",
    )
    expect_refused("input out/joined is made by step pair, and has to be declared")
  })
}

test "a recorded input that's now an output has just that cause" with scenarios {
  contents: Str? = each("one", "new", none)
  with_found("x: ./d/a", () => {
    write_file("Wholefile", finding("copy-list list; join x") + "step gen\nout d/a\nrun fail")
    remove_file("d/a")
    main_host().run_function(() => io.remove("d"))
    if contents is some(text) { write_file("d/a", text) }
    cause = "input ./d/a is now made by step gen"
    expect run_command("s").stdout == "s: running, because {cause}\n"
    expect_refused("input ./d/a is made by step gen, and has to be declared")
    write_file("list", "")
    expect run_command("s") == ran_because(cause) and is_up_to_date()
  })
}

test "a hard link stops being an output once that output is replaced" with scenarios {
  with_project(() => {
    first = "step first\nout y\ndeps\nrun join y; list y: b\n"
    write_file("Wholefile", first + generator + finding("join x; list x: hard"))
    write_file("hard", "on")
    main_host().run_function(() => file_details.make_hard_link("b", "twin"))
    expect run_command("first s").exit_code == 0

    main_host().run_function(() => {
      io.make_folders("out")
      file_details.make_hard_link("hard", "out/h")
      file_details.make_hard_link("hard", "spare")
    })

    ran = run_command("")
    expect ran.exit_code == 0 and ran.stdout.ends_with("gen: installed out/h\ns: up to date\n")
  })
}

type Obstacle = shut | unsearchable | long_name | file_for_folder | circle | denied

test "an output that can't be looked at makes no difference to a step that doesn't need it"
    with scenarios {
  obstacle = each(Obstacle.all)
  with_project(() => {
    output = if obstacle is :long_name { "k".repeat(256) } else { "priv/k" }
    user = finding("copy-list list; join x")
    write_file("Wholefile", "step d\nout {output}\nrun fail\n" + generator + user)
    plant_half_output()
    main_host().run_function(() => file_details.make_hard_link("b", "twin"))
    if obstacle is not :file_for_folder | :circle { write_file("priv/k", "") }
    match obstacle {
      :shut => set_mode("priv", 0)
      :unsearchable => set_mode("priv", 0o600)
      :long_name => {}
      :file_for_folder => write_file("priv", "")
      :circle => main_host().run_function(() => file_details.make_symlink("priv", "priv"))
      :denied => main_host().edit_disk(disk => disk.denied.push("priv/k"))
    }

    write_file("list", "x: b")
    expect run_command("s") == printed(["s: running, because it has no receipt", "s: installed x"])
    expect is_up_to_date()
    write_file("b", "new")
    expect run_command("s") == ran_because("input b changed")

    // The outputs that can be looked at still count.
    write_file("list", "x: b hard")
    write_file("b", "newer")
    expect_refused("input hard is made by step gen, and has to be declared")
  })
}

// Sets up a step s that runs `command`, and then lists `path`. If it `is_recorded`, so did its last
// run.
fn with_step_finding(path: Str, is_recorded: Bool, command: Str, scene: fn()) {
  with_project(() => {
    plant_links()
    write_file("Wholefile", finding("size x; list x: {if is_recorded { path } else { "" }}"))
    expect run_command("").exit_code == 0
    write_file("Wholefile", finding("{command}; join x; list x: {path}"))
    scene()
  })
}

test "a found input that changes during a step voids the result, even if it's put back"
    with scenarios {
  (path, command) = each(
    ("a", "put a new"),
    ("a", "put a new; put a one"),
    ("a", "put a new; sleep; put a one; sleep"),
    ("a", "swap a b"),
    ("a", "swap a b; swap a b"),
    ("outer", "swap mid b; swap mid b"),
    ("current/a", "swap current other; swap current other"),
    ("current/a", "swap current other"),
  )
  with_step_finding(path, each(false, true), command, () => expect_refused(changed(path)))
}

test "a file that a step makes outside its staging folder can't be found" with scenarios {
  with_step_finding("new", false, "put new 1", () => expect_refused(changed("new")))
}

test "a file that was saved just before a step, or is no longer listed, voids nothing"
    with scenarios {
  pause = each(0s, 1ms, 3ms)
  with_found("x: b", () => {
    wait(pause)
    write_file(
      "Wholefile",
      "step t\nout y\nrun join y; put d/a new\n" + finding("put b new; join x; list x: a d/a"),
    )
    write_file("a", "new")
    expect run_command("").exit_code == 0 and is_up_to_date()
  })
}

test "a large file that was saved just before a step voids it once, if it's newly found"
    with scenarios {
  (size, is_recorded) = each((9_999_999, false), (10_000_000, false), (10_000_000, true))
  with_step_finding("d/a", is_recorded, "size x", () => {
    wait(1ms)
    write_file("d/a", "h".repeat(size))
    if size == 10_000_000 and not is_recorded {
      expect_refused(
        "input d/a is large and had only just changed, so it may have changed while it ran"
      )
    }

    expect run_command("").exit_code == 0 and is_up_to_date()
  })
}

test "whenever a found input is edited, the next build's output is right" with scenarios {
  set_time_limit(120s)
  operation = each(1..=200)
  (is_recorded, is_put_back) = each((false, false), (false, true), (true, true))
  with_project(() => {
    write_file("Wholefile", finding("cat a x; list x: a"))
    if is_recorded { expect run_command("").exit_code == 0 }
    write_file("x", "old")
    (_, edited) = sim.pause_at_file_operation(
      operation,
      1m,
      () => run_command(""),
      _ => { write_file("a", "new") },
    )
    if operation == 200 { expect edited is none }  // So no operation was left out.
    if is_put_back { write_file("a", "one") }
    expect run_command("").exit_code == 0
    expect read_file("x") == read_file("a")
  })
}

test "a folder that's swapped on the way to a found input voids the result" with scenarios {
  (path, swap) = each(
    ("d/a", "swap d other"),
    ("d/e/a", "swap d/e other/e"),
    ("/here/d/e/a", "swap d other"),
    ("../here/d/e/../a", "swap d/e other/e"),
    ("outer", "swap d other"),
  )
  afterward = each("size x", swap, "{swap}; put d/new 1; put d/e/new 1")
  max_watches: Int? = each(none, 0)
  with_step_finding(path, each(false, true), "{swap}; {afterward}", () => {
    limit_watches(max_watches)
    expect_refused(changed(path))
  })
}

test "other work voids a found input only in an unwatched folder and its parent at once"
    with scenarios {
  (path, command, is_like_swap) = each(
    ("d/a", "put new 1; put d/new 1; put /new 1; swap other b", false),
    ("/here/d/a", "put new 1; put d/new 1; put /new 1", false),
    ("d/e/a", "put new 1; put d/e/new 1", false),
    ("d/e/a", "put new 1; put d/new 1", false),
    ("d/e/a", "put d/new 1; put d/e/new 1", true),
  )
  is_recorded = each(false, true)
  with_step_finding(path, is_recorded, command, () => {
    if is_like_swap and not is_recorded {
      expect_refused(changed(path))
    } else {
      expect run_command("").exit_code == 0 and is_up_to_date()
    }
  })
}

test "whenever a folder is swapped, no receipt credits a found input with another's bytes"
    with scenarios {
  set_time_limit(120s)
  command = each("cat d/e/a x", "cat d/e/a x; swap d/e other/e", "swap d/e other/e; cat d/e/a x")
  operation = each(1..=240)
  with_project(() => {
    for path in ["d/e/a", "other/e/a"] { write_file(path, path) }
    write_file("Wholefile", finding("{command}; list x: d/e/a"))
    (_, swapped) = sim.pause_at_file_operation(
      operation,
      1m,
      () => run_command(""),
      _ => main_host().run_function(() => fake_shell.swap_names("d/e", "other/e") catch _ {}),
    )
    if operation == 240 { expect swapped is none }  // So no operation was left out.
    if read_file(".whole/receipts/s") is some(saved) {
      expect receipt.decode(saved) is :intact(copied)
        and copied.found is some([input])
        and input.sha256 == copied.outputs[0].sha256
    }
  })
}

table Header | path: Str {
  a          | "a"
  b          | "b"
  deep       | "d/a"
}

type HeaderEvent = write(Header, Contents) | remove(Header) | relist(Header, Header) | build

test "a step runs just when a file that its last finished run listed differs" (
  events: [HeaderEvent; 12],
) with scenarios {
  with_found("x: a b", () => {
    var listed: List<Text> = ["a", "b"]
    var saw = listed.map(path => (path, read_file(path)))
    for event in events {
      match event {
        :write(header, contents) => write_file(header.path, contents.text)
        :remove(header) => remove_file(header.path)
        :relist(first, second) => {
          listed = if first == second { [first.path] } else { [first.path, second.path] }
          write_file("list", "x: {first.path} {second.path}")
        }
        :build => {
          causes = saw.filter(((path, had)) => read_file(path) != had).map(((path, _)) => {
            "input {path} {if read_file(path) is none { "is missing" } else { "changed" }}"
          })

          if causes.is_empty() {
            expect is_up_to_date()
          } else if listed.first_where(path => read_file(path) is none) is some(gone) {
            expect_refused("$DEPS names {gone}, which isn't a file")
          } else {
            expect run_command("") == ran_because(causes.join("; "))
            saw = listed.map(path => (path, read_file(path)))
          }
        }
      }
    }
  })
}

test "after any crash or fault, a step with a found input is put right" with scenarios {
  set_time_limit(120s)
  is_put_back = each(false, true)
  with_project(() => {
    write_file("Wholefile", finding("cat d/a x; list x: b d/a"))
    expect run_command("").exit_code == 0
    write_file("d/a", "longer")
    ran = simulate(() => run_command(""))
    expect read_file("x") == "longer" or (ran.exit_code != 0 and read_file("x") == "one")
    if is_put_back { write_file("d/a", "one") }
    expect run_command("").exit_code == 0 and read_file("x") == read_file("d/a")
    expect is_up_to_date() and not has_staged_files()
  })
}

// A file's inode and its modification time.
fn identity(path: Str) -> (Int, system.FileTime)? {
  metadata = try main_host()
    .run_function(() => { file_details.metadata(system.any_path(path), follow: false) })

  (metadata.inode, metadata.modified)
}

// Runs a build that has to finish every step, and returns those of these files that it left alone.
fn left_alone(paths: [Str]) -> List<Text> {
  before = paths.map(identity)
  wait(1s)
  expect run_command("").exit_code == 0 and not has_staged_files()
  expect run_command("").stdout.lines().all(line => line.ends_with(": up to date"))
  var left = List<Text>()
  for at, path in paths {
    if identity(path) == before[at] { left.push(path) }
  }

  left
}

test "only the outputs that come out different are replaced" with scenarios {
  with_finished_build(() => {
    write_file("a", "ONE")
    expect left_alone(["out/joined", "out/size", "last"]) == ["out/size", "last"]
    expect all_outputs() == ["ONEtwo", "6", "6"]
  })
}

test "the same output is left alone, whatever its step ran for" with scenarios {
  step = finding("size x; mode x {each("644", "755")}; list x: b") + "in a\n"
  (path, contents) = each(("a", "ONE"), ("b", "new"), ("Wholefile", step + "run sleep"))
  with_project(() => {
    write_file("Wholefile", step)
    expect run_command("").exit_code == 0
    earlier = read_file(".whole/receipts/s")
    write_file(path, contents)
    expect left_alone(["x"]) == ["x"] and read_file(".whole/receipts/s") != earlier
  })
}

test "a step with no usable receipt installs all its outputs" with scenarios {
  is_damaged = each(false, true)
  with_finished_build(() => {
    path = ".whole/receipts/pair"
    if is_damaged { write_file(path, "\{") } else { remove_file(path) }
    expect left_alone(["out/joined", "out/size", "last"]) == ["last"]
  })
}

test "a file is judged by what it holds, and not by its receipt" with scenarios {
  with_finished_build(() => {
    write_file("a", "ONE")
    write_file("out/joined", "ONEtwo")
    write_file("out/size", "")
    expect left_alone(["out/joined", "out/size"]) == ["out/joined"]
    expect all_outputs() == ["ONEtwo", "6", "6"]
  })
}

test "the same bytes are installed if the executable bit differs from my file's" with scenarios {
  (mine, made) = each((0o644, "755"), (0o755, "644"))
  made_before = each("644", "755")
  with_project(() => {
    write_file("Wholefile", one_step("join x; mode x {made_before}"))
    expect run_command("").exit_code == 0
    set_mode("x", mine)
    write_file("Wholefile", one_step("join x; mode x {made}"))
    expect left_alone(["x"]).is_empty()
  })
}

test "a file that's spoiled while its step runs is replaced" with scenarios {
  // The fake shell's paths start at the staging folder, which is three below the project's.
  damage = each(
    "put x on",
    "put x two",
    "mode ../../../x 755",
    "mode ../../../x 0",
    "swap x b",
    "link ../../../twin a; swap x twin",
  )
  with_project(() => {
    write_file("Wholefile", one_step("join x"))
    expect run_command("").exit_code == 0
    write_file("Wholefile", one_step("join x; {damage}"))
    expect left_alone(["x"]).is_empty() and read_file("x") == "one"
  })
}

test "a file that's left alone survives a power cut, though its writer didn't sync it"
    with scenarios {
  output = each("x", "d/x", "new/deep/x")
  with_project(() => {
    write_file("Wholefile", "step s\nin a\nout {output}\nrun join {output}")
    expect run_command("").exit_code == 0
    write_file("a", "new")
    main_host().run_function(() => {
      io.open_to_write("draft", durable: false).add("new")
      io.rename("draft", system.any_path(output), durable: false)
    })

    expect left_alone([output]) == [output]
    main_host().edit_disk(disk => disk.restart(each(0..10)))
    expect read_file(output) == "new" and run_command("").stdout.ends_with("s: up to date\n")
  })
}

test "no crash or fault replaces the same file, or leaves a different one" with scenarios {
  set_time_limit(120s)
  with_finished_build(() => {
    before = identity("out/size")
    write_file("a", "ONE")
    ran = simulate(() => run_command(""))
    joined = read_file("out/joined")
    expect joined == "ONEtwo" or (ran.exit_code != 0 and joined == "onetwo")
    expect run_command("").exit_code == 0 and all_outputs() == ["ONEtwo", "6", "6"]
    expect identity("out/size") == before and run_command("") == nothing_to_do()
  })
}

test "an output in a folder that can't be listed can be left alone" with scenarios {
  with_finished_build(() => {
    set_mode("out", 0o300)
    write_file("a", "ONE")
    expect left_alone(["out/joined", "out/size"]) == ["out/size"]
  })
}

fn mode_of(path: Path) -> Int? {
  main_host().run_function(() => file_details.metadata(path, follow: false))?.mode
}

test "a mode that's new from the step is installed, and my own chmod stays" with scenarios {
  (mine, made, is_left) =
    each((0o644, 0o600, false), (0o640, 0o600, false), (0o600, 0o600, true), (0o400, 0o644, true))
  with_project(() => {
    write_file("Wholefile", one_step("join x; mode x 644"))
    expect run_command("").exit_code == 0
    set_mode("x", mine)
    write_file("Wholefile", one_step("join x; mode x {made.to_radix(8, 3)}; sleep"))
    expect left_alone(["x"]).has("x") == is_left
    expect mode_of("x") == if is_left { mine } else { made }
  })
}

test "with an older receipt, a file is left alone if it has the new mode" with scenarios {
  bit = each("", `,"is_executable":false`)
  mine = each(0o644, 0o600, 0o755)
  with_project(() => {
    plant_older_build(bit)
    write_file("Wholefile", one_step("join x; mode x 644"))
    set_mode("x", mine)
    expect left_alone(["x"]).has("x") == (mine == 0o644) and mode_of("x") == 0o644
  })
}

test "with an older receipt, any other owner, group or attribute gets an output installed"
    with scenarios {
  mine: Change? = each(none, :user(1), :group(1), :tag(:empty))
  with_project(() => {
    plant_older_build(`,"is_executable":false,"mode":420`)
    write_file("Wholefile", one_step("join x"))
    made = properties_of("x")
    if mine is some(change) { change_by_hand(change) }
    expect is_up_to_date()
    write_file("Wholefile", one_step("join x; sleep"))
    expect left_alone(["x"]).has("x") == (mine is none) and properties_of("x") == made
  })
}

// All that a file has, apart from its bytes and its times. Its attributes are sorted.
data Properties { mode: Int, user: Int, group: Int, attributes: List<Text> }

fn properties_of(path: Path) -> Properties {
  main_host().run_function(() => {
    file = io.open(path)
    metadata = file_details.metadata_of(file)
    attributes: List<Text> = file_details.attributes(file).map(bytes => {
      name = bytes.utf8_lossy()
      :ok(value) = FileInfo.get_attribute(file.handle, name) else panic("it was listed")
      "{name.trim_prefix("user.")}={value.utf8_lossy()}"
    })

    Properties {
      mode: metadata.mode,
      user: metadata.user,
      group: metadata.group,
      attributes: attributes.sorted(),
    }
  })
}

// A few of each, so that the step and I often choose the same.
table Mode | bits: Int {
  usual    | 0o644
  private  | 0o600
}

type Id = Int where 0 <= it <= 2

table Tag | setting: Str {
  empty   | "k="
  one     | "k=1"
  two     | "k=2"
  other   | "j=1"
  longer  | "k1="
}

type Change = mode(Mode) | user(Id) | group(Id) | tag(Tag) | untag
type Turn = by_me(Change) | by_step(Change) | rerun

fn Properties.change(edit self, change: Change) {
  match change {
    :mode(mode) => @mode = mode.bits
    :user(id) => @user = id
    :group(id) => @group = id
    :tag(tag) => {
      @attributes.retain(setting => setting.cut('=').0 != tag.setting.cut('=').0)
      @attributes.push(tag.setting)
      @attributes.sort()
    }
    :untag => _ = @attributes.pop()
  }
}

// Declares a step s that gives x these properties, in an order that changes with `round`.
fn step_making(made: Properties, round: Int) -> Text {
  var commands: List<Text> = made.attributes.map(setting => "tag x {setting}")
  commands.push("mode x {made.mode.to_radix(8, 3)}")
  if round % 2 == 0 { commands.reverse() }
  commands.push("owner x {made.user} {made.group}")
  one_step("size unused{round}; join x; {commands.join("; ")}") + "step t\nin x\nout y\nrun join y"
}

fn change_by_hand(change: Change) {
  main_host().run_function(() => match change {
    :mode(mode) => file_details.chmod("x", mode.bits)
    :user(id) => file_details.chown("x", id, none)
    :group(id) => file_details.chown("x", none, id)
    :tag(tag) => fake_shell.set_attribute("x", tag.setting)
    :untag => {}  // The fake disk has no call for it.
  })
}

test "whatever a step changes about its output takes effect, and otherwise my changes stay" (
  turns: [Turn; 8],
) with scenarios {
  with_project(() => {
    var made = Properties { mode: 0o644, user: 0, group: 0, attributes: [] }
    write_file("Wholefile", step_making(made, turns.size))
    expect run_command("").exit_code == 0
    for round, turn in turns {
      if turn is :by_me(change) {
        change_by_hand(change)
        expect run_command("") == printed(["s: up to date", "t: up to date"])
        continue
      }

      (last, had, was) = (made, properties_of("x"), identity("x"))
      if turn is :by_step(change) { made.change(change) }
      write_file("Wholefile", step_making(made, round))
      expect run_command("") == printed([
        "s: running, because its commands changed",
        "s: installed x (same as before)",
        "t: up to date",
      ])

      now = properties_of("x")
      if made.mode != last.mode { expect now.mode == made.mode }
      if made.user != last.user { expect now.user == made.user }
      if made.group != last.group { expect now.group == made.group }
      if made.attributes != last.attributes { expect now.attributes == made.attributes }
      if made == last or made == had { expect identity("x") == was }
      expect now == if identity("x") == was { had } else { made }
    }
  })
}
