// Shared by the tests in this folder, each of which runs the real main on a simulated machine.
// It has ways to reach the files, then to judge a build, and then to set up a project.
import file_details
import system
import server/scenarios { CommandResult, main_host, read_file, run_command, write_file }
import ./fake_shell
import ../main

pub fn with_project(scene: fn()) {
  scenarios.run(
    main.main,
    autostart: false,
    files: [("a", "one"), ("b", "two"), ("d/a", "one"), ("other/a", "two")],
    other_programs: fake_shell.run,
    scene,
  )
}

pub fn set_mode(path: Str, mode: Int) {
  main_host().run_function(() => file_details.chmod(system.any_path(path), mode))
}

pub fn limit_watches(limit: Int?) {
  main_host().edit_disk(disk => { disk.max_watches = limit })
}

pub fn contents_of(paths: [Str]) -> List<Text?> { paths.map(read_file) }

pub fn all_outputs() -> List<Text?> { ["out/joined", "out/size", "last"].map(read_file) }

pub fn has_staged_files() -> Bool {
  main_host().edit_disk(disk => disk.files.any((path, _) => path.contains(".whole/stage")))
}

pub fn mode_of(path: Path) -> Int? {
  main_host().run_function(() => file_details.metadata(path, follow: false))?.mode
}

pub fn change_time(path: Path) -> Moment {
  metadata = main_host().run_function(() => file_details.metadata(path, follow: false))
  (metadata else panic("the test made it")).changed.moment()
}

// A file's inode and its modification time.
pub fn identity(path: Str) -> (Int, system.FileTime)? {
  metadata = try main_host()
    .run_function(() => { file_details.metadata(system.any_path(path), follow: false) })

  (metadata.inode, metadata.modified)
}

// A few contents, so that a file often gets back what it had, or what a step would have made.
pub table Contents | text: Str {
  empty            | ""
  one              | "one"
  two              | "two"
  six              | "6"
  both             | "onetwo"
}

pub fn printed(lines: [Str]) -> CommandResult { CommandResult { stdout: lines.join("\n") + "\n" } }

pub fn nothing_to_do() -> CommandResult { printed(["pair: up to date", "last: up to date"]) }

pub fn ran_because(causes: Str) -> CommandResult {
  printed(["s: running, because {causes}", "s: installed x (same as before)"])
}

pub fn is_up_to_date() -> Bool { run_command("s") == printed(["s: up to date"]) }

pub fn changed(path: Str) -> Text { "input {path} changed while it ran, which voids the result" }

// Expects the next build to fail at step s, and to leave its output and its receipt.
pub fn expect_refused(reason: Str) {
  before = (read_file("x"), read_file(".whole/receipts/s"))
  ran = run_command("s")
  expect ran.exit_code == 1 and ran.stderr == "s: failed, because {reason}\n"
  expect (read_file("x"), read_file(".whole/receipts/s")) == before and not has_staged_files()
}

// A step named s that makes x from this input.
pub fn step_on(input: Str, command: Str) -> Text { "step s\nin {input}\nout x\nrun {command}\n" }

pub fn one_step(command: Str) -> Text { step_on("a", command) }

// A step named s that makes x, and has deps.
pub fn finding(command: Str) -> Text { "step s\nout x\ndeps\nrun {command}\n" }

// A step with two outputs, and a step that needs one of them.
pub const pair_and_last = """
  step last
    in  out/size
    out last
    run join last
  step pair
    in  a b
    out out/joined out/size
    run join out/joined
    run size out/size
  """

pub fn with_finished_build(scene: fn()) {
  with_project(() => {
    write_file("Wholefile", pair_and_last)
    expect run_command("").exit_code == 0
    scene()
  })
}

// Builds a step s that lists what the file named list has, and makes an empty x.
pub fn with_found(list: Str, scene: fn()) {
  with_project(() => {
    write_file("Wholefile", finding("copy-list list; join x"))
    write_file("list", list)
    expect run_command("").exit_code == 0 and is_up_to_date()
    scene()
  })
}

// Leaves what an older release would have after it ran `one_step("join x")`. Its receipt has the
// output's path and checksum, and then `more_fields`.
pub fn plant_older_build(more_fields: Str) {
  sum = `"sha256":"98ea6e4f216f2fb4b69fff9b3a44842c38686ca685f3f55dc48c5d3fb1107be4"`
  (input, output) = (`{"path":"a",` + sum + "}", `{"path":"x",` + sum + more_fields + "}")
  files = `"inputs":[` + input + `],"outputs":[` + output + "]"
  write_file(".whole/receipts/s", `{"commands":["join x"],` + files + "}")
  for path in ["a", "x"] { write_file(path, "hi\n") }
}

// Makes deeper folders in d and other, and links that lead into d.
pub fn plant_links() {
  for path in ["d/e/a", "other/e/a"] { write_file(path, path) }
  main_host().run_function(() => {
    file_details.make_symlink("d/a", "mid")
    file_details.make_symlink("mid", "outer")
    file_details.make_symlink("d/e", "current")
  })
}
