// These tests run the real main on a simulated machine.
import server/scenarios { CommandResult, run_command, write_file }

fn with_project(scene: fn()) { scenarios.run(main, autostart: false, scene) }

fn refusal(message: Str) -> CommandResult {
  CommandResult { exit_code: 2, stderr: "whole: {message}\n" }
}

test "a missing or mistaken Wholefile is refused" with scenarios {
  with_project(() => {
    expect run_command("") == refusal("Wholefile: no such file or folder")
    write_file("Wholefile", "step a\nout b\n")
    expect run_command("") == refusal("Wholefile:1: the step has no run line")
    write_file("Wholefile", "step a\nout b\nrun c\n")
    expect run_command("b") == refusal("no step is named b")
  })
}
