// The command line and the Wholefile. The other tests of whole builds are in scenes/, by subject.
import server/scenarios { CommandResult, run_command, write_file }
import ./scenes/helpers { with_project }

fn refusal(message: Str) -> CommandResult {
  CommandResult { exit_code: 2, stderr: "whole: {message}\n" }
}

test "a missing or mistaken Wholefile is refused" with scenarios {
  with_project(() => {
    expect run_command("") == refusal("Wholefile: no such file or folder")
    write_file("Wholefile", "step a\nout b\n")
    expect run_command("") == refusal("Wholefile:1: the step has no run line")
    write_file("Wholefile", "step a\nout b\nrun c\n")
    expect run_command("b") == refusal("no step is named b")
    write_file("Wholefile", "step a\nin y\nout x\nrun join x\nstep b\nin x\nout y\nrun join y")
    expect run_command("") == refusal("a step needs its own output: a -> b -> a")
  })
}
