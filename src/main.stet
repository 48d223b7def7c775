// whole
//
// Lists the steps that the Wholefile in the current folder declares.
import cli
import io
import system
import ./plan
import ./wholefile

// Lists the steps of the Wholefile in this folder.
data Options {
  steps: List<Text>,  // only these steps, and the ones that they need
}

Options is cli.Cli { steps as "STEP" }

fn run(options: Options) {
  planned = plan.make(wholefile.parse(io.read_text("Wholefile")), options.steps)
  for step in planned.steps { Console.print(step.name) }
}

fn refuse(message: Str) -> u8 { io.report(2, "whole: {system.unquoted_line(message)}") }

fn main() -> u8 {
  options = cli.read<Options>("whole") catch e { return cli.report(e) }
  run(options) catch e {
    return match e {
      io.Error(error) => refuse(error.unquoted())
      plan.Problem(problem) => refuse(problem.message())
      wholefile.Mistake(mistake) => refuse("Wholefile:{mistake.line_number}: {mistake.message}")
    }
  }

  0
}
