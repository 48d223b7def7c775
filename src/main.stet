// whole
//
// Lists the steps that the Wholefile in the current folder declares.
import cli
import io
import system
import ./wholefile

// Lists the steps of the Wholefile in this folder.
data Options is cli.Cli {}

fn run() {
  for step in wholefile.parse(io.read_text("Wholefile")) { Console.print(step.name) }
}

fn refuse(message: Str) -> u8 { io.report(2, "whole: {system.unquoted_line(message)}") }

fn main() -> u8 {
  _ = cli.read<Options>("whole") catch e { return cli.report(e) }
  run() catch e {
    return match e {
      io.Error(error) => refuse(error.unquoted())
      wholefile.Mistake(mistake) => refuse("Wholefile:{mistake.line_number}: {mistake.message}")
    }
  }

  0
}
