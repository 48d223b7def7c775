// What the user is told. Names and paths come from the Wholefile, so control characters are
// escaped.
import system

pub fn progress(line: Str) {
  Console.line(system.unquoted_line(line))
  _ = Stdout.flush()  // Commands share this stream, and their output has to come after the line.
}

pub fn problem(line: Str) { Log.line(system.unquoted_line(line)) }
