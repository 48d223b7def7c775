// whole [STEP...]
//
// Exits with 0 if every step finished, 1 if one didn't, and 2 if the build couldn't be carried out.
import cli
import io
import sockets
import ./attempt
import ./build
import ./inputs
import ./plan
import ./receipt_files
import ./report
import ./shell
import ./staging
import ./wholefile

// An attempt, whose claims say when, is the only way for the runner to install an output or to save
// a receipt.
claim never uses staging.install except [attempt.run]
claim never uses receipt_files.save except [attempt.run]

claim never uses files except [
  files.read,
  io.Folder.open_to_edit,
  io.Folder.lock,
  inputs.expose_mapped_writes,
  shell.run,
  staging.prepare,
  staging.wait_for_start,
  staging.reopen,
  staging.leave_mark,
  staging.install,
  staging.discard,
  staging.discard_leftovers,
  receipt_files.save,
  receipt_files.make_durable,
]

// Runs the steps of the Wholefile in this folder that lack a matching receipt.
data Options {
  steps: List<Text>,  // only these steps, and the ones that they need
}

Options is cli.Cli { steps as "STEP" }

// Builds in one project take turns, since they share its staging folders.
fn take_turn(project: io.Folder) -> io.Lock {
  project.lock(wait: 0s) catch io.Error { reason: :busy, .. } {
    report.problem("whole: waiting for another build in this folder")
    project.lock()
  }
}

fn run(options: Options) -> u8 {
  // What's built is the plan for the Wholefile's steps and the goals that were asked for.
  claim before plan.make(steps, goals) { wholefile.parse returned steps and goals == options.steps }
  claim before build.run(_, _, given) {
    take_turn returned _ and last plan.make returned made and identical(made, given)
  }

  project = io.Folder.open_to_edit(".")
  lock = take_turn(project)
  planned = plan.make(wholefile.parse(io.read_text(wholefile.file_name)), options.steps)
  if build.run(project, lock, planned) { 0 } else { 1 }
}

fn run_and_report(options: Options) -> u8 {
  run(options) catch e {
    message = match e {
      io.Error(error) => error.unquoted()
      plan.Problem(problem) => problem.message()
      wholefile.Mistake(mistake) => "{wholefile.file_name}:{mistake.line_number}: {mistake.message}"
    }

    report.problem("whole: {message}")
    2
  }
}

fn main() -> u8 {
  // The exit code is 0 just when the build reports that every planned step finished, or for --help.
  claim cli.report called or (result == 0) == build.run returned true

  options = cli.read<Options>("whole") catch e { return cli.report(e) }

  // Nothing depends on this cleanup. It gives the running command a moment to remove its own files.
  (exit_code, received) =
    sockets.until_signal([:int, :term, :hup], 5s, () => run_and_report(options))
  if received is some(signal) { Signals.exit_with_signal(signal) }
  exit_code
}
