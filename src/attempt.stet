// One attempt at a step: run its commands, check what they made, and install it with a receipt.
import io
import ./checksums
import ./inputs { Reading }
import ./receipt { Checksum, Receipt }
import ./receipt_files
import ./shell
import ./staging
import ./wholefile { Step }

pub data NotWritten { output: Text }

fn read_staged(project: io.Folder, step: Step, output: Str) -> Checksum {
  path = staging.path_of(step, output)
  if project.stat(path)?.kind != :file { fail NotWritten { output } }
  Checksum { path: output, sha256: checksums.of_file(project, path) }
}

// Runs the step, and installs its outputs. If a command fails, or an input is no longer as it was
// in `readings`, no output is touched.
pub fn run(project: io.Folder, lock: io.Lock, step: Step, readings: [Reading]) -> Receipt {
  staging.prepare(project, step)
  stage = "{io.real_path(".")}/{staging.folder_of(step)}"
  inputs.settle(readings)
  for line in step.commands { shell.run(line, stage, step.outputs[0], step.inputs, lock) }
  outputs = step.outputs.map(output => read_staged(project, step, output))
  for reading in readings { inputs.confirm(reading) }

  // The old receipt stays until the end. A mix of old and new outputs doesn't match it.
  earned = Receipt {
    commands: step.commands,
    inputs: readings.map(reading => reading.checksum),
    outputs,
  }

  staging.install(project, step)
  receipt_files.save(project, step, earned)
  earned
}
