// One attempt at a step: run its commands, check what they made, and install it.
import io
import ./shell
import ./staging
import ./wholefile { Step }

pub data NotWritten { output: Text }

// Runs the step, and installs its outputs. If a command fails, no output is touched.
pub fn run(project: io.Folder, step: Step) {
  staging.prepare(project, step)
  stage = "{io.real_path(".")}/{staging.folder_of(step)}"
  for line in step.commands { shell.run(line, stage, step.outputs[0], step.inputs) }
  for output in step.outputs {
    if project.stat(staging.path_of(step, output))?.kind != :file { fail NotWritten { output } }
  }

  staging.install(project, step)
}
