// One attempt at a step: a trial of its commands, and then the installation of what they made.
import ./checksums
import ./inputs { ReadBefore }
import ./old_outputs
import ./receipt { Output, Receipt, Saved }
import ./receipt_files
import ./staging
import ./trial
import ./wholefile { Step }
import ./workspace { Workspace }

// A step's files as they were when the build decided to run it.
pub data Baseline { inputs: ReadBefore, saved: Saved, outputs: List<Output> }

// Runs the step, installs those of its outputs that are new, and returns its new receipt. If the
// trial fails, no output is touched.
pub fn run(edit workspace: Workspace, step: Step, baseline: Baseline) -> Receipt {
  proved require baseline.outputs.map(output => output.path) == step.outputs

  // It runs one trial, and reaches no file but by the four calls in its body.
  claim trial.run.calls.size <= 1
  claim never uses programs except [trial.run]
  claim never uses files except [
    trial.run,
    old_outputs.to_keep,
    staging.install,
    receipt_files.save,
  ]

  // Nothing is installed until the trial has succeeded. The old files that stay are those that were
  // chosen by comparing them with its outputs.
  claim before old_outputs.to_keep(_, saved, old_files, staged) {
    saved == baseline.saved
      and old_files == baseline.outputs
      and last trial.run(_, step, baseline.inputs) returned earned
      and staged == earned.outputs
  }

  claim before staging.install(_, installed, kept) {
    installed == step and last old_outputs.to_keep returned chosen and identical(chosen, kept)
  }

  claim before checksums.of_file(_, _) { staging.install never called }

  // The trial's receipt is saved only once all the outputs are in place, and is the one returned.
  claim before receipt_files.save(_, _, earned) {
    staging.install(_, step) returned _ and trial.run returned earned
  }

  claim if succeeds { receipt_files.save(_, step, result) returned _ }

  earned = trial.run(edit workspace, step, baseline.inputs)
  kept = old_outputs.to_keep(workspace.project, baseline.saved, baseline.outputs, earned.outputs)

  // The old receipt stays until the end. A mix of old and new outputs doesn't match it.
  staging.install(workspace.project, step, kept)
  receipt_files.save(workspace.project, step, earned)
  earned
}
