// Takes a plan's steps in turn, and says what becomes of each.
import io
import ./attempt
import ./checksums
import ./inputs
import ./plan { Plan }
import ./receipt { Receipt, Saved }
import ./receipt_files
import ./report
import ./shell
import ./staging
import ./wholefile { Step }

fn list_outputs(earned: Receipt, saved: Saved) -> Text {
  before = Set.of(if saved is :found(earlier) { earlier.outputs[..] } else { [] })
  names = earned.outputs.map(output => {
    if before.has(output) { "{output.path} (same as before)" } else { output.path }
  })

  names.join(", ")
}

// Runs the step unless its receipt matches.
fn bring_up_to_date(project: io.Folder, step: Step) {
  readings = step.inputs.map(inputs.read)
  outputs = step.outputs.map(path => checksums.of_output(project, path))
  saved = receipt_files.load(project, step)
  causes = receipt.causes(saved, step.commands, readings.map(reading => reading.checksum), outputs)
  if causes.is_empty() { return report.progress("{step.name}: up to date") }

  report.progress("{step.name}: running, because {causes.map(cause => cause.message()).join("; ")}")
  earned = attempt.run(project, step, readings)
  report.progress("{step.name}: installed {list_outputs(earned, saved)}")
}

// Returns whether the step finished.
fn try_step(project: io.Folder, step: Step) -> Bool {
  bring_up_to_date(project, step) catch e {
    reason = match e {
      io.Error(error) => error.unquoted()
      shell.Failed(failed) => failed.reason
      inputs.Changed(changed) => "input {changed.path} changed while it ran, which voids the result"
      attempt.NotWritten(missing) => "it didn't write the file $STAGE/{missing.output}"
    }

    report.problem("{step.name}: failed, because {reason}")
    return false
  }

  true
}

// Returns whether every step finished. After a failure, it goes on with the steps that don't need
// the one that failed.
pub fn run(project: io.Folder, plan: Plan) -> Bool {
  var unfinished = Set<Text>()
  for step in plan.steps {
    needed = step.inputs.filter_map(path => plan.makers.get(path))
    if needed.first_where(name => unfinished.has(name)) is some(name) {
      report.problem("{step.name}: skipped, because step {name} didn't finish")
      unfinished.add(step.name)
      continue
    }

    if not try_step(project, step) { unfinished.add(step.name) }
    staging.discard(project, step)
  }

  unfinished.is_empty()
}
