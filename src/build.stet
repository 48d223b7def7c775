// Takes a plan's steps in turn, and says what becomes of each.
import io
import ./attempt
import ./plan { Plan }
import ./report
import ./shell
import ./staging
import ./wholefile { Step }

// Runs one step, and returns whether it finished.
fn try_step(project: io.Folder, step: Step) -> Bool {
  report.progress("{step.name}: running")
  attempt.run(project, step) catch e {
    reason = match e {
      io.Error(error) => error.unquoted()
      shell.Failed(failed) => failed.reason
      attempt.NotWritten(missing) => "it didn't write the file $STAGE/{missing.output}"
    }

    report.problem("{step.name}: failed, because {reason}")
    return false
  }

  report.progress("{step.name}: installed {step.outputs.join(", ")}")
  true
}

// Returns whether every step finished. After a failure, it goes on with the steps that don't need
// the one that failed.
pub fn run(project: io.Folder, plan: Plan) -> Bool {
  var unfinished = Set<Text>()
  for step in plan.steps {
    needed = step.inputs.filter_map(path => plan.makers.get(path))
    if needed.first_where(name => unfinished.has(name)) is some(name) {
      report.problem("{step.name}: skipped, because step {name} didn't finish")
      unfinished.add(step.name)
      continue
    }

    if not try_step(project, step) { unfinished.add(step.name) }
    staging.discard(project, step)
  }

  unfinished.is_empty()
}
