// Takes a plan's steps in turn, and says what becomes of each.
import io
import tasks
import ./attempt { Baseline }
import ./checksums
import ./folder_watch { FolderWatch }
import ./found_inputs
import ./inputs { ReadBefore }
import ./output_index { OutputIndex }
import ./plan { Plan }
import ./reader { Reader }
import ./receipt { Checksum, Receipt, Saved }
import ./receipt_files
import ./report
import ./routes
import ./shell
import ./staging
import ./trial
import ./wholefile { Step }
import ./workspace { Workspace }

type Build {
  workspace: Workspace,
  plan: read Plan,
  finished: Map<Text, Text> = Map(),  // The checksum of each output whose step has finished.
  // Only a step that's up to date leaves its index for the next, since it has changed no output.
  spare_index: OutputIndex? = none,
}

// Why an input that another step makes can't be used.
type Untrusted = changed_since(path: Text, maker: Text) | alias(path: Text, output: Text)

// Returns the name of a step that this one needs, and that didn't finish.
fn Build.unfinished_maker(self, step: Step) -> Text? {
  for path in step.inputs {
    if @plan.makers.get(path) is some(maker) and not @finished.has(path) { return maker }
  }

  none
}

// Fails if the input is some step's output, unless it has the bytes that its step finished with.
fn Build.check_origin(self, index: OutputIndex, root: Str, input: Checksum) {
  if @plan.makers.get(input.path) is some(maker) {
    if @finished.get(input.path) != input.sha256 { fail Untrusted.changed_since(input.path, maker) }
  } else if index.aliased_output(routes.of(input.path), root) is some(output) {
    // The plan goes by names, so it may not have put that output's step first.
    fail Untrusted.alias(input.path, output)
  }
}

fn list_outputs(earned: Receipt, saved: Saved) -> Text {
  recorded = if saved is :intact(previous) { previous.outputs[..] } else { [] }
  before = Set.of(recorded.map(output => output.checksum()))
  names = earned.outputs.map(output => {
    if before.has(output.checksum()) { "{output.path} (same as before)" } else { output.path }
  })

  names.join(", ")
}

// Runs the step unless its receipt matches, and returns the receipt that now stands.
fn Build.bring_up_to_date(edit self, step: Step) -> Receipt {
  // No declared file is left out of the decision, or of the check for changed inputs.
  claim before receipt.causes(_, _, commands, has_deps, read_inputs, _, read_outputs) {
    commands == step.commands
      and has_deps == step.has_deps
      and read_inputs.size == step.inputs.size
      and read_outputs.size == step.outputs.size
      and (every at, path in step.inputs { read_inputs[at].path == path })
      and (every at, path in step.outputs { read_outputs[at].path == path })
  }

  // The decision is made on this step's own receipt, and on the place and checksums just read.
  claim before receipt.causes(saved, root, _, _, read_inputs, _, read_outputs) {
    receipt_files.load(_, step) returned saved
      and io.real_path(_) returned root
      and checksums.of_outputs(_, step.outputs) returned read_outputs
      and every input in read_inputs {
        any inputs.read(_, _) returned reading { reading.checksum == input }
      }
  }

  // It covers every found input that the receipt records, each by the bytes that it has now.
  claim before receipt.causes(saved, _, _, _, _, found, _) {
    (if saved is :intact(previous) and previous.found is some(recorded) {
      found.map(input => input.recorded) == recorded
    } else {
      found.is_empty()
    })
      and every input in found {
        if input.now is :file(sha256) {
          any inputs.read(path, _) returned reading {
            path == input.recorded.path and reading.checksum.sha256 == sha256
          }
        }
      }
  }

  // What stands is that receipt, or the one that a run has just earned.
  claim if succeeds {
    attempt.run returned result
      or (attempt.run never called and receipt_files.load(_, step) returned :intact(result))
  }

  claim before attempt.run(_, attempted, baseline) {
    attempted == step
      and baseline.inputs.declared.map(reading => reading.checksum.path) == step.inputs
  }

  // Its old files are judged by its own receipt, and by the checksums that were just read.
  claim before attempt.run(_, _, baseline) {
    receipt_files.load(_, step) returned baseline.saved
      and checksums.of_outputs(_, step.outputs) returned baseline.outputs
  }

  // A step is run if there's a cause, and only then.
  claim before attempt.run(_, _, _) {
    last receipt.causes returned reasons and not reasons.is_empty()
  }

  claim if succeeds {
    attempt.run returned _ or (last receipt.causes returned reasons and reasons.is_empty())
  }

  // It runs only on the bytes that its inputs' steps finished with.
  claim before attempt.run(_, _, baseline) {
    every reading in baseline.inputs.declared {
      if (old @plan.makers).has(reading.checksum.path) {
        (old @finished).get(reading.checksum.path) == reading.checksum.sha256
      }
    }
  }

  var index = @spare_index.take() else OutputIndex(@workspace.project, @workspace.makers)
  declared = step.inputs.map(path => @workspace.reader.read(path))
  sums = declared.map(reading => reading.checksum)
  root = routes.project_root()
  for input in sums { @check_origin(index, root, input) }

  outputs = checksums.of_outputs(@workspace.project, step.outputs)
  saved = receipt_files.load(@workspace.project, step)
  surveyed =
    found_inputs.survey(edit @workspace.reader, edit index, root, step, saved.found_inputs())
  causes = receipt.causes(saved, root, step.commands, step.has_deps, sums, surveyed.inputs, outputs)
  if causes.is_empty() and saved is :intact(matching) {
    report.progress("{step.name}: up to date")
    @spare_index = index
    return matching
  }

  report.progress("{step.name}: running, because {causes.map(cause => cause.message()).join("; ")}")
  read_before = ReadBefore { declared, recorded: surveyed.readings }
  earned = attempt.run(edit @workspace, step, Baseline { inputs: read_before, saved, outputs })
  report.progress("{step.name}: installed {list_outputs(earned, saved)}")
  earned
}

// Returns whether the step finished.
fn Build.try_step(edit self, step: Step) -> Bool {
  claim result == Build.bring_up_to_date(_, step) returned _

  // Later steps are only told of outputs that a finished step's receipt has.
  claim every path, sha256 in @finished {
    (old @finished).get(path) == sha256
      or any Build.bring_up_to_date(_, _) returned standing {
        any made in standing.outputs { made.path == path and made.sha256 == sha256 }
      }
  }

  if @unfinished_maker(step) is some(maker) {
    report.problem("{step.name}: skipped, because step {maker} didn't finish")
    return false
  }

  standing = @bring_up_to_date(step) catch e {
    reason = match e {
      io.Error(error) => error.unquoted()
      shell.Failed(failed) => failed.reason
      inputs.Changed(changed) => "input {changed.path} changed while it ran, which voids the result"
      inputs.MayBeMapped(input) =>
        "input {input.path} is open for writing, and may have changed while it ran"
      inputs.MayBeHalfWritten(input) =>
        "input {input.path} is large and had only just changed, so it may have changed while it ran"
      trial.NotWritten(missing) => "it didn't write the file $STAGE/{missing.output}"
      found_inputs.Refusal(refusal) => refusal.message()
      Untrusted(:changed_since(path, maker)) => "input {path} changed after step {maker} finished"
      Untrusted(:alias(path, output)) =>
        "input {path} is really the output {output}, and has to be named that way"
    }

    report.problem("{step.name}: failed, because {reason}")
    return false
  }

  for output in standing.outputs { @finished[output.path] = output.sha256 }
  true
}

fn is_interrupted() -> Bool { tasks.is_canceled() }

// Returns whether every step finished. After a failure, it goes on with the steps that don't need
// the one that failed.
pub fn run(project: io.Folder, lock: io.Lock, plan: Plan) -> Bool {
  claim if succeeds and result {
    every step in plan.steps { Build.bring_up_to_date(_, step) returned _ }
  }

  claim if succeeds and not result {
    Build.try_step returned false or is_interrupted returned true
  }

  claim before Build.try_step(_, step) { plan.steps.has(step) }

  receipt_files.make_durable(project)
  for name in staging.discard_leftovers(project) {
    report.progress("{name}: discarded what an interrupted build had staged")
  }

  var build = Build {
    workspace: Workspace {
      project,
      lock,
      makers: plan.makers,
      watch: FolderWatch(),
      reader: Reader(),
    },
    plan,
  }

  var all_finished = true
  for step in plan.steps {
    if is_interrupted() { return false }
    if not build.try_step(step) { all_finished = false }
    staging.discard(project, step)
  }

  all_finished
}
