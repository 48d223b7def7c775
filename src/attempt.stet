// One attempt at a step: run its commands, check what they made, and install it with a receipt.
import io
import tasks
import ./checksums
import ./folder_watch { FolderWatch }
import ./found_inputs { Confirmed }
import ./inputs { Reading }
import ./old_outputs
import ./reader { Reader }
import ./receipt { Made, Output, Receipt, Saved }
import ./receipt_files
import ./routes
import ./shell
import ./staging
import ./stamps { Stamp }
import ./wholefile { Step, state_folder }

pub data NotWritten { output: Text }

// Whether this is what was read from the output's place in the staging folder.
spec fn was_staged(step: Step, made: Made) -> Bool {
  any checksums.of_file(_, path) returned details {
    path == staging.path_of(step, made.path)
      and details.sha256 == made.sha256
      and made.is_executable == some(details.is_executable)
      and made.mode == some(details.mode)
      and made.user == some(details.user)
      and made.group == some(details.group)
      and made.attributes == details.attributes
  }
}

fn read_staged(project: io.Folder, step: Step) -> List<Made> {
  claim if succeeds { result.map(made => made.path) == step.outputs }
  claim if succeeds {
    every made in result { was_staged(step, made) }
  }

  var staged = List<Made>()
  for output in step.outputs {
    path = staging.path_of(step, output)
    if project.stat(path)?.kind != :file { fail NotWritten { output } }
    details = checksums.of_file(project, path)
    staged.push(Made {
      path: output,
      sha256: details.sha256,
      is_executable: details.is_executable,
      mode: details.mode,
      user: details.user,
      group: details.group,
      attributes: details.attributes,
    })
  }

  staged
}

fn expect_unmoved(readings: [Reading], moved: Set<Text>) {
  claim if succeeds {
    every reading in readings {
      every folder in reading.folders { not moved.has(folder) }
    }
  }

  for reading in readings {
    if reading.folders.any(folder => moved.has(folder)) {
      fail inputs.Changed { path: reading.checksum.path }
    }
  }
}

// Watching these covers the folders that a new found input is likeliest to be in, and that other
// work is likeliest to change: those in the project's own folder, and those on the way to it.
fn likely_folders(step: Step, root: Str) -> List<Text> {
  if not step.has_deps { return [] }
  routes.of(state_folder).folders + routes.of("{root}/{state_folder}").folders
}

// Runs the step, and installs those of its outputs that are new. If a command fails, or an input is
// no longer as it was in `declared`, no output is touched. `recorded` has the inputs that its last
// run found, which only count if this run finds them too. `standing` and `old_files` are the
// receipt and the outputs that it has beforehand.
pub fn run(
  project: io.Folder,
  lock: io.Lock,
  edit watch: FolderWatch,
  edit reader: Reader,
  step: Step,
  declared: [Reading],
  recorded: [Reading],
  standing: Saved,
  old_files: [Output],
) -> Receipt {
  proved require old_files.map(output => output.path) == step.outputs

  // Nothing is installed until every command has succeeded.
  claim before staging.install(_, _, _) {
    shell.run never failed
      and every command in step.commands { shell.run(line: command) returned _ }
  }

  // Nor until every input has been seen to be unchanged, after the last command.
  claim before staging.install(_, _, _) {
    every reading in declared { inputs.confirm(reading) returned _ }
  }

  claim before shell.run(_, _, _, _) { inputs.confirm never called }

  // A step with deps has its found inputs confirmed too, after the last command, against a time
  // from before the first. They're what its receipt records.
  claim before staging.next_tick(_, _) { shell.run never called }
  claim before shell.run(_, _, _, _) { found_inputs.confirm never called }
  claim before found_inputs.confirm(_, _, listing, tick, given_declared, given_recorded) {
    listing == step
      and staging.next_tick returned tick
      and given_declared == declared
      and given_recorded == recorded
      and FolderWatch.moved never called
  }

  claim before staging.install(_, _, _) {
    if step.has_deps {
      last found_inputs.confirm returned found
        and last FolderWatch.moved returned moved
        and last FolderWatch.moved_unforeseen returned unforeseen
        and every reading in found.readings {
          every folder in reading.folders { not moved.has(folder) and not unforeseen.has(folder) }
        }
    }
  }

  claim before FolderWatch.moved_unforeseen(_, asked, tick) {
    FolderWatch.moved returned _
      and staging.next_tick returned tick
      and last found_inputs.confirm returned found
      and asked == found.readings.flat_map(reading => reading.folders)
  }

  claim if succeeds {
    match result.found {
      some(sums) => step.has_deps
        and last found_inputs.confirm returned found
        and sums == found.readings.map(reading => reading.checksum)
        and result.root == found.root
      none => not step.has_deps and result.root is none
    }
  }

  // No command starts while a change could go unseen: every input's stamps have settled, and every
  // folder on the way to one is being watched.
  claim before shell.run(_, _, _, _) {
    (any inputs.settle(settled) returned _ { settled == declared + recorded })
      and any FolderWatch.start(_, watched) returned _ {
        every reading in declared + recorded {
          every folder in reading.folders { watched.has(folder) }
        }
      }
  }

  // The watch runs unbroken until the inputs have been confirmed, and has to find none of them
  // moved.
  claim FolderWatch.start.calls.size <= 1
  claim before inputs.confirm(_) { FolderWatch.moved never called }
  claim before staging.install(_, _, _) {
    last FolderWatch.moved returned moved and every reading in declared {
      every folder in reading.folders { not moved.has(folder) }
    }
  }

  // A receipt is saved only once all the outputs are in place, and it's the one that's returned.
  claim before receipt_files.save(_, _, _) { staging.install(_, step) returned _ }
  claim if succeeds { receipt_files.save(_, step, result) returned _ }

  // The receipt has the step's commands, its inputs as they were at the start, and every output.
  claim if succeeds {
    result.commands == step.commands
      and result.inputs == declared.map(reading => reading.checksum)
      and result.outputs.map(output => output.path) == step.outputs
  }

  // All that it says of an output is true of the staged file, as read after the last command and
  // before anything is installed.
  claim before receipt_files.save(_, _, saved) {
    every made in saved.outputs { was_staged(step, made) }
  }

  claim before shell.run(_, _, _, _) {
    staging.prepare(_, step) returned _
      and checksums.of_file never called
      and old_outputs.to_keep never called
  }

  claim before checksums.of_file(_, _) { staging.install never called }
  claim before staging.install(_, installed, _) { installed == step }

  // The old files that stay are those that were chosen after the last command, by comparing them
  // with the outputs that the new receipt has.
  claim before staging.install(_, _, kept) {
    last old_outputs.to_keep returned chosen and identical(chosen, kept)
  }

  claim before old_outputs.to_keep(_, saved, had, staged) {
    saved == standing and had == old_files and last read_staged returned staged
  }

  claim before receipt_files.save(_, _, saved) { last read_staged returned saved.outputs }

  staging.prepare(project, step)
  root = io.real_path(".")
  read_before = declared + recorded
  watch.start(read_before.flat_map(reading => reading.folders) + likely_folders(step, root))
  inputs.settle(read_before)
  start: Stamp? = if step.has_deps { staging.next_tick(project, step) } else { none }
  tasks.cancel_when_with(
    edit watch,
    () => for line in step.commands { shell.run(line, root, step, lock) },
    (edit listening) => listening.listen(),
  )
  staging.reopen(project, step)
  outputs = read_staged(project, step)
  for reading in declared { inputs.confirm(reading) }
  found = if start is some(tick) {
    found_inputs.confirm(project, edit reader, step, tick, declared, recorded)
  } else {
    Confirmed {}
  }

  // This comes last, since a folder could be put back just before its input was confirmed.
  moved = watch.moved(project, step)
  expect_unmoved(declared, moved)
  if start is some(tick) {
    expect_unmoved(found.readings, moved)
    folders = found.readings.flat_map(reading => reading.folders)
    expect_unmoved(found.readings, watch.moved_unforeseen(folders, tick))
  }

  // The old receipt stays until the end. A mix of old and new outputs doesn't match it.
  earned = Receipt {
    commands: step.commands,
    inputs: declared.map(reading => reading.checksum),
    outputs,
    found: if step.has_deps { found.readings.map(reading => reading.checksum) } else { none },
    root: found.root,
  }

  staging.install(project, step, old_outputs.to_keep(project, standing, old_files, outputs))
  receipt_files.save(project, step, earned)
  earned
}
