// Runs a step's commands in its staging folder, and checks that no input changed meanwhile. Nothing
// is installed here.
import io
import tasks
import ./checksums
import ./folder_watch { FolderWatch }
import ./found_inputs
import ./inputs { ReadBefore, Reading }
import ./receipt { Made, Receipt }
import ./routes
import ./shell
import ./staging
import ./wholefile { Step, state_folder }
import ./workspace { Workspace }

pub data NotWritten { output: Text }

// Once this returns, no change to an input can go unseen.
fn start_watching(edit watch: FolderWatch, readings: [Reading], other_folders: [Text]) {
  claim if succeeds {
    inputs.settle(readings) returned _
      and any FolderWatch.start(_, watched) returned _ {
        every reading in readings {
          every folder in reading.folders { watched.has(folder) }
        }
      }
  }

  watch.start(readings.flat_map(reading => reading.folders) + other_folders)
  inputs.settle(readings)
}

// Whether this is what was read from the output's place in the staging folder.
spec fn was_staged(step: Step, made: Made) -> Bool {
  any checksums.of_file(_, path) returned details {
    path == staging.path_of(step, made.path) and receipt.records(made, details)
  }
}

fn read_staged(project: io.Folder, step: Step) -> List<Made> {
  claim if succeeds { result.map(made => made.path) == step.outputs }
  claim if succeeds {
    every made in result { was_staged(step, made) }
  }

  var staged = List<Made>()
  for output in step.outputs {
    path = staging.path_of(step, output)
    if project.stat(path)?.kind != :file { fail NotWritten { output } }
    staged.push(Made.of(output, checksums.of_file(project, path)))
  }

  staged
}

// Runs the commands, and returns a receipt for what they made from the declared inputs.
fn run_commands(edit workspace: Workspace, root: Str, step: Step, declared: [Reading]) -> Receipt {
  // Every command has succeeded, and every declared input has been read again, unchanged.
  claim if succeeds {
    shell.run never failed
      and (every command in step.commands { shell.run(line: command) returned _ })
      and every reading in declared { inputs.confirm(reading) returned _ }
  }

  // The receipt has the commands, the inputs as they were at the start, and the staged outputs.
  claim if succeeds {
    result.commands == step.commands
      and result.inputs == declared.map(reading => reading.checksum)
      and last read_staged(_, step) returned result.outputs
  }

  Workspace { project, lock, .. } = workspace
  tasks.cancel_when_with(
    edit workspace.watch,
    () => for line in step.commands { shell.run(line, root, step, lock) },
    (edit listening) => listening.listen(),
  )
  staging.reopen(project, step)
  outputs = read_staged(project, step)
  for reading in declared { inputs.confirm(reading) }
  Receipt { commands: step.commands, inputs: declared.map(reading => reading.checksum), outputs }
}

spec fn is_clear_of(readings: [Reading], moved: Set<Text>) -> Bool {
  every reading in readings {
    every folder in reading.folders { not moved.has(folder) }
  }
}

fn expect_unmoved(readings: [Reading], moved: Set<Text>) {
  claim if succeeds { is_clear_of(readings, moved) }

  for reading in readings {
    if reading.folders.any(folder => moved.has(folder)) {
      fail inputs.Changed { path: reading.checksum.path }
    }
  }
}

fn run_without_deps(
  edit workspace: Workspace,
  root: Str,
  step: Step,
  read_before: ReadBefore,
) -> Receipt {
  claim if succeeds { result.found is none and result.root is none }

  ReadBefore { declared, recorded } = read_before
  start_watching(edit workspace.watch, declared + recorded, [])
  earned = run_commands(edit workspace, root, step, declared)
  expect_unmoved(declared, workspace.watch.moved(workspace.project, step))
  earned
}

// Watching these covers the folders that a new found input is likeliest to be in, and that other
// work is likeliest to change: those in the project's own folder, and those on the way to it.
fn likely_folders(root: Str) -> List<Text> {
  routes.of(state_folder).folders + routes.of("{root}/{state_folder}").folders
}

fn run_with_deps(
  edit workspace: Workspace,
  root: Str,
  step: Step,
  read_before: ReadBefore,
) -> Receipt {
  // The found inputs are confirmed against the step's start, while the watch is still running.
  claim before found_inputs.confirm(_, listing, start, given) {
    listing == step
      and staging.wait_for_start returned start
      and given == read_before
      and FolderWatch.moved never called
  }

  // The folders that only turned up in the list are asked about too, against that same time.
  claim before FolderWatch.moved_unforeseen(_, asked, start) {
    FolderWatch.moved returned _
      and staging.wait_for_start returned start
      and last found_inputs.confirm returned found
      and asked == found.readings.flat_map(reading => reading.folders)
  }

  // No folder on the way to a found input has moved, and they're what the receipt records.
  claim if succeeds {
    last found_inputs.confirm returned found
      and last FolderWatch.moved returned moved
      and last FolderWatch.moved_unforeseen returned unforeseen
      and is_clear_of(found.readings, moved)
      and is_clear_of(found.readings, unforeseen)
      and result.found == some(found.readings.map(reading => reading.checksum))
      and result.root == found.root
  }

  ReadBefore { declared, recorded } = read_before
  start_watching(edit workspace.watch, declared + recorded, likely_folders(root))
  start = staging.wait_for_start(workspace.project, step)
  earned = run_commands(edit workspace, root, step, declared)
  found = found_inputs.confirm(edit workspace, step, start, read_before)

  moved = workspace.watch.moved(workspace.project, step)
  expect_unmoved(declared, moved)
  expect_unmoved(found.readings, moved)
  folders = found.readings.flat_map(reading => reading.folders)
  expect_unmoved(found.readings, workspace.watch.moved_unforeseen(folders, start))
  Receipt { ..earned, found: found.readings.map(reading => reading.checksum), root: found.root }
}

// Returns the receipt that the step has earned, with its outputs still staged. It fails if a
// command does, or if an input is no longer as it was.
pub fn run(edit workspace: Workspace, step: Step, read_before: ReadBefore) -> Receipt {
  // Every command runs in a prepared folder and under watch, and before anything is checked.
  claim before shell.run(_, _, _, _) {
    staging.prepare(_, step) returned _
      and start_watching(_, read_before.declared + read_before.recorded) returned _
      and inputs.confirm never called
      and found_inputs.confirm never called
      and checksums.of_file never called
  }

  claim before staging.wait_for_start(_, _) { shell.run never called }

  // The watch runs unbroken until the inputs have been confirmed, since a folder could be put back
  // just before that. It has to find none of them moved.
  claim FolderWatch.start.calls.size <= 1
  claim before inputs.confirm(_) { FolderWatch.moved never called }
  claim if succeeds {
    last FolderWatch.moved returned moved and is_clear_of(read_before.declared, moved)
  }

  // The receipt is that of the commands, with every output, and found inputs just if it has deps.
  claim if succeeds { result.outputs.map(output => output.path) == step.outputs }
  claim if succeeds {
    shell.run never failed
      and last run_commands(_, _, step, read_before.declared) returned ran
      and result == Receipt { ..ran, found: result.found, root: result.root }
      and if step.has_deps {
        run_with_deps(_, _, step, read_before) returned result
      } else {
        run_without_deps returned result
      }
  }

  staging.prepare(workspace.project, step)
  root = routes.project_root()
  if step.has_deps {
    run_with_deps(edit workspace, root, step, read_before)
  } else {
    run_without_deps(edit workspace, root, step, read_before)
  }
}
