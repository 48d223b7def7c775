// A step's staging folder, where its commands write, and from which its outputs are installed.
import file_details
import io
import system { FileTime }
import tasks
import ./stamps { Stamp, Start }
import ./wholefile { Step, state_folder }

const stages = "{state_folder}/stage"

// The folder's name is the same in every run, since a tool may write it into an output.
pub fn folder_of(step: Step) -> Text { "{stages}/{step.name}" }

pub fn path_of(step: Step, output: Str) -> Text { "{folder_of(step)}/{output}" }

// The place for $DEPS, by a name that no output can have.
pub fn list_path(step: Step) -> Text { path_of(step, state_folder) }

// Makes an empty staging folder, with the subfolders that the step's outputs are in.
pub fn prepare(project: io.Folder, step: Step) {
  discard(project, step)
  for output in step.outputs {
    project.make_folders(path_of(step, output).cut_last('/').0, durable: false)
  }
}

// A command may have shut the folders that `prepare` made, as by unpacking a read-only archive.
// This opens them again. Only files are installed, so a folder's mode is no part of the result.
pub fn reopen(project: io.Folder, step: Step) {
  claim never uses files except [files.read, file_details.set_metadata]

  var seen = Set<Text>()
  for output in step.outputs {
    var folder = folder_of(step)
    for name in output.split('/') {
      if not seen.has(folder) {
        metadata = file_details.metadata_in(project, folder) else break
        if metadata.kind != :folder { break }
        if (metadata.mode & 0o700) != 0o700 {
          file_details.set_metadata(project, folder, mode: 0o700)
        }

        seen.add(folder)
      }

      folder.add("/{name}")
    }
  }
}

// Makes an empty folder in the step's staging folder, by a name that no output can have. It takes
// the place of $DEPS, which has to have been read.
pub fn leave_mark(project: io.Folder, step: Step) {
  claim never uses files except [remove, io.Folder.make_folders]

  remove(project, list_path(step))
  project.make_folders(list_path(step), durable: false)
}

fn touch(project: io.Folder, folder: Str) -> Stamp {
  file_details.set_metadata(project, folder, modified: FileTime.of(Clock.now()))
  stamps.of(file_details.metadata_in(project, folder) else fail project.error(folder, :missing))
}

// Returns the start for commands that are about to run. The clock for files lags behind the real
// one, so this touches the staging folder until that ticks.
pub fn wait_for_start(project: io.Folder, step: Step) -> Start {
  before = touch(project, folder_of(step))
  loop {
    is_overdue = stamps.have_settled([before])
    now = touch(project, folder_of(step))
    if now != before or is_overdue or tasks.sleep(1ms) is not :woke {
      return Start { device: now.device, time: now.changed }
    }
  }
}

// The file that's to stand as this output: the old one if that's kept, and otherwise the staged
// one.
fn chosen_file(step: Step, kept: Set<Text>, output: Str) -> Text {
  if kept.has(output) { output } else { path_of(step, output) }
}

// Moves each output into place, unless its old file is to be `kept`. Each move is atomic, but a
// kill can come between two of them.
pub fn install(project: io.Folder, step: Step, kept: Set<Text>) {
  claim if succeeds {
    every output in step.outputs {
      kept.has(output) or any io.Folder.rename(_, from, to, _, _) returned _ {
        from == path_of(step, output) and to == output
      }
    }
  }

  // Nothing else is moved, and nothing until every output, staged or kept, is on the disk.
  claim before io.Folder.rename(_, from, to, _, _) {
    step.outputs.has(to)
      and not kept.has(to)
      and from == path_of(step, to)
      and any io.Folder.sync_all(_, synced) returned _ {
        synced == step.outputs.map(output => chosen_file(step, kept, output))
      }
  }

  // That holds even if they're all kept.
  claim if succeeds {
    any io.Folder.sync_all(_, synced) returned _ {
      every output in step.outputs {
        synced.has(if kept.has(output) { output } else { path_of(step, output) })
      }
    }
  }

  // What's likely to fail, as on a full disk, is done before any old output is replaced.
  project.sync_all(step.outputs.map(output => chosen_file(step, kept, output)))
  for output in step.outputs {
    if output.cut_last('/') is (folder, some(_)) { project.make_folders(folder) }
  }

  // A move would have made its name durable, which whoever put a kept file there may not have.
  here: Path = "."
  for output in kept {
    io.sync_parent(here.inside(output) else panic("an output is inside the project"))
  }

  for output in step.outputs {
    if not kept.has(output) { project.rename(path_of(step, output), output) }
  }
}

fn remove(project: io.Folder, folder: Str) {
  project.remove_tree(folder, durable: false) catch io.Error { reason: :denied, .. } {
    // A command may leave read-only folders, as when it unpacks an archive.
    file_details.set_metadata(project, folder, mode: 0o700)
    _ = project.walk(folder, below => {
      file_details.set_metadata(project, "{folder}/{below}", mode: 0o700)
      true
    })

    project.remove_tree(folder, durable: false)
  }
}

pub fn discard(project: io.Folder, step: Step) { remove(project, folder_of(step)) }

// Removes the staging folders that a killed build left, and returns the names of their steps.
pub fn discard_leftovers(project: io.Folder) -> List<Text> {
  names = project.list_names(stages) catch io.Error { reason: :missing, .. } { return [] }
  for name in names { remove(project, "{stages}/{name}") }
  names
}
