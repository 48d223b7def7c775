// Keeps each step's receipt in a file of its own.
import io
import ./receipt { Receipt, Saved }
import ./wholefile { Step, state_folder }

const folder = "{state_folder}/receipts"

fn path_of(step: Step) -> Text { "{folder}/{step.name}" }

pub fn load(project: io.Folder, step: Step) -> Saved {
  contents = project.read(path_of(step)) catch io.Error { reason: :missing, .. } { return :absent }
  receipt.decode(contents)
}

pub fn save(project: io.Folder, step: Step, earned: Receipt) {
  project.make_folders(folder)
  project.save(path_of(step), receipt.encode(earned))
}

// A build that was killed, or whose sync failed, may have left a receipt that a power cut would
// undo.
pub fn make_durable(project: io.Folder) { project.sync(folder) }
