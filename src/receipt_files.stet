// Keeps each step's receipt in a file of its own.
import io
import ./receipt { Receipt, Saved }
import ./wholefile { Step, state_folder }

const folder = "{state_folder}/receipts"

fn path_of(step: Step) -> Text { "{folder}/{step.name}" }

// Steps with different names never share a receipt.
claim every a: Step, b: Step { (path_of(a) == path_of(b)) == (a.name == b.name) }

pub fn load(project: io.Folder, step: Step) -> Saved {
  claim before io.Folder.read(_, path, _) { path == path_of(step) }
  claim if succeeds {
    (any io.Folder.read(_, _, _) returned contents { result == receipt.decode(contents) })
      or (result == :absent and io.Folder.read failed io.Error { reason: :missing, .. })
  }

  contents = project.read(path_of(step)) catch io.Error { reason: :missing, .. } { return :absent }
  receipt.decode(contents)
}

pub fn save(project: io.Folder, step: Step, earned: Receipt) {
  claim if succeeds { io.Folder.save returned _ }
  claim before io.Folder.save(_, path, contents, _, durable) {
    path == path_of(step) and receipt.decode(contents) == :intact(earned) and durable
  }

  project.make_folders(folder)
  project.save(path_of(step), receipt.encode(earned))
}

// A build that was killed, or whose sync failed, may have left a receipt that a power cut would
// undo.
pub fn make_durable(project: io.Folder) { project.sync(folder) }
