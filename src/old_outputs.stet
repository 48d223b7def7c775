// Decides which of a step's old outputs stay, because its run has made just the same file.
import io
import ./checksums
import ./receipt { Made, Output, Saved }

// Whether a command has removed the file, put something else in its place or made it unreadable.
fn means_spoiled(error: io.Error) -> Bool {
  error.reason is :missing | :not_folder | :is_folder | :not_file | :link | :denied
}

// The file is read again, since it may have been damaged while the commands ran.
fn is_in_place(project: io.Folder, made: Made) -> Bool {
  now = checksums.of_file(project, made.path) catch e {
    if means_spoiled(e) { return false }
    fail e
  }

  now.sha256 == made.sha256 and some(now.is_executable) == made.is_executable
}

// Returns the paths of the `staged` outputs that needn't be installed. `before` has the old ones as
// they were before the commands, which saves reading again those that differed then.
pub fn to_keep(project: io.Folder, saved: Saved, before: [Output], staged: [Made]) -> Set<Text> {
  var kept = Set<Text>()
  if saved is not :found(_) { return kept }
  for at, made in staged {
    if before[at].sha256 == made.sha256 and is_in_place(project, made) { kept.add(made.path) }
  }

  kept
}
