// Decides which of a step's old outputs stay, because its run has made just the same file.
import io
import ./checksums { Found }
import ./receipt { Made, Output, Saved }

// Whether a command has removed the file, put something else in its place or made it unreadable.
fn means_spoiled(error: io.Error) -> Bool {
  error.reason is :missing | :not_folder | :is_folder | :not_file | :link | :denied
}

// Whether `made` has nothing that the file lacks. If its mode is the one that the step made last
// time, any difference is the user's own chmod.
fn brings_nothing_new(made: Made, last_mode: Int?, file: Found) -> Bool {
  made.sha256 == file.sha256
    and made.is_executable == some(file.is_executable)
    and made.mode is some(mode)
    and (mode == file.mode or last_mode == mode)
}

// The file is read again, since it may have been damaged while the commands ran.
fn is_in_place(project: io.Folder, made: Made, last_mode: Int?) -> Bool {
  now = checksums.of_file(project, made.path) catch e {
    if means_spoiled(e) { return false }
    fail e
  }

  brings_nothing_new(made, last_mode, now)
}

// Whether the old file was just read, and has all that the step has made.
spec fn loses_nothing(made: Made, earlier: [Made]) -> Bool {
  any checksums.of_file(_, path) returned file {
    path == made.path
      and file.sha256 == made.sha256
      and made.is_executable == some(file.is_executable)
      and (made.mode == some(file.mode)
        or any last_time in earlier { last_time.path == path and last_time.mode == made.mode })
  }
}

// Whether the old file couldn't be read, or was found to differ.
spec fn was_found_wanting(made: Made) -> Bool {
  checksums.of_file(_, made.path) failed _ or any checksums.of_file(_, path) returned file {
    path == made.path
      and (file.sha256 != made.sha256
        or made.is_executable != some(file.is_executable)
        or made.mode != some(file.mode))
  }
}

// Returns the paths of the `staged` outputs that needn't be installed. `before` has the old ones as
// they were before the commands, which saves reading again those that differed then.
pub fn to_keep(project: io.Folder, saved: Saved, before: [Output], staged: [Made]) -> Set<Text> {
  proved require before.map(output => output.path) == staged.map(made => made.path)

  // Nothing is kept without a receipt, or in place of an output that comes out different.
  claim if succeeds {
    every path in result {
      saved is :found(earlier)
        and any made in staged { made.path == path and loses_nothing(made, earlier.outputs) }
    }
  }

  // With a receipt, a file is replaced only if it differed before the commands, or does now.
  claim if succeeds and saved is :found(_) {
    every at, made in staged {
      result.has(made.path) or before[at].sha256 != made.sha256 or was_found_wanting(made)
    }
  }

  var kept = Set<Text>()
  :found(earlier) = saved else return kept
  last_made = Map.of(earlier.outputs, output => (output.path, output))
  for at, made in staged {
    last_mode = last_made.get(made.path)?.mode
    if before[at].sha256 == made.sha256 and is_in_place(project, made, last_mode) {
      kept.add(made.path)
    }
  }

  kept
}
