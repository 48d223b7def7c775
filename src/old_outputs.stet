// Decides which of a step's old outputs stay, because its run has made just the same file.
import io
import ./checksums
import ./receipt { Details, Made, Output, Saved, owner_may_execute }

// Whether a command has removed the file, put something else in its place or made it unreadable.
fn means_spoiled(error: io.Error) -> Bool {
  error.reason is :missing | :not_folder | :is_folder | :not_file | :link | :denied
}

// If the step made the same as last time, any difference from the file is the user's own change.
// What isn't known matches nothing.
fn is_familiar<T: Equal>(made: T?, last_made: T?, in_file: T?) -> Bool {
  made is not none and (made == in_file or made == last_made)
}

// Whether `made` has nothing that the file lacks.
fn brings_nothing_new(made: Made, last_made: read Made?, file: Details) -> Bool {
  made.sha256 == file.sha256
    and made.is_executable == some(file.is_executable())
    and is_familiar(made.mode, last_made?.mode, some(file.mode))
    and is_familiar(made.user, last_made?.user, some(file.user))
    and is_familiar(made.group, last_made?.group, some(file.group))
    and is_familiar(made.attributes, last_made?.attributes, file.attributes)
}

// The file is read again, since it may have been damaged while the commands ran.
fn is_in_place(project: io.Folder, made: Made, last_made: read Made?) -> Bool {
  now = checksums.of_file(project, made.path) catch e {
    if means_spoiled(e) { return false }
    fail e
  }

  brings_nothing_new(made, last_made, now)
}

// Whether the old file was just read, and has all that the step has made.
spec fn loses_nothing(made: Made, previous: [Made]) -> Bool {
  any checksums.of_file(_, path) returned file {
    path == made.path
      and file.sha256 == made.sha256
      and made.is_executable == some(owner_may_execute(file.mode))
      and (made.mode == some(file.mode)
        or any last_time in previous { last_time.path == path and last_time.mode == made.mode })
      and (made.user == some(file.user)
        or any last_time in previous { last_time.path == path and last_time.user == made.user })
      and (made.group == some(file.group)
        or any last_time in previous { last_time.path == path and last_time.group == made.group })
      and made.attributes is not none
      and (made.attributes == file.attributes or any last_time in previous {
        last_time.path == path and last_time.attributes == made.attributes
      })
  }
}

// Whether the old file couldn't be read or compared, or differed.
spec fn was_seen_to_differ(made: Made) -> Bool {
  checksums.of_file(_, made.path) failed _ or any checksums.of_file(_, path) returned file {
    path == made.path and (made.attributes is none or not receipt.records(made, file))
  }
}

// Returns the paths of the `staged` outputs that needn't be installed. `before` has the old ones as
// they were before the commands, which saves reading again those that differed then.
pub fn to_keep(project: io.Folder, saved: Saved, before: [Output], staged: [Made]) -> Set<Text> {
  proved require before.map(output => output.path) == staged.map(made => made.path)

  // Nothing is kept without a receipt, or in place of an output that comes out different.
  claim if succeeds {
    every path in result {
      saved is :intact(previous)
        and any made in staged { made.path == path and loses_nothing(made, previous.outputs) }
    }
  }

  // With a receipt, a file is replaced only if it differed before the commands, or does now.
  claim if succeeds and saved is :intact(_) {
    every at, made in staged {
      result.has(made.path) or before[at].details?.sha256 != made.sha256 or was_seen_to_differ(made)
    }
  }

  var kept = Set<Text>()
  :intact(previous) = saved else return kept
  last_made = Map.of(previous.outputs, output => (output.path, output))
  for at, made in staged {
    if before[at].details?.sha256 == made.sha256
        and is_in_place(project, made, last_made.get(made.path)) {
      kept.add(made.path)
    }
  }

  kept
}
