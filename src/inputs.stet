// Reads a step's inputs, and tells whether they changed while it ran.
import file_details
import io
import system { FileTime }
import tasks
import ./checksums
import ./receipt { Checksum }
import ./routes { Stamp }

// The checksum alone would miss an edit that was undone after the command had read it. So a reading
// also has the stamps of the file and of the links that lead to it.
pub data Reading { checksum: Checksum, stamps: List<Stamp> }

pub data Changed { path: Text }

// An input may be anywhere, as a compiler or a system header is, and may be behind a link. If its
// stamps are those of an `earlier` reading, its bytes aren't read again.
pub fn read(path: Str, earlier: read Reading?) -> Reading {
  claim if succeeds { result.checksum.path == path }

  {
    // The stamps come first, so that a later reading shows a write that's made during this one.
    var stamps = routes.of(path).links
    file = file_details.open_regular_file(system.any_path(path))
    stamps.push(routes.stamp_of(file_details.metadata_of(file)))
    sha256 = if earlier is some(reading) and reading.stamps == stamps {
      reading.checksum.sha256
    } else {
      checksums.of_open_file(file)
    }

    Reading { checksum: Checksum { path, sha256 }, stamps }
  } catch e {
    fail io.Error { ..e, path }  // Spelled as in the Wholefile.
  }
}

// How long it is until a write is sure to get a later time than `changed`. Linux's clock for files
// ticks at least every 10 ms, but some file systems keep only whole or even seconds.
fn time_to_next_tick(changed: FileTime, now: Moment) -> Duration {
  tick = if changed.subsecond_nanos == 0 { 2s + 20ms } else { 20ms }
  age = now - changed.moment()
  if age < 0s { tick } else if age < tick { tick - age } else { 0s }
}

// Waits until no edit could leave one of these stamps as it is.
pub fn settle(readings: [Reading]) {
  now = Clock.now()
  waits = readings.flat_map(reading => {
    reading.stamps.map(stamp => time_to_next_tick(stamp.changed, now))
  })

  if waits.max() is some(longest) and longest > 0s { _ = tasks.sleep(longest) }
}

// Reads all of an input again, and fails unless it's just as it was.
pub fn confirm(before: Reading) {
  claim if succeeds {
    any read(name, earlier) returned again {
      name == before.checksum.path and earlier is none and again == before
    }
  }

  path = before.checksum.path
  now = read(path, earlier: none) catch io.Error { reason: :missing, .. } { fail Changed { path } }
  if now != before { fail Changed { path } }
}

// Returns where an input really is, relative to the project, or none if that's outside it.
pub fn place_in_project(path: Str) -> Text? {
  project = io.real_path(".")
  real = io.real_path(system.any_path(path))
  copy real.strip_prefix("{project.trim_suffix("/")}/")
}
