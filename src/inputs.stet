// Reads a step's inputs, and tells whether they changed while it ran.
import file_details
import io
import system
import tasks
import ./checksums
import ./receipt { Checksum }
import ./routes
import ./stamps { Stamp, Start }

// The checksum alone would miss an edit that was undone after the command had read it. So a reading
// also has the stamps of the file and of the links that lead to it, and the folders to watch.
pub data Reading {
  checksum: Checksum,
  stamps: List<Stamp>,
  folders: List<Text>,
  is_reusable: Bool,  // Whether any edit after this reading is sure to change its stamps.
}

// The inputs that were read before a step's commands. The recorded ones are those that its last run
// found, and only count if this run finds them too.
pub data ReadBefore { declared: List<Reading>, recorded: List<Reading> }

pub data Changed { path: Text }
pub data MayBeMapped { path: Text }
pub data MayBeHalfWritten { path: Text }

// Linux saves a written page within about 35 s, unless it's been told to wait longer.
const max_unsaved = 1m

// Whether the change behind this stamp may still be going on at `time`, if the file is kept open.
fn is_recent(stamp: Stamp, time: Moment) -> Bool { time - stamp.changed.moment() < max_unsaved }

// This is none if Linux won't say, as for another user's file. It never says of a link.
fn is_open_for_writing(path: Path) -> Bool? {
  io.is_open_for_writing(path) else io.is_open_for_writing(system.any_path(io.real_path(path)))
}

// A write through a memory map only changes a file's stamp if its page was saved since the last
// one. So this saves the pages of a file that may be mapped, once a new stamp would differ.
pub fn expose_mapped_writes(file: io.File, taken: [Stamp]) {
  claim never uses files except [files.read, io.File.sync]

  stamps.settle(taken)
  file.sync()
}

// An input may be anywhere, as a compiler or a system header is, and may be behind a link. If its
// stamps are those of a reusable `cached` reading, its bytes aren't read again.
pub fn read(path: Str, cached: read Reading?) -> Reading {
  claim if succeeds { result.checksum.path == path }

  // It has all of the path's route, and then the stamp of the file that was opened.
  claim if succeeds {
    any routes.of(followed) returned route {
      followed == path
        and result.folders == route.folders
        and last stamps.of returned opened
        and result.stamps == route.links + [opened]
    }
  }

  // The checksum is newly computed, unless every stamp is as it was in a reusable reading.
  claim if succeeds {
    checksums.of_open_file returned result.checksum.sha256
      or (cached is some(reading)
        and reading.is_reusable
        and reading.stamps == result.stamps
        and reading.checksum.sha256 == result.checksum.sha256)
  }

  // It's reusable just if, before its bytes were read, its stamps had settled and no recent writer
  // was seen to have it open.
  claim if succeeds {
    any stamps.have_settled(settled) returned is_settled {
      settled == result.stamps
        and result.is_reusable == (is_settled and not is_recent returned true)
    }
  }

  claim before checksums.of_open_file(_) {
    is_open_for_writing called and if is_open_for_writing returned some(true) { is_recent called }
  }

  claim before is_recent(_, _) { is_open_for_writing returned some(true) }
  claim before stamps.have_settled(_) { checksums.of_open_file never called }

  {
    // The stamps come first, so that a later reading shows a write that's made during this one.
    route = routes.of(path)
    file = file_details.open_regular_file(system.any_path(path))
    own = stamps.of(file_details.metadata_of(file))
    taken = route.links + [own]
    var is_reusable = stamps.have_settled(taken)
    sha256 = if cached is some(reading) and reading.is_reusable and reading.stamps == taken {
      reading.checksum.sha256
    } else {
      if is_open_for_writing(system.any_path(path)) == true {
        if is_recent(own, Clock.now()) { is_reusable = false }  // A write may be under way.
        expose_mapped_writes(file, taken)
      }

      checksums.of_open_file(file)
    }

    Reading {
      checksum: Checksum { path, sha256 },
      stamps: taken,
      folders: route.folders,
      is_reusable,
    }
  } catch e {
    fail io.Error { ..e, path }  // Spelled as in the Wholefile.
  }
}

// Waits until no edit could leave one of these readings as it is.
pub fn settle(readings: [Reading]) {
  claim any stamps.settle(settled) returned _ {
    every reading in readings {
      every stamp in reading.stamps { settled.has(stamp) }
    }
  }

  stamps.settle(readings.flat_map(reading => reading.stamps))
}

// Reads all of an input again, and fails unless it's just as it was.
pub fn confirm(before: Reading) {
  claim if succeeds {
    any read(name, cached) returned again {
      name == before.checksum.path
        and cached is none
        and again.checksum == before.checksum
        and again.stamps == before.stamps
        and again.folders == before.folders
    }
  }

  path = before.checksum.path
  now = read(path, cached: none) catch io.Error { reason: :missing, .. } { fail Changed { path } }
  if (now.checksum, now.stamps, now.folders) != (before.checksum, before.stamps, before.folders) {
    fail Changed { path }
  }
}

fn Reading.file_stamp(self) -> Stamp { @stamps.last() else panic("a reading has its file's stamp") }

// A newly found input wasn't read before its step's commands, so its checks can only look back.

// Fails if the input, or a link to it, has a change time that may be from after `start`.
pub fn expect_stamped_before(reading: Reading, start: Start) {
  claim if succeeds {
    last Clock.now returned now
      and every stamp in reading.stamps { not stamps.is_since(stamp, start, now) }
  }

  now = Clock.now()
  if reading.stamps.any(stamp => stamps.is_since(stamp, start, now)) {
    fail Changed { path: reading.checksum.path }
  }
}

// Its pages weren't saved first, so a recent writer may have gone on through a memory map unseen.
pub fn expect_no_recent_writer(reading: Reading, start: Start) {
  path = reading.checksum.path
  if is_recent(reading.file_stamp(), start.time.moment())
      and is_open_for_writing(system.any_path(path)) == true {
    fail MayBeMapped { path }
  }
}

fn has_file(readings: [Reading], stamp: Stamp, sha256: Str) -> Bool {
  readings.any(other => other.stamps.last() == stamp and other.checksum.sha256 == sha256)
}

// If the write that last changed it may have been under way at `start`, this sleeps until that has
// to be over, which can take 21 s, and then fails. Without the sleep, the same write would void the
// next build too. A file that was `read_before` by another name, with these bytes, is spared.
pub fn wait_and_fail_if_half_written(reading: Reading, start: Start, read_before: ReadBefore) {
  claim if succeeds {
    reading.stamps.last() is some(own)
      and (stamps.write_outlasting(own, start) is none
        or any other in read_before.declared + read_before.recorded {
          other.stamps.last() == own and other.checksum.sha256 == reading.checksum.sha256
        })
  }

  own = reading.file_stamp()
  end = stamps.write_outlasting(own, start) else return
  sha256 = reading.checksum.sha256
  if has_file(read_before.declared, own, sha256) or has_file(read_before.recorded, own, sha256) {
    return
  }

  now = Clock.now()
  if end > now { _ = tasks.sleep(end - now) }
  fail MayBeHalfWritten { path: reading.checksum.path }
}
