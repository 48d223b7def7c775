// Tells whether a file, a link or a folder has changed, without reading it.
import system { FileTime }
import tasks
import unix

// Any write, rename or replacement gives a file a new stamp. Its time is the inode's change time,
// which `touch` and `cp -p` can't put back. Linux sets it as a write begins, and not as one ends.
pub data Stamp { device: Int, inode: Int, changed: FileTime, size: Int }

pub fn of(metadata: unix.Metadata) -> Stamp {
  Stamp {
    device: metadata.device,
    inode: metadata.inode,
    changed: metadata.changed,
    size: metadata.size,
  }
}

// Two files never share a stamp, and nor does one file at two change times or sizes.
claim every a: unix.Metadata, b: unix.Metadata {
  (of(a) == of(b))
    == (a.device == b.device and a.inode == b.inode and a.changed == b.changed and a.size == b.size)
}

// When a step's commands began, by the clock of the disk that has its staging folder. That time is
// after every earlier change on that disk, and not after any later one.
pub data Start { device: Int, time: FileTime }

// How long it is until a write is sure to get a later time than `changed`. Linux's clock for files
// ticks at least every 10 ms, but some file systems keep only whole or even seconds.
fn time_to_next_tick(changed: FileTime, now: Moment) -> Duration {
  tick = if changed.subsecond_nanos == 0 { 2s + 20ms } else { 20ms }
  age = now - changed.moment()
  if age < 0s { tick } else if age < tick { tick - age } else { 0s }
}

// Whether no edit from now on could leave one of these stamps as it is.
pub fn have_settled(taken: [Stamp]) -> Bool {
  now = Clock.now()
  taken.all(stamp => time_to_next_tick(stamp.changed, now) == 0s)
}

// Waits until no edit could leave one of these stamps as it is.
pub fn settle(taken: [Stamp]) {
  now = Clock.now()
  waits = taken.map(stamp => time_to_next_tick(stamp.changed, now))
  if waits.max() is some(longest) and longest > 0s { _ = tasks.sleep(longest) }
}

// A time that's further ahead than this is from before the clock was set back, and not from a step.
const max_clock_lead = 1m

// How far a disk may have rounded this time down. exFAT keeps hundredths of a second.
fn max_rounding(changed: FileTime) -> Duration {
  if changed.subsecond_nanos == 0 {
    2s
  } else if changed.subsecond_nanos % 10_000_000 == 0 {
    10ms
  } else {
    0s
  }
}

// Whether a stamp may be from a change that was made after `start`.
pub fn is_since(stamp: Stamp, start: Start, now: Moment) -> Bool {
  // No change between the start and now is missed, and on the same disk no earlier one is counted.
  claim if stamp.changed >= start.time and stamp.changed.moment() <= now { result }
  claim if stamp.changed < start.time and stamp.device == start.device { not result }

  if stamp.changed.moment() - now > max_clock_lead { return false }
  stamp.changed >= start.time
    or (stamp.device != start.device
      and start.time.moment() - stamp.changed.moment() < max_rounding(stamp.changed))
}

// Nothing records when a write ended. So it's taken to last at most 100 ms for each whole 10 MB of
// its file, and no time if there's less than that, as in a header.
const write_unit = 10_000_000
const max_unit_time = 100ms
const max_write = 1 << 31  // Linux writes no more than this in one call.

// If the write that made this stamp may have been under way at `start`, returns when it's over.
pub fn write_outlasting(stamp: Stamp, start: Start) -> Moment? {
  claim if stamp.size < 10_000_000 { result is none }
  claim if result is some(end) { start.time.moment() < end }

  units = min(stamp.size, max_write) / write_unit
  if units < 1 or stamp.changed >= start.time { return none }
  end = stamp.changed.moment() + max_rounding(stamp.changed) + max_unit_time * units
  if start.time.moment() < end { end } else { none }
}
