import file_details
import system { FakeDisk }

fn wait_at(changed_ms: Int, now_ms: Int) -> Duration {
  time_to_next_tick(FileTime.of(Moment.from_ms(changed_ms)), Moment.from_ms(now_ms))
}

test "only a file that has just changed is waited for" {
  expect wait_at(5_001, 5_001) == 20ms
  expect wait_at(5_001, 5_016) == 5ms
  expect wait_at(5_001, 5_021) == 0s
}

test "a time in whole seconds may be from a coarse clock" {
  expect wait_at(5_000, 6_000) == 1020ms
  expect wait_at(5_000, 8_000) == 0s
}

test "a file from the future costs one tick" { expect wait_at(9_999_999_001, 0) == 20ms }

fn stamp(device: Int, ms: Int) -> Stamp {
  Stamp { device, inode: 1, changed: FileTime.of(Moment.from_ms(ms)), size: 0 }
}

fn start_at(ms: Int) -> Start { Start { device: 1, time: FileTime.of(Moment.from_ms(ms)) } }

test "a change counts from the tick that a step starts in, allowing for another disk's rounding" {
  (device, ms, expected) = each(
    (1, 7_004, false),
    (1, 7_005, true),
    (1, 7_000, false),
    (2, 7_004, false),
    (2, 7_005, true),
    (2, 6_000, true),
    (2, 5_000, false),
    (2, 6_990, false),
    (1, 30_000, true),
    (1, 9_999_999_001, false),
  )
  expect is_since(stamp(device, ms), start_at(7_005), Moment.from_ms(8_000)) == expected
}

expect is_since(stamp(2, 7_010), start_at(7_015), Moment.from_ms(8_000))

test "a write is taken to last 100 ms for each whole 10 MB, as far as Linux's largest" {
  (size, began_ms, end_ms): (Int, Int, Int?) = each(
    (0, 60_004, none),
    (9_999_999, 60_004, none),
    (9_999_999, 60_000, none),
    (10_000_000, 60_004, 60_104),
    (19_999_999, 59_906, 60_006),
    (19_999_999, 59_905, none),
    (10_000_000, 58_000, 60_100),
    (1 << 30, 50_001, 60_701),
    (1 << 30, 49_001, none),
    (1 << 62, 40_001, 61_401),
    (1 << 62, 38_001, none),
    (1 << 30, 9_999_999_001, none),
  )
  end = write_outlasting(Stamp { ..stamp(1, began_ms), size }, start_at(60_005))
  expect end?.ms() == end_ms
}

test "a stamp tells apart two files that differ in device, inode, change time or size"
    with Fs, Disk, FileInfo, FileControl = FakeDisk.new() {
  Fs.files["a"] = []
  metadata = file_details.metadata("a", follow: false) else panic("it was made")
  other = each(
    unix.Metadata { ..metadata, device: metadata.device + 1 },
    unix.Metadata { ..metadata, inode: metadata.inode + 1 },
    unix.Metadata { ..metadata, changed: FileTime.from_seconds(metadata.changed.seconds, 1) },
    unix.Metadata { ..metadata, size: metadata.size + 1 },
  )
  expect of(other) != of(metadata)
}
