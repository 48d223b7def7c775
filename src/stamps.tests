import file_details
import system { FakeDisk }

fn wait_at(changed_ms: Int, now_ms: Int) -> Duration {
  time_to_next_tick(FileTime.of(Moment.from_ms(changed_ms)), Moment.from_ms(now_ms))
}

test "only a file that has just changed is waited for" {
  expect wait_at(5_001, 5_001) == 20ms
  expect wait_at(5_001, 5_016) == 5ms
  expect wait_at(5_001, 5_021) == 0s
}

test "a time in whole seconds may be from a coarse clock" {
  expect wait_at(5_000, 6_000) == 1020ms
  expect wait_at(5_000, 8_000) == 0s
}

test "a file from the future costs one tick" { expect wait_at(9_999_999_001, 0) == 20ms }

fn stamp(device: Int, ms: Int) -> Stamp {
  Stamp { device, inode: 1, changed: FileTime.of(Moment.from_ms(ms)) }
}

test "a change counts from the tick that a step starts in, allowing for another disk's rounding" {
  (device, ms, expected) = each(
    (1, 7_004, false),
    (1, 7_005, true),
    (1, 7_000, false),
    (2, 7_004, false),
    (2, 7_005, true),
    (2, 6_000, true),
    (2, 5_000, false),
    (2, 6_990, false),
    (1, 30_000, true),
    (1, 9_999_999_001, false),
  )
  expect is_since(stamp(device, ms), stamp(1, 7_005), Moment.from_ms(8_000)) == expected
}

expect is_since(stamp(2, 7_010), stamp(1, 7_015), Moment.from_ms(8_000))

test "a stamp tells apart two files that differ in device, inode or change time"
    with Fs, Disk, FileInfo, FileControl = FakeDisk.new() {
  Fs.files["a"] = []
  found = file_details.metadata("a", follow: false) else panic("it was made")
  other = each(
    unix.Metadata { ..found, device: found.device + 1 },
    unix.Metadata { ..found, inode: found.inode + 1 },
    unix.Metadata { ..found, changed: FileTime.from_seconds(found.changed.seconds, 1) },
  )
  expect of(other) != of(found)
}
