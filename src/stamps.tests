import file_details
import system { FakeDisk }

fn wait_at(changed_ms: Int, now_ms: Int) -> Duration {
  time_to_next_tick(FileTime.of(Moment.from_ms(changed_ms)), Moment.from_ms(now_ms))
}

test "only a file that has just changed is waited for" {
  expect wait_at(5_001, 5_001) == 20ms
  expect wait_at(5_001, 5_016) == 5ms
  expect wait_at(5_001, 5_021) == 0s
}

test "a time in whole seconds may be from a coarse clock" {
  expect wait_at(5_000, 6_000) == 1020ms
  expect wait_at(5_000, 8_000) == 0s
}

test "a file from the future costs one tick" { expect wait_at(9_999_999_001, 0) == 20ms }

test "a stamp tells apart two files that differ in device, inode or change time"
    with Fs, Disk, FileInfo, FileControl = FakeDisk.new() {
  Fs.files["a"] = []
  found = file_details.metadata("a", follow: false) else panic("it was made")
  other = each(
    unix.Metadata { ..found, device: found.device + 1 },
    unix.Metadata { ..found, inode: found.inode + 1 },
    unix.Metadata { ..found, changed: FileTime.from_seconds(found.changed.seconds, 1) },
  )
  expect of(other) != of(found)
}
