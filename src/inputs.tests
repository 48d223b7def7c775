import system { FakeDisk }

with Fs, Disk, FileInfo, FileControl = FakeDisk.new()

// Keeps the file's inode, so that only its change time can show the edit.
fn overwrite(contents: Str) { io.open_to_write("a", durable: false).write_at(0, contents) }

test "an edit that shares the last one's change time is seen by the next step" {
  overwrite("one")
  first = read("a", none)
  overwrite("two")
  next = read("a", first)
  expect next.stamps == first.stamps
  expect next.checksum != first.checksum
}
