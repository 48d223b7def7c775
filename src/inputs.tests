import system { FakeDisk }
import tasks

with Fs, Disk, FileInfo, FileControl = FakeDisk.new()

// Keeps the file's inode, so that only its change time can show the edit.
fn overwrite(contents: Str) { io.open_to_write("a", durable: false).write_at(0, contents) }

test "an edit that shares the last one's change time is seen by the next step" {
  overwrite("one")
  first = read("a", none)
  overwrite("two")
  next = read("a", first)
  expect next.stamps == first.stamps
  expect next.checksum != first.checksum
}

test "a file that has been left alone isn't read twice" {
  overwrite("one")
  _ = tasks.sleep(3s)
  marked = Reading { ..read("a", none), checksum: Checksum { path: "a", sha256: "from before" } }
  expect read("a", marked) == marked
}

type Pause = Int where 0 <= it <= 30
type Event = write(u8) | wait(Pause) | next_step

test "a reading that reuses an earlier one has the file's true checksum" (events: List<Event>) {
  overwrite("one")
  var latest: Reading? = none
  for event in events {
    match event {
      :write(number) => overwrite("{number}")
      :wait(ms) => _ = tasks.sleep(Duration.from_ms(ms))
      :next_step => {
        latest = read("a", latest)
        expect latest?.checksum.sha256 == checksums.of_open_file(io.open("a"))
      }
    }
  }
}

type Progress = grow(u8) | fill(u8) | wait(Pause) | next_step

// A file that's edited through `Fs.files` keeps its change time, as one does during a single write.
test "a reading from the middle of a write isn't reused" (events: List<Progress>) {
  var writer: io.File? = io.open_to_write("a", durable: false)
  overwrite("one")
  _ = tasks.sleep(3s)
  var latest: Reading? = none
  for event in events {
    match event {
      :grow(byte) => Fs.files["a"].push(byte)
      :fill(byte) => Fs.files["a"][0] = byte
      :wait(ms) => _ = tasks.sleep(Duration.from_ms(ms))
      :next_step => latest = read("a", latest)
    }
  }

  _ = writer.take()
  expect read("a", latest).checksum.sha256 == checksums.of_open_file(io.open("a"))
}
