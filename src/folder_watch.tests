import system { Disks, FakeDisk }
import unix { FakeWatch }

with Fs, Disk, FileInfo, FileControl, Disks = FakeDisk.new(), unix.Watch = FakeWatch.new()

const step = Step { name: "s", outputs: ["x"] }

fn watch_on_d() -> FolderWatch {
  io.make_folders("d")
  staging.prepare(io.Folder.open_to_edit("."), step)
  var watch = FolderWatch()
  watch.start(["./d"])
  watch
}

fn moved_folders(edit watch: FolderWatch) -> List<Text> {
  watch.moved(io.Folder.open_to_edit("."), step).keys()
}

fn move_and_put_back() {
  io.rename("d", "kept")
  io.rename("kept", "d")
}

// Changes the stamps that a move would.
fn add_files() {
  io.save("new", "")
  io.save("d/new", "")
}

test "a move is found though nothing was listening when it was made" {
  var watch = watch_on_d()
  add_files()
  expect moved_folders(edit watch) == []
  move_and_put_back()
  expect moved_folders(edit watch) == ["./d"]
}

test "if events can't be read, stamps decide, and only for that step" {
  var watch = watch_on_d()
  move_and_put_back()
  unix.Watch.read.answer_next(each(:failed(:other), :timed_out, :canceled, :malformed))
  expect moved_folders(edit watch) == ["./d"]

  watch.start(["./d"])
  add_files()
  expect moved_folders(edit watch) == []
}

test "without inotify, it waits until a move would show in the stamps" {
  unix.Watch.open.answer_next(:failed(:too_many))
  var watch = watch_on_d()
  changed = stamp_at("d")?.changed else panic("it was made")
  expect Clock.now() - changed.moment() >= 20ms
  expect moved_folders(edit watch) == []
  move_and_put_back()
  expect moved_folders(edit watch) == ["./d"]
}
