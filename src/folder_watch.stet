// Tells whether a folder on the way to an input was moved while a step ran, even if it's back now.
//
// A folder's stamp can't say, since it also changes whenever a file is made in it. So the folder's
// parent is watched with inotify, and stamps only decide where that can't be relied on.
import file_details
import io
import system
import tasks
import unix
import ./staging
import ./stamps { Stamp, Start }
import ./wholefile { Step }

const max_catch_up = 2s

// A name in a watched folder.
data Entry { watch_id: Int, name: List<u8> }

data Folder {
  entry: Entry?,  // This is none if its parent couldn't be watched.
  own: Stamp?,
  parent: Stamp?,
}

// One serves a whole build, since closing it can take 10 ms.
pub type FolderWatch {
  watcher: unix.Watcher?,
  folders: Map<Text, Folder> = Map(),
  watch_ids: Map<Text, Int> = Map(),   // Of their parents.
  is_moved: Map<Entry, Bool> = Map(),  // For those folders, and any beside them that has moved.
  has_lost_events: Bool = false,
}

pub fn FolderWatch.new() -> FolderWatch {
  FolderWatch { watcher: if take unix.Watch.open() is :ok(watcher) { watcher } else { none } }
}

fn parent_of(path: Str) -> Text { "{path.cut_last('/').0}/." }

fn name_of(path: Str) -> List<u8> {
  system.raw_name_bytes(path.cut_last('/').1 else panic("a route's folder has a parent"))
}

fn stamp_at(path: Str) -> Stamp? {
  stamps.of(try file_details.metadata(system.any_path(path), follow: false))
}

fn FolderWatch.add(self, path: Str) -> Int? {
  some(watcher) = @watcher else return none
  if unix.Watch.add(watcher, system.any_path(path)) is :ok(id) { id } else { none }
}

fn FolderWatch.remove(self, id: Int) {
  if @watcher is some(watcher) { _ = unix.Watch.remove(watcher, id) }
}

// Begins to watch these folders in place of the last step's. They have to be as a Route lists them,
// with parents first, so that a swap can't put a watch on the wrong folder unnoticed.
pub fn FolderWatch.start(edit self, paths: [Text]) {
  // New watches get new ids, so an event that's left from the last step matches no entry.
  for id in Set.of(@watch_ids.values()) { @remove(id) }
  @folders = Map()
  @watch_ids = Map()
  @is_moved = Map()
  @has_lost_events = false

  var deciding = List<Stamp>()
  for path in paths {
    if @folders.has(path) { continue }
    entry = @add(parent_of(path)).map(watch_id => Entry { watch_id, name: name_of(path) })
    folder = Folder { entry, own: stamp_at(path), parent: stamp_at(parent_of(path)) }
    match entry {
      some(watched) => {
        @watch_ids[parent_of(path)] = watched.watch_id
        @is_moved[watched] = false
      }
      none => deciding.extend([folder.own, folder.parent].filter_map(stamp => stamp))
    }

    @folders[path] = folder
  }

  stamps.settle(deciding)
}

// Waits for some events, and notes the moves among them. Returns none if the wait came to nothing.
fn FolderWatch.read_events(edit self) -> List<unix.Change>? {
  some(watcher) = @watcher else return none
  changes = match unix.Watch.read(watcher) {
    :ok(changes) => changes
    :canceled | :timed_out => return none
    :failed(_) | :malformed => {
      @has_lost_events = true
      return none
    }
  }

  for change in changes {
    entry = Entry { watch_id: change.id, name: change.name }
    match change.kind {
      :created | :removed | :moved_away | :moved_here => if change.is_folder
          or @is_moved.has(entry) {
        @is_moved[entry] = true
      }
      :events_lost => @has_lost_events = true
      :written | :closed_after_write | :metadata_changed | :watch_ended | :unreadable => {}
    }
  }

  changes
}

// Reads events until it's canceled, so that a busy command doesn't overflow Linux's queue of them.
pub fn FolderWatch.listen(edit self) {
  while not @is_moved.is_empty() and @read_events() is not none {}
  _ = tasks.sleep(forever)
}

// Reads every event so far, and returns whether it could. A read that times out doesn't show that
// none is left. But they come in order, so this causes one more, and reads as far as that one.
fn FolderWatch.catch_up(edit self, project: io.Folder, step: Step) -> Bool {
  id = @add(staging.folder_of(step)) else return false
  has_caught_up = tasks.limit_waits(max_catch_up, () => {
    staging.leave_mark(project, step) catch _ { return false }
    while @read_events() is some(changes) and not @has_lost_events {
      if changes.any(change => change.id == id) { return true }
    }

    false
  })

  @remove(id)
  has_caught_up
}

// Returns the folders that may have been moved since the watch began. The step's staging folder has
// to exist.
pub fn FolderWatch.moved(edit self, project: io.Folder, step: Step) -> Set<Text> {
  if not @is_moved.is_empty() and not @catch_up(project, step) { @has_lost_events = true }

  var moved = Set<Text>()
  for path, folder in @folders {
    was_seen = folder.entry is some(entry) and @is_moved[entry]
    was_watched = folder.entry is not none and not @has_lost_events
    if was_seen or (not was_watched and has_both_stamps_changed(path, folder)) { moved.add(path) }
  }

  moved
}

// A move changes both the folder's stamp and its parent's.
fn has_both_stamps_changed(path: Str, folder: Folder) -> Bool {
  stamp_at(path) != folder.own and stamp_at(parent_of(path)) != folder.parent
}

// Returns those of these folders that weren't put under watch, and may have been moved since the
// step's `start`. It has to follow `moved`, which reads the events.
pub fn FolderWatch.moved_unforeseen(self, paths: [Text], start: Start) -> Set<Text> {
  var moved = Set<Text>()
  for path in Set.of(paths) {
    if @folders.has(path) { continue }
    has_moved = if @watch_ids.get(parent_of(path)) is some(watch_id) and not @has_lost_events {
      @is_moved.get(Entry { watch_id, name: name_of(path) }) == true
    } else {
      has_changed_since(path, start) and has_changed_since(parent_of(path), start)
    }

    if has_moved { moved.add(path) }
  }

  moved
}

fn has_changed_since(path: Str, start: Start) -> Bool {
  stamps.is_since(stamp_at(path) else return true, start, Clock.now())
}
