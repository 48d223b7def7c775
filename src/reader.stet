// Reads inputs for a whole build, declared and found alike, and tells which step makes a found one.
import file_details
import io
import ./inputs { Reading }
import ./routes { FileId, Route }

pub type Reader {
  project: read io.Folder,
  makers: read Map<Text, Text>,
  latest: Map<Text, Reading> = Map(),  // Each input's last reading, since many steps may share one.
  // The outputs that have hard links. They're only looked for if a found input has one too.
  linked_outputs: Map<FileId, List<Text>>? = none,
}

pub fn Reader.new(project: io.Folder, makers: Map<Text, Text>) -> Reader {
  Reader { project, makers }
}

pub fn Reader.read(edit self, path: Str) -> Reading {
  claim if succeeds {
    inputs.read(path, _) returned result and result.checksum.path == path
  }

  reading = inputs.read(path, @latest.get(path))
  @latest[path] = reading
  reading
}

// This has to be called whenever a command or an installation may have changed an output's inode.
pub fn Reader.forget_outputs(edit self) { @linked_outputs = none }

// An output that can't be looked at, for whatever reason, doesn't count as a link to anything.
fn Reader.find_linked_outputs(self) -> Map<FileId, List<Text>> {
  var linked = Map<FileId, List<Text>>()
  for output, _ in @makers {
    seen = file_details.metadata_in(@project, output) catch _ { none }
    if seen is some(metadata) and routes.hard_linked(metadata) is some(file) {
      linked.get_or_insert(file, []).push(output)
    }
  }

  linked
}

fn Reader.outputs_linked_to(edit self, file: FileId) -> List<Text> {
  if @linked_outputs is none { @linked_outputs = @find_linked_outputs() }
  copy (@linked_outputs?.get(file) else return [])
}

// If the route comes to an output that isn't `declared`, returns the name of that output's step.
// `root` is the project's absolute path.
pub fn Reader.undeclared_maker(edit self, route: Route, root: Str, declared: Set<Text>) -> Text? {
  // Its callers would blame a failure on the route's own file, so trouble with an output causes
  // none.
  claim succeeds

  claim if result is none {
    every place in route.spellings + [route.end] {
      if routes.in_project(place, root) is some(output) and @makers.has(output) {
        declared.has(output)
      }
    }
  }

  for place in route.spellings + [route.end] {
    output = routes.in_project(place, root) else continue
    if @makers.get(output) is some(maker) and not declared.has(output) { return maker }
  }

  // These are all one file, so it's enough to declare any of them.
  outputs = @outputs_linked_to(try route.hard_linked)
  if outputs.any(output => declared.has(output)) { return none }
  @makers[try outputs.first()]
}
