// Tells whether an input's path leads to some step's output.
//
// Declared and found inputs follow the same links and spellings, but are meant to differ in two
// ways:
// - A declared input orders the steps by its spelling, so it has to spell an output as its step
//   does. A found one may have any spelling, as long as that output is declared too.
// - A declared hard link to an output counts as a source, since the user chose that name. A found
//   one counts as the output.
import file_details
import io
import ./routes { FileId, Route }

// An index only holds until the next command or installation, which may replace an output's file.
pub type OutputIndex {
  project: read io.Folder,
  makers: read Map<Text, Text>,
  // The outputs that have hard links. They're only looked for if a found input has one too.
  linked: Map<FileId, List<Text>>? = none,
}

pub fn OutputIndex.new(project: io.Folder, makers: Map<Text, Text>) -> OutputIndex {
  OutputIndex { project, makers }
}

// Whether every output that the route comes to, at a link or at its end, is one that's `allowed`.
spec fn only_reaches(route: Route, root: Str, makers: Map<Text, Text>, allowed: Set<Text>) -> Bool {
  every place in route.spellings + [route.end] {
    if routes.in_project(place, root) is some(output) and makers.has(output) { allowed.has(output) }
  }
}

fn OutputIndex.first_reached(self, route: Route, root: Str, allowed: Set<Text>) -> Text? {
  claim if result is none { only_reaches(route, root, @makers, allowed) }

  for place in route.spellings + [route.end] {
    output = routes.in_project(place, root) else continue
    if @makers.has(output) and not allowed.has(output) { return output }
  }

  none
}

// For a declared input that isn't spelled as an output: returns the output that it really is.
// `root` is the project's absolute path.
pub fn OutputIndex.aliased_output(self, route: Route, root: Str) -> Text? {
  @first_reached(route, root, allowed: Set())
}

// An output that can't be looked at, for whatever reason, doesn't count as a link to anything.
fn OutputIndex.find_linked(self) -> Map<FileId, List<Text>> {
  var linked = Map<FileId, List<Text>>()
  for output, _ in @makers {
    seen = file_details.metadata_in(@project, output) catch _ { none }
    if seen is some(metadata) and routes.hard_linked(metadata) is some(file) {
      linked.get_or_insert(file, []).push(output)
    }
  }

  linked
}

fn OutputIndex.linked_to(edit self, file: FileId) -> List<Text> {
  if @linked is none { @linked = @find_linked() }
  copy (@linked?.get(file) else return [])
}

// For a found input: if it's an output that isn't `declared`, returns the name of that one's step.
pub fn OutputIndex.undeclared_maker(
  edit self,
  route: Route,
  root: Str,
  declared: Set<Text>,
) -> Text? {
  // Its callers would blame a failure on the route's own file, so trouble with an output causes
  // none.
  claim succeeds
  claim if result is none { only_reaches(route, root, @makers, declared) }

  if @first_reached(route, root, allowed: declared) is some(output) { return @makers[output] }

  // These are all one file, so it's enough to declare any of them.
  outputs = @linked_to(try route.hard_linked)
  if outputs.any(output => declared.has(output)) { return none }
  @makers[try outputs.first()]
}
