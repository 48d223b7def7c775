// The inputs that a step's commands find for themselves, and list in $DEPS.
import io
import ./inputs { ReadBefore, Reading }
import ./make_rules
import ./output_index { OutputIndex }
import ./reader { Reader }
import ./receipt { Checksum, FoundInput, State }
import ./routes { Route }
import ./staging
import ./stamps { Start }
import ./wholefile { Step }
import ./workspace { Workspace }

// Why a step's list can't be accepted.
pub type Refusal =
  | not_written
  | not_a_rule(line_number: Int)
  | not_a_file(path: Text)
  | undeclared(path: Text, maker: Text)

pub fn Refusal.message(self) -> Text {
  match self {
    :not_written => "it didn't write the file $DEPS"
    :not_a_rule(line_number) => "line {line_number} of $DEPS isn't a rule"
    :not_a_file(path) => "$DEPS names {path}, which isn't a file"
    :undeclared(path, maker) => "input {path} is made by step {maker}, and has to be declared"
  }
}

// A path is invalid if it's too long, has a NUL byte or leads to a circle of links.
fn means_no_file(error: io.Error) -> Bool {
  error.reason is :missing | :not_folder | :is_folder | :not_file | :invalid
}

// The found inputs that a receipt records, as they are now.
pub data Survey { inputs: List<FoundInput> = [], readings: List<Reading> = [] }

pub fn survey(
  edit reader: Reader,
  edit index: OutputIndex,
  root: Str,
  step: Step,
  recorded: [Checksum],
) -> Survey {
  // None is left out, and none is given a checksum that wasn't just read from its path.
  claim if succeeds { result.inputs.map(input => input.recorded) == recorded }
  claim if succeeds {
    every input in result.inputs {
      if input.now is :file(sha256) {
        any inputs.read(path, _) returned reading {
          path == input.recorded.path and reading.checksum.sha256 == sha256
        }
      }
    }
  }

  declared_paths = Set.of(step.inputs)
  var surveyed = Survey {}
  for input in recorded {
    now: State = {
      if index.undeclared_maker(routes.of(input.path), root, declared_paths) is some(maker) {
        State.undeclared_output(maker)
      } else {
        reading = reader.read(input.path)
        surveyed.readings.push(reading)
        State.file(reading.checksum.sha256)
      }
    } catch e {
      if means_no_file(e) { :missing } else if e.reason is :denied { :unreadable } else { fail e }
    }

    surveyed.inputs.push(FoundInput { recorded: input, now })
  }

  surveyed
}

fn read_list(project: io.Folder, step: Step) -> List<Text> {
  claim before io.Folder.read(_, path, _) { path == staging.list_path(step) }
  claim before make_rules.parse(contents) { io.Folder.read returned contents }
  claim if succeeds { make_rules.parse returned result }

  path = staging.list_path(step)
  if project.stat(path)?.kind != :file { fail Refusal.not_written }
  contents = project.read(path)
  make_rules.parse(contents) catch e { fail Refusal.not_a_rule(e.line_number) }
}

// Whether a path stays below the folder that it starts from.
fn stays_below(path: Str) -> Bool {
  var depth = 0
  for name in path.split('/') {
    depth += if name == ".." { -1 } else { 1 }
    if depth < 0 { return false }
  }

  true
}

// Returns the path by which later builds can find a listed file, or none if it's in the staging
// folder. That will be gone, so a path that passes through it is spelled as it stands afterward.
fn lasting_path(listed: Str, route: Route, root: Str, step: Step) -> Text? {
  stage = staging.folder_of(step)
  if not enters(route, stage, root) { return listed }
  below = routes.in_project(route.end, root)?.strip_prefix("{stage}/")
  if below is some(path) and stays_below(path) { return none }
  for spelling in route.spellings {
    if not enters(routes.of(spelling), stage, root) { return spelling.trim_prefix("./") }
  }

  fail Refusal.not_a_file(listed)
}

fn enters(route: Route, folder: Str, root: Str) -> Bool {
  route.folders.any(entered => routes.in_project(entered, root) == folder)
}

// Returns the found input that a listed path stands for, or none if it's to be ignored.
fn admit(
  edit index: OutputIndex,
  root: Str,
  step: Step,
  declared_paths: Set<Text>,
  listed: Str,
) -> Text? {
  // Every path is checked for an undeclared output, even one that's then ignored.
  claim if succeeds {
    any routes.of(path) returned followed {
      path == listed
        and any OutputIndex.undeclared_maker(_, checked, _, allowed) returned maker {
          checked == followed and allowed == declared_paths and maker is none
        }
    }
  }

  // Only a path that enters the staging folder is ignored or respelled.
  claim if succeeds { result == listed or enters returned true }

  route = routes.of(listed)
  if index.undeclared_maker(route, root, declared_paths) is some(maker) {
    fail Refusal.undeclared(listed, maker)
  }

  lasting_path(listed, route, root, step)
}

// Whether it passed every check for a newly found input.
spec fn was_judged_older(reading: Reading, start: Start, read_before: ReadBefore) -> Bool {
  inputs.expect_stamped_before(reading, start) returned _
    and inputs.expect_no_recent_writer(reading, start) returned _
    and inputs.wait_and_fail_if_half_written(reading, start, read_before) returned _
}

// Returns a found input as it's been since `start`, or fails. If it's `recorded`, it's one of
// the inputs that were `read_before` then.
fn read_unchanged(
  edit reader: Reader,
  path: Str,
  recorded: read Reading?,
  start: Start,
  read_before: ReadBefore,
) -> Reading {
  claim if succeeds {
    inputs.confirm(result) returned _ and match recorded {
      some(reading) => result == reading
      none => result.checksum.path == path and was_judged_older(result, start, read_before)
    }
  }

  if recorded is some(reading) {
    inputs.confirm(reading)
    return reading
  }

  reading = reader.read(path)
  inputs.expect_stamped_before(reading, start)
  inputs.expect_no_recent_writer(reading, start)
  inputs.wait_and_fail_if_half_written(reading, start, read_before)
  inputs.confirm(reading)  // Its stamps were taken before its bytes were read.
  reading
}

fn by_path(readings: [Reading]) -> Map<Text, Reading> {
  claim every path, reading in result { reading.checksum.path == path and readings.has(reading) }

  Map.of(readings, reading => (reading.checksum.path, reading))
}

// Whether it was read again unchanged, and was either read before the commands or is older than
// them.
spec fn is_vouched_for(reading: Reading, start: Start, read_before: ReadBefore) -> Bool {
  read_before.declared.has(reading)
    or (inputs.confirm(reading) returned _
      and (read_before.recorded.has(reading) or was_judged_older(reading, start, read_before)))
}

// Whether the path that's recorded for a listed one may mean another file once the project has
// moved. The two only differ if the listed one entered the staging folder, and so the project's.
fn depends_on_root(listed: Str, reading: Reading, root: Str) -> Bool {
  path = reading.checksum.path
  (listed.starts_with("/") or path.starts_with("/"))
    and (path != listed or root == "/" or reading.folders.has(root))
}

pub data Confirmed {
  readings: List<Reading> = [],
  root: Text? = none,  // The project's absolute path, if one of them depends on that.
}

// Returns the found inputs of a step whose commands began at `start` and have just ended, and fails
// if one has changed since. The declared inputs have to have been confirmed already.
pub fn confirm(
  edit workspace: Workspace,
  step: Step,
  start: Start,
  read_before: ReadBefore,
) -> Confirmed {
  // No listed path is left out, unless it's to be ignored.
  claim if succeeds {
    last read_list returned list and every listed in list {
      any admit(_, _, _, _, given) returned admitted {
        given == listed
          and if admitted is some(path) {
            any reading in result.readings { reading.checksum.path == path }
          }
      }
    }
  }

  claim before admit(_, _, _, allowed, _) {
    every path in allowed { step.inputs.has(path) }
  }

  claim if succeeds {
    every reading in result.readings { is_vouched_for(reading, start, read_before) }
  }

  // No absolute path through the project's folder is recorded without the project's place.
  claim if succeeds {
    any io.real_path(_) returned root {
      every reading in result.readings {
        if reading.checksum.path.starts_with("/") and reading.folders.has(root) {
          result.root == root
        }
      }
    }
  }

  // The commands may have linked to an output, or moved the project.
  var index = OutputIndex(workspace.project, workspace.makers)
  root = routes.project_root()
  declared_paths = Set.of(step.inputs)
  (declared_at, recorded_at) = (by_path(read_before.declared), by_path(read_before.recorded))
  var found = Map<Text, Reading>(), needs_root = false
  paths = read_list(workspace.project, step)
  for at, listed in paths {
    invariant every path, reading in found { reading.checksum.path == path }
    invariant every _, reading in found { is_vouched_for(reading, start, read_before) }
    invariant needs_root
      or every path, reading in found { not (path.starts_with("/") and reading.folders.has(root)) }

    invariant every done in paths[..at] {
      any admit(_, _, _, _, given) returned admitted {
        given == done and if admitted is some(path) { found.has(path) }
      }
    }

    {
      if admit(edit index, root, step, declared_paths, listed) is some(path) {
        reading = declared_at.get(path) else read_unchanged(
          edit workspace.reader,
          path,
          recorded_at.get(path),
          start,
          read_before,
        )
        if depends_on_root(listed, reading, root) { needs_root = true }
        found[path] = reading
      }
    } catch io.Error(error) {
      if means_no_file(error) { fail Refusal.not_a_file(listed) }
      fail error
    }
  }

  Confirmed { readings: found.values(), root: if needs_root { root } else { none } }
}
