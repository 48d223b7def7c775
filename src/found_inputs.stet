// The inputs that a step's commands find for themselves, and list in $DEPS.
import io
import ./inputs { Reading }
import ./make_rules
import ./reader { Reader }
import ./receipt { Checksum, FoundInput, State }
import ./staging
import ./wholefile { Step }

// Why a step's list can't be accepted.
pub type Refusal = not_written | not_a_rule(line_number: Int) | not_a_file(path: Text)

pub fn Refusal.message(self) -> Text {
  match self {
    :not_written => "it didn't write the file $DEPS"
    :not_a_rule(line_number) => "line {line_number} of $DEPS isn't a rule"
    :not_a_file(path) => "$DEPS names {path}, which isn't a file"
  }
}

// A path is invalid if it's too long, has a NUL byte or leads to a circle of links.
fn means_no_file(error: io.Error) -> Bool {
  error.reason is :missing | :not_folder | :is_folder | :not_file | :invalid
}

// The found inputs that a receipt records, as they are now.
pub data Survey { inputs: List<FoundInput> = [], readings: List<Reading> = [] }

pub fn survey(edit reader: Reader, recorded: [Checksum]) -> Survey {
  var surveyed = Survey {}
  for input in recorded {
    now: State = {
      reading = reader.read(input.path)
      surveyed.readings.push(reading)
      State.file(reading.checksum.sha256)
    } catch e {
      if means_no_file(e) { :missing } else if e.reason is :denied { :unreadable } else { fail e }
    }

    surveyed.inputs.push(FoundInput { recorded: input, now })
  }

  surveyed
}

fn read_list(project: io.Folder, step: Step) -> List<Text> {
  path = staging.list_path(step)
  if project.stat(path)?.kind != :file { fail Refusal.not_written }
  contents = project.read(path)
  make_rules.parse(contents) catch e { fail Refusal.not_a_rule(e.line_number) }
}

// Reads the found inputs of a step whose commands have just ended.
pub fn collect(project: io.Folder, edit reader: Reader, step: Step) -> List<Reading> {
  read_list(project, step).map(path => {
    reader.read(path) catch e {
      if means_no_file(e) { fail Refusal.not_a_file(path) }
      fail e
    }
  })
}
