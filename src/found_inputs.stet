// The inputs that a step's commands find for themselves, and list in $DEPS.
import io
import ./make_rules
import ./staging
import ./wholefile { Step }

// Why a step's list can't be accepted.
pub type Refusal = not_written | not_a_rule(line_number: Int)

pub fn Refusal.message(self) -> Text {
  match self {
    :not_written => "it didn't write the file $DEPS"
    :not_a_rule(line_number) => "line {line_number} of $DEPS isn't a rule"
  }
}

pub fn read_list(project: io.Folder, step: Step) -> List<Text> {
  path = staging.list_path(step)
  if project.stat(path)?.kind != :file { fail Refusal.not_written }
  contents = project.read(path)
  make_rules.parse(contents) catch e { fail Refusal.not_a_rule(e.line_number) }
}
