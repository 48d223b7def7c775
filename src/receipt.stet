// What a finished step leaves behind, and the rule that decides whether it has to run again.
import json { Json }

pub data Checksum { path: Text, sha256: Text }

// All that counts of an output's file, as it's read from the disk.
pub data Details {
  sha256: Text,
  mode: Int,
  user: Int,
  group: Int,
  attributes: Text?,  // A checksum of its extended attributes, or none if one can't be read.
}

// Of the mode's three octal digits, the owner's is odd if the owner may execute the file.
pub spec fn owner_may_execute(mode: Int) -> Bool { mode.floor_div(64).floor_mod(2) == 1 }

const owner_execute_bit = 0o100

pub fn Details.is_executable(self) -> Bool {
  claim result == owner_may_execute(@mode)

  (@mode & owner_execute_bit) != 0
}

// A declared output, and the details of the file in its place, or none if that's missing.
pub data Output { path: Text, details: Details? }

// An output's details as a receipt records them. It differs from Details only so that older
// receipts still load. The first ones had just the path and the checksum. The executable bit came
// next, which is why it stands apart from the mode. Then came the mode, and then the other three.
pub data Made {
  path: Text,
  sha256: Text,
  is_executable: Bool?,
  // These are only for telling whether a later run makes something else.
  mode: Int? = none,
  user: Int? = none,
  group: Int? = none,
  attributes: Text? = none,
}

// Whether `made` has every one of these details.
pub spec fn records(made: Made, details: Details) -> Bool {
  made.sha256 == details.sha256
    and made.is_executable == some(owner_may_execute(details.mode))
    and made.mode == some(details.mode)
    and made.user == some(details.user)
    and made.group == some(details.group)
    and made.attributes == details.attributes
}

pub fn Made.of(path: Str, details: Details) -> Made {
  claim result.path == path and records(result, details)

  Details { sha256, mode, user, group, attributes } = details
  Made { path, sha256, is_executable: details.is_executable(), mode, user, group, attributes }
}

pub fn Made.checksum(self) -> Checksum { Checksum { path: @path, sha256: @sha256 } }

pub data Receipt {
  commands: List<Text>,
  inputs: List<Checksum>,
  outputs: List<Made>,
  found: List<Checksum>? = none,  // The inputs that it listed, or none if it had no deps line.
  root: Text? = none,  // The project's absolute path, if it listed a path that depends on that.
}

pub Receipt is Json { is_saved = true }

// What was in the place where a step's receipt belongs.
pub type Saved = absent | damaged | intact(Receipt)

pub fn Saved.found_inputs(self) -> [Checksum] {
  if self is :intact(receipt) and receipt.found is some(recorded) { recorded } else { [] }
}

// What's at a found input's path now.
pub type State = file(sha256: Text) | missing | unreadable | undeclared_output(maker: Text)

pub data FoundInput { recorded: Checksum, now: State }

pub type Cause =
  | no_receipt
  | damaged_receipt
  | project_moved
  | commands_changed
  | deps_line_changed
  | input_list_changed
  | output_list_changed
  | input_changed(Text)
  | input_missing(Text)
  | input_unreadable(Text)
  | input_now_made(path: Text, maker: Text)
  | output_missing(Text)
  | output_changed(Text)

pub fn Cause.message(self) -> Text {
  match self {
    :no_receipt => "it has no receipt"
    :damaged_receipt => "its receipt is damaged"
    :project_moved => "the project was moved or copied"
    :commands_changed => "its commands changed"
    :deps_line_changed => "its deps line changed"
    :input_list_changed => "its list of inputs changed"
    :output_list_changed => "its list of outputs changed"
    :input_changed(path) => "input {path} changed"
    :input_missing(path) => "input {path} is missing"
    :input_unreadable(path) => "input {path} can't be read"
    :input_now_made(path, maker) => "input {path} is now made by step {maker}"
    :output_missing(path) => "output {path} is missing"
    :output_changed(path) => "output {path} doesn't match its receipt"
  }
}

spec fn bit_has_flipped(made: Made, output: Output) -> Bool {
  output.details is some(file) and made.is_executable == some(not owner_may_execute(file.mode))
}

spec fn all_match(recorded: [Made], outputs: [Output]) -> Bool {
  recorded.size == outputs.size and every at in 0..outputs.size {
    outputs[at].path == recorded[at].path
      and outputs[at].details?.sha256 == recorded[at].sha256
      and not bit_has_flipped(recorded[at], outputs[at])
  }
}

spec fn all_unchanged(found: [FoundInput]) -> Bool {
  every input in found {
    input.now is :file(sha256) and sha256 == input.recorded.sha256
  }
}

spec fn is_from_elsewhere(receipt: Receipt, root: Str) -> Bool {
  receipt.root is some(recorded) and recorded != root
}

// Whether a cause's message is true of this receipt and these files.
spec fn is_true(
  cause: Cause,
  receipt: Receipt,
  root: Str,
  commands: [Text],
  has_deps: Bool,
  inputs: [Checksum],
  found: [FoundInput],
  outputs: [Output],
) -> Bool {
  match cause {
    :no_receipt | :damaged_receipt => false
    :project_moved => is_from_elsewhere(receipt, root)
    :commands_changed => receipt.commands != commands
    :deps_line_changed => has_deps == (receipt.found is none)
    :input_list_changed => receipt.inputs.size != inputs.size
      or any at in 0..inputs.size { receipt.inputs[at].path != inputs[at].path }
    :output_list_changed => receipt.outputs.size != outputs.size
      or any at in 0..outputs.size { receipt.outputs[at].path != outputs[at].path }
    :input_changed(path) => (any at in 0..min(inputs.size, receipt.inputs.size) {
      inputs[at].path == path
        and receipt.inputs[at].path == path
        and inputs[at].sha256 != receipt.inputs[at].sha256
    })
      or any input in found {
        input.recorded.path == path
          and input.now is :file(sha256)
          and sha256 != input.recorded.sha256
      }
    :input_missing(path) => any input in found {
      input.recorded.path == path and input.now is :missing
    }
    :input_unreadable(path) => any input in found {
      input.recorded.path == path and input.now is :unreadable
    }
    :input_now_made(path, maker) => any input in found {
      input.recorded.path == path and input.now is :undeclared_output(name) and name == maker
    }
    :output_missing(path) => any output in outputs {
      output.path == path and output.details is none
    }
    :output_changed(path) => any at in 0..min(outputs.size, receipt.outputs.size) {
      outputs[at].path == path
        and receipt.outputs[at].path == path
        and (outputs[at].details?.sha256 != receipt.outputs[at].sha256
          or bit_has_flipped(receipt.outputs[at], outputs[at]))
    }
  }
}

fn input_causes(recorded: [Checksum], inputs: [Checksum]) -> List<Cause> {
  claim result.is_empty() == (recorded == inputs)

  if recorded.size != inputs.size { return [:input_list_changed] }
  var reasons = List<Cause>()
  for at, input in inputs {
    invariant reasons.is_empty() == every done in 0..at { recorded[done] == inputs[done] }

    if input.path != recorded[at].path { return [:input_list_changed] }
    if input.sha256 != recorded[at].sha256 { reasons.push(:input_changed(input.path)) }
  }

  reasons
}

// Leaves out those that have been `said` of the declared inputs.
fn found_causes(inputs: [FoundInput], said: Set<Cause>) -> List<Cause> {
  claim if said.is_empty() { result.is_empty() == all_unchanged(inputs) }

  var reasons = List<Cause>()
  for input in inputs {
    path = input.recorded.path
    cause: Cause = match input.now {
      :file(sha256) if sha256 == input.recorded.sha256 => continue
      :file(_) => :input_changed(path)
      :missing => :input_missing(path)
      :unreadable => :input_unreadable(path)
      :undeclared_output(maker) => :input_now_made(path, maker)
    }

    if not said.has(cause) { reasons.push(cause) }
  }

  reasons
}

fn Made.matches(self, file: Details) -> Bool {
  @sha256 == file.sha256 and (@is_executable is none or @is_executable == file.is_executable())
}

fn output_causes(recorded: [Made], outputs: [Output]) -> List<Cause> {
  claim result.is_empty() == all_match(recorded, outputs)

  if recorded.size != outputs.size { return [:output_list_changed] }
  var reasons = List<Cause>()
  for at, output in outputs {
    if output.path != recorded[at].path { return [:output_list_changed] }
    match output.details {
      none => reasons.push(:output_missing(output.path))
      some(file) => if not recorded[at].matches(file) { reasons.push(:output_changed(output.path)) }
    }
  }

  reasons
}

// Returns the reasons to run a step, of which there are none if it's up to date. The order of its
// files counts, since a command gets them in that order. `root` is the project's absolute path.
pub fn causes(
  saved: Saved,
  root: Str,
  commands: [Text],
  has_deps: Bool,
  inputs: [Checksum],
  found: [FoundInput],
  outputs: [Output],
) -> List<Cause> {
  // A step is up to date exactly when its commands, its deps line, its declared and found inputs
  // and all its outputs match its receipt, and so does the project's place if that's recorded.
  claim result.is_empty()
    == (saved is :intact(receipt)
      and not is_from_elsewhere(receipt, root)
      and receipt.commands == commands
      and has_deps == (receipt.found is not none)
      and receipt.inputs == inputs
      and all_unchanged(found)
      and all_match(receipt.outputs, outputs))

  // An output that's missing, or has bytes that its step didn't finish with, never looks up to
  // date.
  claim if result.is_empty() {
    every output in outputs {
      output.details is some(file)
        and saved is :intact(receipt)
        and any made in receipt.outputs { made.path == output.path and made.sha256 == file.sha256 }
    }
  }

  // Nor does one that has lost or gained its executable bit since its receipt recorded it.
  claim if result.is_empty() and saved is :intact(receipt) {
    every at, made in receipt.outputs {
      if made.is_executable is some(was) {
        outputs[at].details is some(file) and owner_may_execute(file.mode) == was
      }
    }
  }

  // A move is the first cause, since it may explain the others.
  claim if saved is :intact(receipt) and is_from_elsewhere(receipt, root) {
    result.first() == :project_moved
  }

  // No reason is false.
  claim match saved {
    :absent => result == [:no_receipt]
    :damaged => result == [:damaged_receipt]
    :intact(receipt) => every cause in result {
      is_true(cause, receipt, root, commands, has_deps, inputs, found, outputs)
    }
  }

  match saved {
    :absent => [:no_receipt]
    :damaged => [:damaged_receipt]
    :intact(receipt) => {
      var of_step = List<Cause>()
      if receipt.root is some(recorded) and recorded != root { of_step.push(:project_moved) }
      if receipt.commands != commands { of_step.push(:commands_changed) }
      if has_deps != (receipt.found is not none) { of_step.push(:deps_line_changed) }
      of_declared = input_causes(receipt.inputs, inputs)
      of_found = found_causes(found, Set.of(of_declared))
      of_step + of_declared + of_found + output_causes(receipt.outputs, outputs)
    }
  }
}

pub fn encode(receipt: Receipt) -> Text { json.encode(receipt) }

pub fn decode(contents: [u8]) -> Saved {
  :intact(json.decode_saved<Receipt>(contents) catch _ { return :damaged })
}

claim every receipt: Receipt { decode(encode(receipt)) == :intact(receipt) }
