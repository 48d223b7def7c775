// What a finished step leaves behind, and the rule that decides whether it has to run again.
import json { Json }

pub data Checksum { path: Text, sha256: Text }

pub data Receipt { commands: List<Text>, inputs: List<Checksum>, outputs: List<Checksum> }

pub Receipt is Json { is_saved = true }

// What was found where a step's receipt belongs.
pub type Saved = absent | damaged | found(Receipt)

// An output as it is now. It has no checksum if it's missing.
pub data Output { path: Text, sha256: Text? }

pub type Cause =
  | no_receipt
  | damaged_receipt
  | commands_changed
  | input_list_changed
  | output_list_changed
  | input_changed(Text)
  | output_missing(Text)
  | output_changed(Text)

pub fn Cause.message(self) -> Text {
  match self {
    :no_receipt => "it has no receipt"
    :damaged_receipt => "its receipt is damaged"
    :commands_changed => "its commands changed"
    :input_list_changed => "its list of inputs changed"
    :output_list_changed => "its list of outputs changed"
    :input_changed(path) => "input {path} changed"
    :output_missing(path) => "output {path} is missing"
    :output_changed(path) => "output {path} doesn't match its receipt"
  }
}

fn input_causes(recorded: [Checksum], inputs: [Checksum]) -> List<Cause> {
  if recorded.size != inputs.size { return [:input_list_changed] }
  var found = List<Cause>()
  for at, input in inputs {
    if input.path != recorded[at].path { return [:input_list_changed] }
    if input.sha256 != recorded[at].sha256 { found.push(:input_changed(input.path)) }
  }

  found
}

fn output_causes(recorded: [Checksum], outputs: [Output]) -> List<Cause> {
  if recorded.size != outputs.size { return [:output_list_changed] }
  var found = List<Cause>()
  for at, output in outputs {
    if output.path != recorded[at].path { return [:output_list_changed] }
    if output.sha256 is none {
      found.push(:output_missing(output.path))
    } else if output.sha256 != recorded[at].sha256 {
      found.push(:output_changed(output.path))
    }
  }

  found
}

// Returns the reasons to run a step, of which there are none if it's up to date. The order of its
// files counts, since a command gets them in that order.
pub fn causes(
  saved: Saved,
  commands: [Text],
  inputs: [Checksum],
  outputs: [Output],
) -> List<Cause> {
  match saved {
    :absent => [:no_receipt]
    :damaged => [:damaged_receipt]
    :found(receipt) => {
      var found = List<Cause>()
      if receipt.commands != commands { found.push(:commands_changed) }
      found + input_causes(receipt.inputs, inputs) + output_causes(receipt.outputs, outputs)
    }
  }
}

pub fn encode(receipt: Receipt) -> Text { json.encode(receipt) }

pub fn decode(contents: [u8]) -> Saved {
  :found(json.decode_saved<Receipt>(contents) catch _ { return :damaged })
}
