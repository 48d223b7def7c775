fn sum(path: Str, sha256: Str) -> Checksum { Checksum { path, sha256 } }

const receipt = Receipt {
  commands: ["make"],
  inputs: [sum("a", "1"), sum("b", "2")],
  outputs: [
    Made { path: "x", sha256: "3", is_executable: true },
    Made { path: "y", sha256: "4", is_executable: false },
  ],
}

fn output(path: Str, contents: Text?, mode: Int) -> Output {
  Output {
    path,
    details: contents.map(sha256 => Details { sha256, mode, user: 0, group: 0, attributes: none }),
  }
}

fn outputs(x: Text?, y: Text?) -> List<Output> { [output("x", x, 0o755), output("y", y, 0o644)] }

fn explain(commands: [Text], inputs: [Checksum], now: [Output]) -> Text {
  causes(:intact(receipt), "/here", commands, false, inputs, [], now)
    .map(cause => cause.message())
    .join("; ")
}

expect explain(["make"], receipt.inputs, outputs("3", "4")) == ""
expect causes(:absent, "/here", [], false, [], [], []) == [:no_receipt]
expect causes(:damaged, "/here", [], false, [], [], []) == [:damaged_receipt]

test "one output that doesn't match is enough" {
  expect explain(["make"], receipt.inputs, outputs("3", none)) == "output y is missing"
  expect explain(["make"], receipt.inputs, outputs("0", "4"))
    == "output x doesn't match its receipt"
}

test "every cause is given" {
  expect explain(["make", "more"], [sum("a", "2"), sum("b", "1")], outputs(none, "4"))
    == "its commands changed; input a changed; input b changed; output x is missing"
}

test "adding, renaming or reordering a file is a change" {
  matching = outputs("3", "4")
  inputs: List<Checksum> = each(
    receipt.inputs + [sum("c", "5")],
    [sum("a", "1"), sum("c", "2")],
    receipt.inputs.reversed(),
    [],
  )
  expect explain(["make"], inputs, matching) == "its list of inputs changed"
  expect explain(["make"], receipt.inputs, matching[..1]) == "its list of outputs changed"
  expect explain(["make"], receipt.inputs, matching.reversed()) == "its list of outputs changed"
}

test "a receipt reads back, and no shorter part of it does" (written: Receipt) {
  set_time_limit(120s)
  contents = encode(written)
  expect decode(contents) == :intact(written)
  for size in 0..contents.size { expect decode(contents.bytes[..size]) == :damaged }
}
