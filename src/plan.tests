fn step(name: Str, inputs: List<Text>, outputs: List<Text>) -> Step {
  Step { name, inputs, outputs }
}

fn order(steps: [Step], goals: [Text]) -> Text {
  planned = make(steps, goals) catch problem { return problem.message() }
  planned.steps.map(each => each.name).join(" ")
}

test "a step comes after those that it needs, and otherwise in the file's order" {
  steps = [
    step("link", ["a.o", "b.o"], ["app"]),
    step("a", ["a.c"], ["a.o"]),
    step("b", ["b.c"], ["b.o"]),
    step("docs", [], ["manual"]),
  ]
  expect order(steps, []) == "a b link docs"
  expect order(steps, ["link"]) == "a b link"
  expect order(steps, ["docs", "b", "b"]) == "b docs"
  expect order(steps, ["app"]) == "no step is named app"
}

test "steps that contradict each other are refused" {
  expect order([step("a", [], ["x"]), step("a", [], ["y"])], []) == "two steps are named a"
  expect order([step("a", [], ["x"]), step("b", [], ["x"])], []) == "output x is declared twice"
  expect order([step("a", [], ["x", "x"])], []) == "output x is declared twice"
  expect order([step("a", [], ["x/y/z", "x/y"])], []) == "output x/y/z is inside output x/y"
  expect order([step("a", [], ["x/yz", "x/y"])], []) == "a"
  expect order([step("a", ["x"], ["x"])], []) == "a step needs its own output: a -> a"
  expect order([step("a", ["y"], ["x"]), step("b", ["x"], ["y"])], [])
    == "a step needs its own output: a -> b -> a"
}

type Node = Int where 0 <= it < 6

test "every input's maker is planned first" (edges: List<(Node, Node)>, goal: Node) {
  // Steps need only higher numbers, so there's no cycle, and the file's order is the wrong one.
  steps = List.filled_by(6, node => {
    needed = edges.filter(edge => edge.0 == node and edge.1 > node)
    step("{node}", needed.map(edge => "{edge.1}.out"), ["{node}.out"])
  })

  var made = Set<Text>()
  for planned in make(steps, ["{goal}"]).steps {
    expect planned.inputs.all(path => made.has(path)) and not made.has(planned.outputs[0])
    made.extend(planned.outputs)
  }

  expect made.has("{goal}.out")
}
