// Works out which steps a build needs, and in what order.
import graph
import ./wholefile { Step }

pub data Plan {
  steps: List<Step>,  // Each comes after the steps that make its inputs.
  // The name of the step that makes each output, even one that's left out.
  makers: Map<Text, Text>,
}

pub type Problem =
  | repeated_name(Text)
  | repeated_output(Text)
  | nested_output(inner: Text, outer: Text)
  | cycle(List<Text>)
  | unknown_step(Text)

pub fn Problem.message(self) -> Text {
  match self {
    :repeated_name(name) => "two steps are named {name}"
    :repeated_output(path) => "output {path} is declared twice"
    :nested_output(inner, outer) => "output {inner} is inside output {outer}"
    :cycle(names) => "a step needs its own output: {names.join(" -> ")} -> {names[0]}"
    :unknown_step(name) => "no step is named {name}"
  }
}

fn find_makers(steps: [Step]) -> Map<Text, Text> {
  claim if succeeds {
    every step in steps {
      every path in step.outputs { result.has(path) }
    }
  }

  var makers = Map<Text, Text>()
  for step in steps {
    for path in step.outputs {
      if makers.has(path) { fail Problem.repeated_output(path) }
      makers[path] = step.name
    }
  }

  for path, _ in makers {
    for at, byte in path.bytes {
      if byte == '/' and makers.has(path[..at]) { fail Problem.nested_output(path, path[..at]) }
    }
  }

  makers
}

// Plans the steps named by `goals` and all that they need. With no goals, it plans every step.
pub fn make(steps: [Step], goals: [Text]) -> Plan {
  claim if succeeds and goals.is_empty() {
    every step in steps { result.steps.has(step) }
  }

  claim if succeeds {
    every step in result.steps { steps.has(step) }
  }

  // No output is mistaken for a source, even if its step is left out.
  claim if succeeds {
    every step in steps {
      every path in step.outputs { result.makers.has(path) }
    }
  }

  // A name picks out one step, and so one receipt and one staging folder.
  claim if succeeds {
    every first in 0..steps.size {
      every second in 0..first { steps[first].name != steps[second].name }
    }
  }

  var positions = Map<Text, Int>()
  for position, step in steps {
    if positions.has(step.name) { fail Problem.repeated_name(step.name) }
    positions[step.name] = position
  }

  makers = find_makers(steps)
  needs = graph.Graph.of(
    steps,
    (edges, step) => for path in step.inputs {
      if makers.get(path) is some(maker) { edges.add(positions[maker]) }
    },
  )
  order = needs.reverse_toposort() catch cycle {
    fail Problem.cycle(cycle.nodes.map(node => steps[node].name))
  }

  // allow(slow-guard): the goals are checked just once.
  is_needed =
    needs.reached(goals.map(name => positions.get(name) else fail Problem.unknown_step(name)))
  needed = order.filter(node => goals.is_empty() or is_needed[node])
  Plan { steps: needed.map(node => steps[node]), makers }
}
