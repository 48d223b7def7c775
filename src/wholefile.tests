fn mistake_in(text: Str) -> Text {
  _ = parse(text) catch e { return "{e.line_number}: {e.message}" }
  "none"
}

test "a step collects its lines in order" {
  text = """
    # A comment.
    step first
      in  a "b c"
      out x
      in\t../d /e

      run echo "#" > "$OUT"
      run true
    step second.2
    out sub/y z
    run false
    """
  expect parse(text) == [
    Step {
      name: "first",
      inputs: ["a", "b c", "../d", "/e"],
      outputs: ["x"],
      commands: [`echo "#" > "$OUT"`, "true"],
    },
    Step { name: "second.2", outputs: ["sub/y", "z"], commands: ["false"] },
  ]
}

expect parse("").is_empty()

expect parse("step a\r\nout b\r\nrun c\r\n")
  == [Step { name: "a", outputs: ["b"], commands: ["c"] }]

test "a mistake is reported with its line" {
  expect mistake_in("in a") == "1: expected a step first"
  expect mistake_in("step a\ninput b") == "2: expected step, in, out, deps or run"
  expect mistake_in("step a\n\nrun  ") == "3: nothing follows run"
  expect mistake_in("step a\nin 'b") == "2: a quote is left open"
  expect mistake_in("step a\nin ''") == "2: a path is empty"
  expect mistake_in("step a\nrun b\0") == "2: the line has a NUL byte"
  expect mistake_in("\nstep a\nrun b") == "2: the step has no out line"
  expect mistake_in("step a\nout b") == "1: the step has no run line"
}

test "deps stands alone, once in a step at most" {
  steps = parse("step a\n deps \nout x\nrun c\nstep b\nout y\nrun c\nstep c\nout z\nrun c\ndeps")
  expect steps.map(step => step.has_deps) == [true, false, true]
  expect mistake_in("deps") == "1: expected a step first"
  expect mistake_in("step a\ndeps a.d") == "2: nothing may follow deps"
  expect mistake_in("step a\ndeps # a note") == "2: nothing may follow deps"
  expect mistake_in("step a\ndeps\nout x\ndeps") == "4: the step already has deps"
}

test "a step's name can't be a path or an option" {
  name = each("a/b", "..", ".a", "-n", "a b", "é")
  expect mistake_in("step {name}").starts_with("1: a name has only")
}

test "an output stays inside the project, and has one spelling" {
  path = each("/a", "../a", "./a", "a//b", "a/", "a/../b", ".")
  expect mistake_in("step s\nout {path}") == "2: {path} isn't a plain relative path, like a/b.o"
}

test "an output can't overwrite the runner's own files" {
  path = each("Wholefile", ".whole", ".whole/receipts/s")
  expect mistake_in("step s\nout {path}") == "2: {path} can't be an output"
}

test "any text is read or refused" (first: Text, second: Text) {
  _ = mistake_in("step s\nin {first}\n{second}")
}
