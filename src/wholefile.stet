// Reads the Wholefile, which declares a project's steps:
//
//     step compile
//       in  main.c "my header.h"
//       out main.o
//       run cc -c main.c -o "$OUT"
import shlex

pub const file_name = "Wholefile"

// The folder for receipts and staged outputs.
pub const state_folder = ".whole"

pub data Step {
  name: Text,
  inputs: List<Text> = [],
  outputs: List<Text> = [],
  commands: List<Text> = [],
  has_deps: Bool = false,  // Whether its commands list the files that they read.
}

pub data Mistake { line_number: Int, message: Text }

const blank = ascii_set(" \t")
const name_byte = ascii_set_where(c => c is 'a'..='z' | 'A'..='Z' | '0'..='9' | '_' | '-' | '.')

// A step's name is also the name of its receipt and of its staging folder, and an operand.
fn is_step_name(name: Str) -> Bool {
  name.skip(0, name_byte) == name.size and name.get(0) is some(first) and first is not '.' | '-'
}

// Each output has just one spelling, so that comparing two as text compares the files.
fn is_plain_path(path: Str) -> Bool { path.split('/').all(name => name is not "" | "." | "..") }

fn is_reserved(path: Str) -> Bool { path.cut('/').0 == state_folder or path == file_name }

fn parse_paths(text: Str, line_number: Int) -> List<Text> {
  paths = shlex.split(text) else fail Mistake { line_number, message: "a quote is left open" }
  if paths.has("") { fail Mistake { line_number, message: "a path is empty" } }
  paths
}

fn parse_outputs(text: Str, line_number: Int) -> List<Text> {
  paths = parse_paths(text, line_number)
  for path in paths {
    if not is_plain_path(path) {
      fail Mistake { line_number, message: "{path} isn't a plain relative path, like a/b.o" }
    }

    if is_reserved(path) {
      fail Mistake { line_number, message: "{path} can't be an output" }
    }
  }

  paths
}

pub fn parse(text: Str) -> List<Step> {
  var declared = List<(Int, Step)>()  // Each step, with the line that it begins on.
  for index, untrimmed in text.lines() {
    line_number = index + 1
    line = untrimmed.trim()
    if line.is_empty() or line.starts_with("#") { continue }
    if line.has(0) {
      fail Mistake { line_number, message: "the line has a NUL byte" }
    }

    keyword_end = line.find_in(blank) else line.size
    (keyword, rest) = (line[..keyword_end], line[keyword_end..].trim())
    if keyword is not "step" | "in" | "out" | "deps" | "run" {
      fail Mistake { line_number, message: "expected step, in, out, deps or run" }
    }

    if keyword == "deps" {
      if not rest.is_empty() {
        fail Mistake { line_number, message: "nothing may follow deps" }
      }
    } else if rest.is_empty() {
      fail Mistake { line_number, message: "nothing follows {keyword}" }
    }

    if keyword == "step" {
      if not is_step_name(rest) {
        message = "a name has only letters, digits, _, - and ., and can't begin with - or ."
        fail Mistake { line_number, message }
      }

      declared.push((line_number, Step { name: rest }))
      continue
    }

    if declared.is_empty() {
      fail Mistake { line_number, message: "expected a step first" }
    }

    edit step = declared[declared.size - 1].1
    match keyword {
      "in" => step.inputs.append(parse_paths(rest, line_number))
      "out" => step.outputs.append(parse_outputs(rest, line_number))
      "deps" => {
        if step.has_deps {
          fail Mistake { line_number, message: "the step already has deps" }
        }

        step.has_deps = true
      }
      else => step.commands.push(rest)
    }
  }

  for (line_number, step) in declared {
    if step.outputs.is_empty() {
      fail Mistake { line_number, message: "the step has no out line" }
    }

    if step.commands.is_empty() {
      fail Mistake { line_number, message: "the step has no run line" }
    }
  }

  declared.map(((_, step)) => step)
}
