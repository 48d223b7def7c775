// Reads the list that a command writes to $DEPS, which has make's form:
//
//     main.o: main.c my\ header.h \
//       /usr/include/stdio.h
import system

pub data NotARule { line_number: Int }

const blank = ascii_set(" \t")

// A line with those that continue it.
data Line { number: Int, bytes: List<u8> }

fn join_lines(contents: [u8]) -> List<Line> {
  var lines = List<Line>(), number = 0, is_continued = false
  for part in contents.split('\n') {
    number += 1
    if not is_continued { lines.push(Line { number, bytes: [] }) }
    edit line = lines[lines.size - 1]
    is_continued = part.ends_with("\\")
    line.bytes.extend(part.strip_suffix("\\") else part)
    if is_continued { line.bytes.push('\t') }  // A space would be escaped by a second backslash.
  }

  lines
}

// Returns what follows the targets, or none if the line isn't a rule.
fn after_targets(line: [u8]) -> [u8]? {
  for at, byte in line {
    if byte == ':' and (at + 1 == line.size or blank.has(line[at + 1])) { return line[at + 1..] }
  }

  none
}

fn split_paths(text: [u8]) -> List<Text> {
  var paths = List<Text>(), at = text.skip(0, blank)
  while at < text.size {
    var name = List<u8>()
    while at < text.size and not blank.has(text[at]) {
      if text[at..] is ['\\', ' ' | '#', ..] | ['$', '$', ..] { at += 1 }
      name.push(text[at])
      at += 1
    }

    paths.push(system.decode_file_name(name))
    at = text.skip(at, blank)
  }

  paths
}

// Returns each path once, in the list's order and spelling.
pub fn parse(contents: [u8]) -> List<Text> {
  var paths = Set<Text>()
  for line in join_lines(contents) {
    if line.bytes.get(line.bytes.skip(0, blank)) is none | some('#') { continue }
    listed = after_targets(line.bytes) else fail NotARule { line_number: line.number }
    paths.extend(split_paths(listed))
  }

  paths.keys()
}
