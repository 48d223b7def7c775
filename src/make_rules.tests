expect parse("").is_empty()

test "the paths of every rule are read, and each is given once" {
  list = "x.o: a inc/one.h \\\n my\\ two.h inc/one.h p\\#$$:q.h\n\n# a note\ninc/one.h:\ny z:\tb a"
  expect parse(list) == ["a", "inc/one.h", "my two.h", "p#$:q.h", "b"]
}

test "targets end at the first colon before a blank or the line's end" {
  expect parse("c:/x.o a:b: d: e:") == ["d:", "e:"]
  expect parse("x:\\ y : a") == ["a"]
  expect parse("x \\\n y:\\\na") == ["a"]
  expect parse("x:: a\n: b") == ["a", "b"]
}

test "all but three escapes stand for themselves" {
  expect parse(`x: a\b $c $$$ #d | e\\ f g\:h ./a`)
    == [`a\b`, "$c", "$$", "#d", "|", `e\ f`, `g\:h`, "./a"]
  expect parse("x: a\\\tb\r\n") == ["a\\", "b\r"]
}

test "a backslash at a line's end continues it, even in a comment" {
  expect parse("x: a\\\nb \\\n\\\n c\\") == ["a", "b", "c"]
  expect parse("x: a \\\n#b") == ["a", "#b"]
  expect parse("x: a\\\\\nb") == ["a\\", "b"]
  expect parse(" \t\n  # x: a \\\ny: b\nz: c") == ["c"]
}

test "a line that isn't a rule is reported by its first line's number" {
  expect parse("a b") fails NotARule { line_number: 1 }
  expect parse("x:a") fails NotARule { line_number: 1 }
  expect parse("# note\n\nx: a \\\n b\nc \\\n d") fails NotARule { line_number: 5 }
  expect parse("x: a \\\n\n b") fails NotARule { line_number: 3 }
}

test "any names that a compiler has escaped are read back" (names: List<List<u8>>, wraps: Bool) {
  // The form has no way to write these.
  writable = names.filter(name => {
    not name.is_empty() and not name.has('\n') and not name.has('\t') and not name.ends_with("\\")
  })

  var list = copy "x.o:".bytes
  for name in writable {
    list.extend(if wraps { " \\\n " } else { " " })
    list.extend(name.replace("$", "$$").replace(" ", "\\ ").replace("#", "\\#"))
  }

  expect parse(list).map(path => system.raw_name_bytes(path)) == Set.of(writable).keys()
}

test "any bytes are read or refused" (contents: List<u8>) {
  _ = parse(contents) catch _ {}
}
