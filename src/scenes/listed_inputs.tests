// What a step's list in $DEPS records, and when those found inputs run it again.
import file_details
import io
import server/scenarios { main_host, read_file, remove_file, run_command, write_file }
import ./helpers {
  Contents, expect_refused, finding, has_staged_files, is_up_to_date, one_step, printed,
  ran_because, set_mode, with_found, with_project,
}

test "a list that's missing or mistaken fails the step" with scenarios {
  (command, reason) = each(
    ("join x", "it didn't write the file $DEPS"),
    ("join x; list a b", "line 1 of $DEPS isn't a rule"),
    ("join x; list x: a gone", "$DEPS names gone, which isn't a file"),
    ("join x; list x: d", "$DEPS names d, which isn't a file"),
    (
      "join x; list x: .whole/stage/s/../gone",
      "$DEPS names .whole/stage/s/../gone, which isn't a file",
    ),
    (
      "join x; list x: .whole/stage/s/t/../../u",
      "$DEPS names .whole/stage/s/t/../../u, which isn't a file",
    ),
    ("join x; list x: .whole/stage/s2/own", "$DEPS names .whole/stage/s2/own, which isn't a file"),
    ("join x; list x: a/b", "$DEPS names a/b, which isn't a file"),
  )
  with_project(() => {
    write_file("Wholefile", finding("size x; list x: a"))
    expect run_command("") == printed(["s: running, because it has no receipt", "s: installed x"])
    expect not has_staged_files()
    write_file("Wholefile", finding(command))
    expect_refused(reason)
  })
}

test "a listed path in the staging folder is ignored, however it's spelled" with scenarios {
  path = each("$STAGE/own", "$STAGE/x", "$STAGE/gone/../own", "d/../.whole/stage/s//gone", "in/own")
  with_project(() => {
    main_host().run_function(() => file_details.make_symlink(".whole/stage/s", "in"))
    write_file("Wholefile", finding("join own; join x; list x: {path}"))
    expect run_command("").exit_code == 0 and is_up_to_date()
  })
}

test "a file that's reached through the staging folder is still tracked" with scenarios {
  (path, said) = each(
    ("$STAGE/../../../near", "/here/near"),
    (".whole/stage/s/../../../d/a", "d/a"),
    ("$STAGE/top/near", "/here/near"),
  )
  with_project(() => {
    main_host().run_function(() => file_details.make_symlink("d/a", "near"))
    write_file("Wholefile", finding("link top /here; join x; list x: {path}"))
    expect run_command("").exit_code == 0 and is_up_to_date()
    write_file("d/a", "new")
    expect run_command("") == ran_because("input {said} changed")
  })
}

test "found inputs' causes follow the declared ones', and each run replaces them" with scenarios {
  with_project(() => {
    write_file("Wholefile", finding("copy-list a; size x") + "in a")
    write_file(
      "a",
      "x.o: a inc/one.h \\\n my\\ two.h inc/one.h p\\#$$:q.h\n\n# a note\ninc/one.h:\n",
    )
    for path in ["inc/one.h", "my two.h", "p#$:q.h"] { write_file(path, "old") }
    expect run_command("").exit_code == 0 and read_file("x") == "{read_file("a")?.size else 0}"

    write_file("a", "x.o: a my\\ two.h\n")
    remove_file("inc/one.h")
    for path in ["my two.h", "p#$:q.h", "x"] { write_file(path, "new") }
    expect run_command("") == printed([
      "s: running, because input a changed; input inc/one.h is missing; input my two.h changed; "
        + "input p#$:q.h changed; output x doesn't match its receipt",
      "s: installed x",
    ])
    for path in ["inc/one.h", "my two.h", "p#$:q.h"] { write_file(path, "new") }
    write_file("p#$:q.h", "other")
    expect is_up_to_date()
  })
}

test "each spelling of a found input is said once" with scenarios {
  with_found("x: /here/a b a\ny: ./a b a", () => {
    write_file("a", "new")
    expect run_command("")
      == ran_because("input /here/a changed; input a changed; input ./a changed")
  })
}

test "a found input that's no longer a file to read is a cause, and no failure" with scenarios {
  with_found("x: a b d/a other/a", () => {
    for path in ["a", "b", "d/a"] { remove_file(path) }
    write_file("a/inner", "")
    main_host().run_function(() => {
      file_details.make_symlink("b", "b")
      io.remove("d")
      io.save("d", "")
    })

    set_mode("other/a", 0)
    write_file("list", "")
    expect run_command("") == ran_because(
      "input a is missing; input b is missing; input d/a is missing; input other/a can't be read"
    )
    expect is_up_to_date()
  })
}

test "adding or removing deps is a cause, before any input's" with scenarios {
  with_project(() => {
    // The command does nothing with $DEPS unless it's given one.
    without = one_step("size x; list x: b")
    write_file("Wholefile", without)
    expect run_command("").exit_code == 0
    write_file("Wholefile", without + "deps")
    write_file("a", "ONE")
    expect run_command("") == ran_because("its deps line changed; input a changed")
    expect is_up_to_date()
    write_file("Wholefile", without)
    expect run_command("") == ran_because("its deps line changed")
    write_file("b", "new")
    expect is_up_to_date()
  })
}

test "declaring a found input hides no change to it" with scenarios {
  with_found("x: a", () => {
    write_file("Wholefile", finding("copy-list list; join x") + "in a")
    write_file("a", "")
    expect run_command("") == ran_because("its list of inputs changed; input a changed")
  })
}

test "a receipt from another place gives the first cause, and an older one stands" with scenarios {
  with_found("x: /here/a", () => {
    saved = read_file(".whole/receipts/s") else panic("the step finished")
    write_file(".whole/receipts/s", saved.replace(`,"root":"/here"`, ""))
    expect read_file(".whole/receipts/s") != saved and is_up_to_date()

    write_file(".whole/receipts/s", saved.replace("/here", "/there"))
    write_file("Wholefile", finding("copy-list list; join x; sleep"))
    expect run_command("") == ran_because(
      "the project was moved or copied; its commands changed; input /there/a is missing"
    )
    expect is_up_to_date()
  })
}

table Header | path: Str {
  a          | "a"
  b          | "b"
  deep       | "d/a"
}

type HeaderEvent = write(Header, Contents) | remove(Header) | relist(Header, Header) | build

test "a step runs just when a file that its last finished run listed differs" (
  events: [HeaderEvent; 12],
) with scenarios {
  with_found("x: a b", () => {
    var listed: List<Text> = ["a", "b"]
    var saw = listed.map(path => (path, read_file(path)))
    for event in events {
      match event {
        :write(header, contents) => write_file(header.path, contents.text)
        :remove(header) => remove_file(header.path)
        :relist(first, second) => {
          listed = if first == second { [first.path] } else { [first.path, second.path] }
          write_file("list", "x: {first.path} {second.path}")
        }
        :build => {
          causes = saw.filter(((path, had)) => read_file(path) != had).map(((path, _)) => {
            "input {path} {if read_file(path) is none { "is missing" } else { "changed" }}"
          })

          if causes.is_empty() {
            expect is_up_to_date()
          } else if listed.first_where(path => read_file(path) is none) is some(gone) {
            expect_refused("$DEPS names {gone}, which isn't a file")
          } else {
            expect run_command("") == ran_because(causes.join("; "))
            saw = listed.map(path => (path, read_file(path)))
          }
        }
      }
    }
  })
}
