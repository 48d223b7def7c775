// When a step runs again, and the cause that it gives.
import server/scenarios { read_file, remove_file, run_command, write_file }
import ./helpers {
  Contents, all_outputs, change_time, contents_of, identity, nothing_to_do, one_step, pair_and_last,
  plant_older_build, printed, set_mode, with_finished_build, with_project,
}

test "a file that's written again with the same bytes causes nothing" with scenarios {
  with_finished_build(() => {
    expect run_command("") == nothing_to_do()
    write_file("a", "one")
    write_file("last", "6")
    expect run_command("") == nothing_to_do()
    expect run_command("pair") == printed(["pair: up to date"])
  })
}

test "a changed input is followed as far as it makes a difference" with scenarios {
  with_finished_build(() => {
    write_file("a", "ONE")
    expect run_command("") == printed([
      "pair: running, because input a changed",
      "pair: installed out/joined, out/size (same as before)",
      "last: up to date",
    ])
    write_file("b", "three")
    expect run_command("") == printed([
      "pair: running, because input b changed",
      "pair: installed out/joined, out/size",
      "last: running, because input out/size changed",
      "last: installed last",
    ])
    expect read_file("out/joined") == "ONEthree" and read_file("last") == "8"
  })
}

test "an output that's cut short or missing is made again" with scenarios {
  with_finished_build(() => {
    write_file("out/joined", "one")
    remove_file("out/size")
    expect run_command("") == printed([
      "pair: running, because output out/joined doesn't match its receipt; output out/size is missing",
      "pair: installed out/joined (same as before), out/size (same as before)",
      "last: up to date",
    ])
    expect read_file("out/joined") == "onetwo"
  })
}

test "a changed command or a damaged receipt runs the step again" with scenarios {
  with_finished_build(() => {
    write_file("Wholefile", pair_and_last.replace("join last", "size last"))
    write_file(".whole/receipts/pair", `{"commands":[`)
    expect run_command("") == printed([
      "pair: running, because its receipt is damaged",
      "pair: installed out/joined, out/size",
      "last: running, because its commands changed",
      "last: installed last",
    ])
    expect run_command("") == nothing_to_do()
  })
}

test "an output whose owner's executable bit flips is made again, and triggers nothing"
    with scenarios {
  made = each("644", "755", "655", "700")
  (mode, is_executable) = each((0o400, false), (0o677, false), (0o500, true), (0o4777, true))
  with_project(() => {
    write_file("Wholefile", one_step("join x; mode x {made}") + "step t\nin x\nout y\nrun join y")
    expect run_command("").exit_code == 0
    set_mode("x", mode)
    set_mode("a", mode)
    if is_executable != made.starts_with("7") {
      expect run_command("") == printed([
        "s: running, because output x doesn't match its receipt",
        "s: installed x (same as before)",
        "t: up to date",
      ])
    }

    expect run_command("") == printed(["s: up to date", "t: up to date"])
  })
}

test "an output whose bytes and executable bit both differ is named once" with scenarios {
  with_finished_build(() => {
    write_file("last", "edited")
    set_mode("last", 0o755)
    expect run_command("").stdout.lines()[1]
      == "last: running, because output last doesn't match its receipt"
  })
}

test "an output that's made with the same bytes and another mode is the same as before"
    with scenarios {
  with_finished_build(() => {
    write_file("Wholefile", pair_and_last + "; mode out/size 755")
    expect run_command("") == printed([
      "pair: running, because its commands changed",
      "pair: installed out/joined (same as before), out/size (same as before)",
      "last: up to date",
    ])
  })
}

test "a receipt with no executable bits goes by bytes alone, until its step runs" with scenarios {
  with_project(() => {
    plant_older_build("")
    write_file("Wholefile", one_step("join x"))
    for mode in [0o644, 0o755] {
      set_mode("x", mode)
      expect run_command("") == printed(["s: up to date"])
    }

    rebuilt = printed([
      "s: running, because output x doesn't match its receipt",
      "s: installed x (same as before)",
    ])
    write_file("x", "h")
    expect run_command("") == rebuilt
    set_mode("x", 0o755)
    expect run_command("") == rebuilt
  })
}

test "a shared input is read again if it's edited between two steps" with scenarios {
  with_project(() => {
    others = "step editor\nout e\nrun put a new; join e\nstep t\nin a\nout y\nrun join y"
    write_file("Wholefile", one_step("join x") + others)
    expect run_command("").exit_code == 0
    expect read_file("x") == "one" and read_file("y") == "new"
    expect run_command("s t")
      == printed(["s: running, because input a changed", "s: installed x", "t: up to date"])
  })
}

test "a shared input is read again if it's now another file of the same age" with scenarios {
  with_project(() => {
    wholefile = """
      step s
        in  d/a
        out x
        run join x
      step swapper
        out e
        run swap d other; join e
      step t
        in  d/a
        out y
        run join y
      """
    write_file("Wholefile", wholefile)
    expect change_time("d/a") == change_time("other/a")
    expect run_command("t").exit_code == 0 and read_file("y") == "one"
    expect run_command("").exit_code == 0
    expect read_file("x") == "one" and read_file("y") == "two"
  })
}

// The files of `pair_and_last`.
table File | path: Str {
  a        | "a"
  b        | "b"
  joined   | "out/joined"
  size     | "out/size"
  last     | "last"
}

type Event = write(File, Contents) | remove_output(Bool) | build

test "a step runs just when its files differ from its last run's" (events: [Event; 10])
    with scenarios {
  with_finished_build(() => {
    var pair_saw = contents_of(["a", "b", "out/joined", "out/size"])
    var last_saw = contents_of(["out/size", "last"])
    for event in events {
      match event {
        :write(file, contents) => write_file(file.path, contents.text)
        :remove_output(is_last) => remove_file(if is_last { "last" } else { "out/size" })
        :build => {
          joined = contents_of(["a", "b"]).map(text => text else panic("inputs stay")).join("")
          size = "{joined.size}"
          pair_runs = pair_saw != contents_of(["a", "b", "out/joined", "out/size"])
          last_runs = last_saw != [size, read_file("last")]
          had = all_outputs()
          were = ["out/joined", "out/size", "last"].map(identity)

          ran = run_command("")
          expect ran.exit_code == 0 and all_outputs() == [joined, size, size]
          expect ran.stdout.contains("pair: running") == pair_runs
          expect ran.stdout.contains("last: running") == last_runs

          // A file is replaced just when the build brings something new in it.
          for at, path in ["out/joined", "out/size", "last"] {
            expect (identity(path) == were[at]) == (read_file(path) == had[at])
          }

          pair_saw = contents_of(["a", "b", "out/joined", "out/size"])
          last_saw = contents_of(["out/size", "last"])
        }
      }
    }
  })
}
