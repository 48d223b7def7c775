// Inputs that change while their step runs: declared ones first, and then found ones.
import file_details
import io
import sim
import server/scenarios { main_host, read_file, run_command, wait, write_file }
import ./fake_shell
import ../receipt
import ./helpers {
  change_time, changed, expect_refused, finding, is_up_to_date, limit_watches, one_step,
  plant_links, step_on, with_found, with_project,
}

test "an input that changes during a step voids the result, even if it's put back" with scenarios {
  command = each("join x; put a new", "put a new; join x", "put a new; join x; put a one")
  with_project(() => {
    write_file("Wholefile", one_step(command))
    write_file("x", "old")
    expect_refused(changed("a"))
    expect read_file("x") == "old" and read_file(".whole/receipts/s") is none
  })
}

// An edit in the same tick of the clock would leave the change time as it was.
test "no command starts within a tick of the last change to an input or its link" with scenarios {
  newest: Path = each("a", "b", "link")
  with_project(() => {
    write_file("Wholefile", "step s\nin a link\nout x\nrun time x")
    main_host().run_function(() => file_details.make_symlink("b", "link"))
    wait(10s + 1ms)
    main_host().run_function(() => {
      io.rename(newest, "away")
      io.rename("away", newest)
    })

    expect run_command("").exit_code == 0
    started = Moment.from_ms(read_file("x")?.to_int() else panic("it's a time"))
    expect 20ms <= started - change_time(newest) < 1s
  })
}

test "whenever an input is edited, the next build's output is right" with scenarios {
  operation = each(1..=120)
  is_put_back = each(false, true)
  with_project(() => {
    write_file("Wholefile", one_step("join x"))
    (_, edited) = sim.pause_at_file_operation(
      operation,
      1m,
      () => run_command(""),
      _ => { write_file("a", "new") },
    )
    if operation == 120 { expect edited is none }  // So no operation was left out.
    if is_put_back { write_file("a", "one") }
    expect run_command("").exit_code == 0
    expect read_file("x") == read_file("a")
  })
}

test "whatever is swapped on the way to an input voids the result, even if it's put back"
    with scenarios {
  (input, swapped) = each(
    ("d/a", "d other"),
    ("d/e/a", "d other"),
    ("d/e/a", "d/e other/e"),
    ("d/e/../a", "d/e other/e"),
    ("/here/d/a", "d other"),
    ("../here/d/a", "d other"),
    ("outer", "mid b"),
    ("outer", "d other"),
    ("current/a", "current other"),
    ("current/a", "d/e other/e"),
  )
  max_watches: Int? = each(none, 0, 1)
  with_project(() => {
    plant_links()
    write_file("x", "x")
    limit_watches(max_watches)
    write_file("Wholefile", step_on(input, "swap {swapped}; join x; swap {swapped}"))
    expect_refused(changed(input))
    expect read_file("x") == "x" and read_file(".whole/receipts/s") is none
  })
}

test "other changes in an input's folders don't void the result" with scenarios {
  (command, max_watches): (Str, Int?) = each(
    ("put new 1; put d/new 1; swap a b; swap other b", none),
    ("put new 1", 0),
    ("put d/new 1", 0),
  )
  with_project(() => {
    limit_watches(max_watches)
    write_file("Wholefile", step_on("d/a", "{command}; join x"))
    expect run_command("").exit_code == 0 and read_file("x") == "one"
  })
}

test "a folder that was moved during one step doesn't void the next" with scenarios {
  with_project(() => {
    next = "step t\nin d/a\nout y\nrun put new 1; put d/new 1; join y"
    write_file("Wholefile", step_on("d/a", "swap d other; swap d other; fail") + next)
    expect run_command("").stderr == "s: failed, because its command exited with 3\n"
    expect read_file("y") == "one"
  })
}

test "whenever a folder is swapped, no receipt credits an input with another's bytes"
    with scenarios {
  // The test makes one swap, and the command may make another, which undoes it.
  command = each("join x", "join x; swap d other", "swap d other; join x")
  operation = each(1..=150)
  with_project(() => {
    write_file("Wholefile", step_on("d/a", command))
    (_, swapped) = sim.pause_at_file_operation(
      operation,
      1m,
      () => run_command(""),
      _ => main_host().run_function(() => fake_shell.swap_names("d", "other") catch _ {}),
    )
    if operation == 150 { expect swapped is none }  // So no operation was left out.
    if read_file(".whole/receipts/s") is some(saved) {
      expect receipt.decode(saved) is :intact(copied)
        and copied.inputs[0].sha256 == copied.outputs[0].sha256
    }
  })
}

// Sets up a step s that runs `command`, and then lists `path`. If it `is_recorded`, so did its last
// run.
fn with_step_finding(path: Str, is_recorded: Bool, command: Str, scene: fn()) {
  with_project(() => {
    plant_links()
    write_file("Wholefile", finding("size x; list x: {if is_recorded { path } else { "" }}"))
    expect run_command("").exit_code == 0
    write_file("Wholefile", finding("{command}; join x; list x: {path}"))
    scene()
  })
}

test "a found input that changes during a step voids the result, even if it's put back"
    with scenarios {
  (path, command) = each(
    ("a", "put a new"),
    ("a", "put a new; put a one"),
    ("a", "put a new; sleep; put a one; sleep"),
    ("a", "swap a b"),
    ("a", "swap a b; swap a b"),
    ("outer", "swap mid b; swap mid b"),
    ("current/a", "swap current other; swap current other"),
    ("current/a", "swap current other"),
  )
  with_step_finding(path, each(false, true), command, () => expect_refused(changed(path)))
}

test "a file that a step makes outside its staging folder can't be found" with scenarios {
  with_step_finding("new", false, "put new 1", () => expect_refused(changed("new")))
}

test "a file that was saved just before a step, or is no longer listed, voids nothing"
    with scenarios {
  pause = each(0s, 1ms, 3ms)
  with_found("x: b", () => {
    wait(pause)
    write_file(
      "Wholefile",
      "step t\nout y\nrun join y; put d/a new\n" + finding("put b new; join x; list x: a d/a"),
    )
    write_file("a", "new")
    expect run_command("").exit_code == 0 and is_up_to_date()
  })
}

test "a large file that was saved just before a step voids it once, if it's newly found"
    with scenarios {
  (size, is_recorded) = each((9_999_999, false), (10_000_000, false), (10_000_000, true))
  with_step_finding("d/a", is_recorded, "size x", () => {
    wait(1ms)
    write_file("d/a", "h".repeat(size))
    if size == 10_000_000 and not is_recorded {
      expect_refused(
        "input d/a is large and had only just changed, so it may have changed while it ran"
      )
    }

    expect run_command("").exit_code == 0 and is_up_to_date()
  })
}

test "whenever a found input is edited, the next build's output is right" with scenarios {
  set_time_limit(120s)
  operation = each(1..=200)
  (is_recorded, is_put_back) = each((false, false), (false, true), (true, true))
  with_project(() => {
    write_file("Wholefile", finding("cat a x; list x: a"))
    if is_recorded { expect run_command("").exit_code == 0 }
    write_file("x", "old")
    (_, edited) = sim.pause_at_file_operation(
      operation,
      1m,
      () => run_command(""),
      _ => { write_file("a", "new") },
    )
    if operation == 200 { expect edited is none }  // So no operation was left out.
    if is_put_back { write_file("a", "one") }
    expect run_command("").exit_code == 0
    expect read_file("x") == read_file("a")
  })
}

test "a folder that's swapped on the way to a found input voids the result" with scenarios {
  (path, swap) = each(
    ("d/a", "swap d other"),
    ("d/e/a", "swap d/e other/e"),
    ("/here/d/e/a", "swap d other"),
    ("../here/d/e/../a", "swap d/e other/e"),
    ("outer", "swap d other"),
  )
  afterward = each("size x", swap, "{swap}; put d/new 1; put d/e/new 1")
  max_watches: Int? = each(none, 0)
  with_step_finding(path, each(false, true), "{swap}; {afterward}", () => {
    limit_watches(max_watches)
    expect_refused(changed(path))
  })
}

test "other work voids a found input only in an unwatched folder and its parent at once"
    with scenarios {
  (path, command, is_like_swap) = each(
    ("d/a", "put new 1; put d/new 1; put /new 1; swap other b", false),
    ("/here/d/a", "put new 1; put d/new 1; put /new 1", false),
    ("d/e/a", "put new 1; put d/e/new 1", false),
    ("d/e/a", "put new 1; put d/new 1", false),
    ("d/e/a", "put d/new 1; put d/e/new 1", true),
  )
  is_recorded = each(false, true)
  with_step_finding(path, is_recorded, command, () => {
    if is_like_swap and not is_recorded {
      expect_refused(changed(path))
    } else {
      expect run_command("").exit_code == 0 and is_up_to_date()
    }
  })
}

test "whenever a folder is swapped, no receipt credits a found input with another's bytes"
    with scenarios {
  set_time_limit(120s)
  command = each("cat d/e/a x", "cat d/e/a x; swap d/e other/e", "swap d/e other/e; cat d/e/a x")
  operation = each(1..=240)
  with_project(() => {
    for path in ["d/e/a", "other/e/a"] { write_file(path, path) }
    write_file("Wholefile", finding("{command}; list x: d/e/a"))
    (_, swapped) = sim.pause_at_file_operation(
      operation,
      1m,
      () => run_command(""),
      _ => main_host().run_function(() => fake_shell.swap_names("d/e", "other/e") catch _ {}),
    )
    if operation == 240 { expect swapped is none }  // So no operation was left out.
    if read_file(".whole/receipts/s") is some(saved) {
      expect receipt.decode(saved) is :intact(copied)
        and copied.found is some([input])
        and input.sha256 == copied.outputs[0].sha256
    }
  })
}
