// Kills, power cuts, disk faults, signals, and builds that run at the same time.
import tasks
import server/scenarios { power_loss, read_file, run_command, start_command, wait, write_file }
import ./helpers {
  all_outputs, finding, has_staged_files, identity, is_up_to_date, nothing_to_do, one_step,
  pair_and_last, with_finished_build, with_project,
}

test "what an interrupted build staged is never installed" with scenarios {
  with_project(() => {
    write_file("Wholefile", one_step("join other"))
    write_file(".whole/stage/s/x", "half")
    write_file(".whole/stage/gone/y", "half")
    ran = run_command("")
    expect ran.stdout.lines() == [
      "gone: discarded what an interrupted build had staged",
      "s: discarded what an interrupted build had staged",
      "s: running, because it has no receipt",
    ]
    expect ran.exit_code == 1 and read_file("x") is none and not has_staged_files()
  })
}

test "Ctrl-C stops the build, and leaves the old output" with scenarios {
  with_project(() => {
    write_file("Wholefile", one_step("join x; sleep") + "step t\nout y\nrun join y")
    write_file("x", "old")
    process = start_command("")
    expect scenarios.becomes_true(10s, has_staged_files)
    wait(100ms)
    process.signal(:int)
    expect process.wait_for_exit(1m) == 130
    expect process.stderr() == "s: failed, because the build was interrupted\n"
    expect read_file("x") == "old" and read_file("y") is none and not has_staged_files()
  })
}

test "of three builds at once, one does the work" with scenarios {
  with_project(() => {
    write_file("Wholefile", pair_and_last)
    runs = simulate(only: [], () => tasks.map_index(3, _ => run_command("")))
    expect runs.all(ran => ran.exit_code == 0)
    expect runs.count(ran => ran.stdout == nothing_to_do().stdout) == 2
    expect all_outputs() == ["onetwo", "6", "6"]
  })
}

test "after any crash or fault, each output is whole, and the next build is right" with scenarios {
  set_time_limit(120s)
  is_first_build = each(false, true)
  is_put_back = each(false, true)
  with_project(() => {
    write_file("Wholefile", pair_and_last)
    if not is_first_build { expect run_command("").exit_code == 0 }
    before = all_outputs()
    write_file("a", "longer")
    after: List<Text?> = ["longertwo", "9", "9"]

    ran = simulate(() => run_command(""))
    for at, output in all_outputs() { expect output == before[at] or output == after[at] }
    if ran.exit_code == 0 {
      power_loss()
      expect all_outputs() == after and run_command("").stdout.ends_with(nothing_to_do().stdout)
    }

    // With the input put back, the old receipt is right about everything but a new output.
    if is_put_back { write_file("a", "one") }
    expected: List<Text?> = if is_put_back { ["onetwo", "6", "6"] } else { after }
    expect run_command("").exit_code == 0 and all_outputs() == expected
    expect run_command("") == nothing_to_do() and not has_staged_files()
  })
}

test "after any crash or fault, a step with a found input is put right" with scenarios {
  set_time_limit(120s)
  is_put_back = each(false, true)
  with_project(() => {
    write_file("Wholefile", finding("cat d/a x; list x: b d/a"))
    expect run_command("").exit_code == 0
    write_file("d/a", "longer")
    ran = simulate(() => run_command(""))
    expect read_file("x") == "longer" or (ran.exit_code != 0 and read_file("x") == "one")
    if is_put_back { write_file("d/a", "one") }
    expect run_command("").exit_code == 0 and read_file("x") == read_file("d/a")
    expect is_up_to_date() and not has_staged_files()
  })
}

test "no crash or fault replaces the same file, or leaves a different one" with scenarios {
  set_time_limit(120s)
  with_finished_build(() => {
    before = identity("out/size")
    write_file("a", "ONE")
    ran = simulate(() => run_command(""))
    joined = read_file("out/joined")
    expect joined == "ONEtwo" or (ran.exit_code != 0 and joined == "onetwo")
    expect run_command("").exit_code == 0 and all_outputs() == ["ONEtwo", "6", "6"]
    expect identity("out/size") == before and run_command("") == nothing_to_do()
  })
}
