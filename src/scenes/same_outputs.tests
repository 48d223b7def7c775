// Which old files are left alone when their step runs again, and which are replaced.
import file_details
import io
import system
import unix { FileInfo }
import server/scenarios { main_host, read_file, remove_file, run_command, wait, write_file }
import ./fake_shell
import ./helpers {
  all_outputs, finding, has_staged_files, identity, is_up_to_date, mode_of, one_step,
  plant_older_build, printed, set_mode, with_finished_build, with_project,
}

// Runs a build that has to finish every step, and returns those of these files that it left alone.
fn left_alone(paths: [Str]) -> List<Text> {
  before = paths.map(identity)
  wait(1s)
  expect run_command("").exit_code == 0 and not has_staged_files()
  expect run_command("").stdout.lines().all(line => line.ends_with(": up to date"))
  var left = List<Text>()
  for at, path in paths {
    if identity(path) == before[at] { left.push(path) }
  }

  left
}

test "only the outputs that come out different are replaced" with scenarios {
  with_finished_build(() => {
    write_file("a", "ONE")
    expect left_alone(["out/joined", "out/size", "last"]) == ["out/size", "last"]
    expect all_outputs() == ["ONEtwo", "6", "6"]
  })
}

test "the same output is left alone, whatever its step ran for" with scenarios {
  step = finding("size x; mode x {each("644", "755")}; list x: b") + "in a\n"
  (path, contents) = each(("a", "ONE"), ("b", "new"), ("Wholefile", step + "run sleep"))
  with_project(() => {
    write_file("Wholefile", step)
    expect run_command("").exit_code == 0
    earlier = read_file(".whole/receipts/s")
    write_file(path, contents)
    expect left_alone(["x"]) == ["x"] and read_file(".whole/receipts/s") != earlier
  })
}

test "a step with no usable receipt installs all its outputs" with scenarios {
  is_damaged = each(false, true)
  with_finished_build(() => {
    path = ".whole/receipts/pair"
    if is_damaged { write_file(path, "\{") } else { remove_file(path) }
    expect left_alone(["out/joined", "out/size", "last"]) == ["last"]
  })
}

test "a file is judged by what it holds, and not by its receipt" with scenarios {
  with_finished_build(() => {
    write_file("a", "ONE")
    write_file("out/joined", "ONEtwo")
    write_file("out/size", "")
    expect left_alone(["out/joined", "out/size"]) == ["out/joined"]
    expect all_outputs() == ["ONEtwo", "6", "6"]
  })
}

test "the same bytes are installed if the executable bit differs from my file's" with scenarios {
  (mine, made) = each((0o644, "755"), (0o755, "644"))
  made_before = each("644", "755")
  with_project(() => {
    write_file("Wholefile", one_step("join x; mode x {made_before}"))
    expect run_command("").exit_code == 0
    set_mode("x", mine)
    write_file("Wholefile", one_step("join x; mode x {made}"))
    expect left_alone(["x"]).is_empty()
  })
}

test "a file that's spoiled while its step runs is replaced" with scenarios {
  // The fake shell's paths start at the staging folder, which is three below the project's.
  damage = each(
    "put x on",
    "put x two",
    "mode ../../../x 755",
    "mode ../../../x 0",
    "swap x b",
    "link ../../../twin a; swap x twin",
  )
  with_project(() => {
    write_file("Wholefile", one_step("join x"))
    expect run_command("").exit_code == 0
    write_file("Wholefile", one_step("join x; {damage}"))
    expect left_alone(["x"]).is_empty() and read_file("x") == "one"
  })
}

test "a file that's left alone survives a power cut, though its writer didn't sync it"
    with scenarios {
  output = each("x", "d/x", "new/deep/x")
  with_project(() => {
    write_file("Wholefile", "step s\nin a\nout {output}\nrun join {output}")
    expect run_command("").exit_code == 0
    write_file("a", "new")
    main_host().run_function(() => {
      io.open_to_write("draft", durable: false).add("new")
      io.rename("draft", system.any_path(output), durable: false)
    })

    expect left_alone([output]) == [output]
    main_host().edit_disk(disk => disk.restart(each(0..10)))
    expect read_file(output) == "new" and run_command("").stdout.ends_with("s: up to date\n")
  })
}

test "an output in a folder that can't be listed can be left alone" with scenarios {
  with_finished_build(() => {
    set_mode("out", 0o300)
    write_file("a", "ONE")
    expect left_alone(["out/joined", "out/size"]) == ["out/size"]
  })
}

test "a mode that's new from the step is installed, and my own chmod stays" with scenarios {
  (mine, made, is_left) =
    each((0o644, 0o600, false), (0o640, 0o600, false), (0o600, 0o600, true), (0o400, 0o644, true))
  with_project(() => {
    write_file("Wholefile", one_step("join x; mode x 644"))
    expect run_command("").exit_code == 0
    set_mode("x", mine)
    write_file("Wholefile", one_step("join x; mode x {made.to_radix(8, 3)}; sleep"))
    expect left_alone(["x"]).has("x") == is_left
    expect mode_of("x") == if is_left { mine } else { made }
  })
}

test "with an older receipt, a file is left alone if it has the new mode" with scenarios {
  bit = each("", `,"is_executable":false`)
  mine = each(0o644, 0o600, 0o755)
  with_project(() => {
    plant_older_build(bit)
    write_file("Wholefile", one_step("join x; mode x 644"))
    set_mode("x", mine)
    expect left_alone(["x"]).has("x") == (mine == 0o644) and mode_of("x") == 0o644
  })
}

// A few of each, so that the step and I often choose the same.
table Mode | bits: Int {
  usual    | 0o644
  private  | 0o600
}

type Id = Int where 0 <= it <= 2

table Tag | setting: Str {
  empty   | "k="
  one     | "k=1"
  two     | "k=2"
  other   | "j=1"
  longer  | "k1="
}

type Change = mode(Mode) | user(Id) | group(Id) | tag(Tag) | untag
type Turn = by_me(Change) | by_step(Change) | rerun

// All that a file has, apart from its bytes and its times. Its attributes are sorted.
data Properties { mode: Int, user: Int, group: Int, attributes: List<Text> }

fn Properties.change(edit self, change: Change) {
  match change {
    :mode(mode) => @mode = mode.bits
    :user(id) => @user = id
    :group(id) => @group = id
    :tag(tag) => {
      @attributes.retain(setting => setting.cut('=').0 != tag.setting.cut('=').0)
      @attributes.push(tag.setting)
      @attributes.sort()
    }
    :untag => _ = @attributes.pop()
  }
}

fn properties_of(path: Path) -> Properties {
  main_host().run_function(() => {
    file = io.open(path)
    metadata = file_details.metadata_of(file)
    attributes: List<Text> = file_details.attributes(file).map(bytes => {
      name = bytes.utf8_lossy()
      :ok(value) = FileInfo.get_attribute(file.handle, name) else panic("it was listed")
      "{name.trim_prefix("user.")}={value.utf8_lossy()}"
    })

    Properties {
      mode: metadata.mode,
      user: metadata.user,
      group: metadata.group,
      attributes: attributes.sorted(),
    }
  })
}

// Declares a step s that gives x these properties, in an order that changes with `round`.
fn step_making(made: Properties, round: Int) -> Text {
  var commands: List<Text> = made.attributes.map(setting => "tag x {setting}")
  commands.push("mode x {made.mode.to_radix(8, 3)}")
  if round % 2 == 0 { commands.reverse() }
  commands.push("owner x {made.user} {made.group}")
  one_step("size unused{round}; join x; {commands.join("; ")}") + "step t\nin x\nout y\nrun join y"
}

fn change_by_hand(change: Change) {
  main_host().run_function(() => match change {
    :mode(mode) => file_details.chmod("x", mode.bits)
    :user(id) => file_details.chown("x", id, none)
    :group(id) => file_details.chown("x", none, id)
    :tag(tag) => fake_shell.set_attribute("x", tag.setting)
    :untag => {}  // The fake disk has no call for it.
  })
}

test "with an older receipt, any other owner, group or attribute gets an output installed"
    with scenarios {
  mine: Change? = each(none, :user(1), :group(1), :tag(:empty))
  with_project(() => {
    plant_older_build(`,"is_executable":false,"mode":420`)
    write_file("Wholefile", one_step("join x"))
    made = properties_of("x")
    if mine is some(change) { change_by_hand(change) }
    expect is_up_to_date()
    write_file("Wholefile", one_step("join x; sleep"))
    expect left_alone(["x"]).has("x") == (mine is none) and properties_of("x") == made
  })
}

test "whatever a step changes about its output takes effect, and otherwise my changes stay" (
  turns: [Turn; 8],
) with scenarios {
  with_project(() => {
    var made = Properties { mode: 0o644, user: 0, group: 0, attributes: [] }
    write_file("Wholefile", step_making(made, turns.size))
    expect run_command("").exit_code == 0
    for round, turn in turns {
      if turn is :by_me(change) {
        change_by_hand(change)
        expect run_command("") == printed(["s: up to date", "t: up to date"])
        continue
      }

      (last, had, was) = (made, properties_of("x"), identity("x"))
      if turn is :by_step(change) { made.change(change) }
      write_file("Wholefile", step_making(made, round))
      expect run_command("") == printed([
        "s: running, because its commands changed",
        "s: installed x (same as before)",
        "t: up to date",
      ])

      now = properties_of("x")
      if made.mode != last.mode { expect now.mode == made.mode }
      if made.user != last.user { expect now.user == made.user }
      if made.group != last.group { expect now.group == made.group }
      if made.attributes != last.attributes { expect now.attributes == made.attributes }
      if made == last or made == had { expect identity("x") == was }
      expect now == if identity("x") == was { had } else { made }
    }
  })
}
