// Stands in for bash on a simulated machine. A command is a list of these, with ; between them:
//
//     join OUTPUT      writes the inputs, one after another, to the staged output
//     cat PATH OUTPUT  copies any file there
//     size OUTPUT      writes their total size there
//     put PATH TEXT    writes to a file of the project, which a command shouldn't do
//     time OUTPUT      writes the time there, in milliseconds
//     mode OUTPUT N    sets the staged output's mode, in octal
//     owner OUTPUT U G sets its user and group, by number
//     tag OUTPUT K=V   sets its extended attribute user.K
//     swap A B         exchanges two files, folders or links, by three renames
//     link OUTPUT TO   makes a symbolic link there
//     list WORD...     writes the words to $DEPS as one line, if the step has deps
//     copy-list PATH   copies a file to $DEPS
//     sleep            waits for a second
//     fail             exits with 3
import file_details
import io
import system
import tasks
import unix { FileControl }

// Writes in two halves and syncs neither, so that a kill or a power loss can leave a part.
fn write_slowly(path: Str, contents: [u8]) {
  file = io.open_to_write(system.any_path(path), durable: false)
  file.resize(0)
  file.add(contents[..contents.size / 2])
  file.add(contents[contents.size / 2..])
}

pub fn swap_names(first: Str, second: Str) {
  for (from, to) in [(first, "aside"), (second, first), ("aside", second)] {
    io.rename_new(system.any_path(from), system.any_path(to), durable: false)
  }
}

fn joined(inputs: [Text]) -> List<u8> { inputs.flat_map(path => io.read(system.any_path(path))) }

fn write_list(contents: [u8]) {
  if Env.get("DEPS") is some(path) { write_slowly(path, contents) }
}

fn number(digits: Str) -> Int { digits.to_int() else panic("it's a number") }

pub fn set_attribute(path: Str, setting: Str) {
  (name, some(value)) = setting.cut('=') else panic("an attribute has a value")
  file = io.open_to_write(system.any_path(path), durable: false)
  if FileControl.set_attribute(file.handle, "user.{name}", value) is :failed(reason) {
    fail file.error(reason)
  }
}

fn interpret(line: Str, inputs: [Text]) -> u8 {
  stage = Env.get("STAGE") else panic("every command gets STAGE")
  for command in line.split(';') {
    match command.words().list() {
      ["join", output] => write_slowly("{stage}/{output}", joined(inputs))
      ["cat", path, output] => write_slowly("{stage}/{output}", joined([path]))
      ["size", output] => write_slowly("{stage}/{output}", "{joined(inputs).size}")
      ["put", path, text] => write_slowly(path, text)
      ["time", output] => write_slowly("{stage}/{output}", "{Clock.now().ms()}")
      ["mode", output, digits] => file_details.chmod(
        system.any_path("{stage}/{output}"),
        digits.parse_digits(8) else panic("a mode is octal"),
      )
      ["owner", output, user, group] =>
        file_details.chown(system.any_path("{stage}/{output}"), number(user), number(group))
      ["tag", output, setting] => set_attribute("{stage}/{output}", setting)
      ["swap", first, second] => swap_names(first, second)
      ["link", output, target] =>
        file_details.make_symlink(system.any_path(target), system.any_path("{stage}/{output}"))
      ["list", ..] => write_list(command.trim().trim_prefix("list").replace("$STAGE", stage))
      ["copy-list", path] => write_list(joined([path]))
      ["sleep"] => _ = tasks.sleep(1s)
      ["fail"] => return 3
      else => panic("unknown command")
    }
  }

  0
}

pub fn run(_program: Str) -> u8 {
  words: List<Text> = Env.args().map(word => "{word}")
  line = words[3].cut_text(" ERR; ").1 else panic("every line follows a trap")
  interpret(line, words[5..]) catch _ { 1 }
}
