// Has a line's shell list its jobs, and reads what it sends. src/jobs judges the line by that.
//
// Traps won't do. The line could replace them, one on EXIT makes bash lose the signal in
// `job & kill $!`, and one on DEBUG makes `wait -n` miss a finished job. So the jobs are listed at
// the line's end, and before each builtin that can end the shell or drop a job.
import ./bash_text { one_line }
import ./descriptors { Descriptor }

pub type Pid = Int where it > 1

// What the shell sends, a line at a time.
pub type Message =
  // `shell 123 120` comes first, with the shell's own pid and its parent's.
  | shell(pid: Pid?, parent: Pid?)
  // `exiting` says that nothing is left to run that could wait for a job, or start one. So any job
  // that's listed after it outlives the shell.
  | exiting
  // A running job's process, as `jobs -l` lists it. Its first is `[1]+ 123 Running gen`, and each
  // other is `124 | sort &`.
  | job(Pid)

fn parse_pid(word: [u8]) -> Pid? { Pid.of(try word.to_int()) }

// A listing also has the text of each job, so a line may be no message, or only look like one.
pub fn parse(line: [u8], is_shell_known: Bool) -> Message? {
  words = line.words().list()
  if words is ["shell", pid, parent] and not is_shell_known {
    :shell(parse_pid(pid), parse_pid(parent))
  } else if line == "exiting" {
    :exiting
  } else {
    :job(try words.first_items(2).filter_map(parse_pid).first())
  }
}

// Why the jobs are being listed. The bash below is given its name, which isn't sent.
pub type Occasion =
  // The line has ended, or calls `exit`. This sends `exiting`, unless there's a trap on EXIT. That
  // could still wait for a job or start one, so it gets a `last` listing added to its end.
  | exit
  | last    // The trap on EXIT has ended. This sends `exiting`.
  | alias   // A builtin is about to run by way of an alias, which has to list from a subshell.
  | error   // A command has failed, which may end the shell.
  | disown  // The line calls `disown`, which hides a job from later listings.
  | kill    // The line calls `kill`, which may end the shell.

const pipe = Descriptor.listings.number()

// Returns a command that lists the jobs. It keeps $?, without failing on it, and stays out of a
// trace by `set -x`.
pub fn list_jobs(occasion: Occasion) -> Text {
  "\{ _whole_jobs \"$?\" {occasion.name} && ((1)); } 2> /dev/null"
}

// $1 is `trap -- 'CODE' EXIT`. This sets that trap again, with a listing on a new line after CODE.
const extend_exit_trap = `builtin eval "builtin ${1% EXIT}"$'\'\n{ _whole_jobs 0 `
  + Occasion.last.name
  + `; } 2> /dev/null\' EXIT'`

// $1 is what `trap -p EXIT` printed, which has a quote if there's such a trap.
const define_exit = one_line("""
  _whole_exit() \{
    if [[ $1 == *\\'* ]]; then
      {extend_exit_trap};
    else
      builtin echo exiting >&{pipe};
    fi;
  };
  """)

// $1 is the status to return, and $2 is the occasion. A subshell's jobs aren't the line's, so this
// is silent there, apart from an alias's subshell. It's also silent if the line has reused the
// descriptor for a file.
const define_lister = one_line("""
  _whole_jobs() \{
    if [[ -p /dev/fd/{pipe} && ($BASH_SUBSHELL == 0 || $2$BASH_SUBSHELL == alias1) ]]; then
      case $2 in
        (exit) _whole_exit "$(builtin trap -p EXIT)" ;;
        (last) _whole_exit "" ;;
      esac;
      builtin jobs -lr >&{pipe};
    fi;
    builtin return "$1";
  };
  """)

const name_shell = "builtin echo \"shell $$ $PPID\" >&{pipe}; "

// Stands in for the builtin that the occasion is named after, unless a function does already.
fn list_by_function(occasion: Occasion) -> Text {
  name = occasion.name
  "builtin declare -F {name} > /dev/null || "
    + "function {name} \{ {list_jobs(occasion)}; builtin {name} \"$@\"; }; "
}

// Has this builtin list the jobs as its words are expanded. If aliases were off, any others are
// dropped first. The blank after `builtin` and `command` has bash expand the next word too.
fn list_by_alias(name: Str) -> Text {
  "builtin shopt -q expand_aliases || builtin unalias -a; builtin shopt -s expand_aliases; "
    + "builtin alias builtin='builtin ' command='command ' {name}='{name} `{list_jobs(:alias)}`'; "
}

// Whether the line may run this builtin in a way that no function can stand in for. That's always
// so of `exec`, since a function would undo the redirections of `exec > file`.
fn needs_alias(line: Str, name: Str) -> Bool {
  // An alias would make the line's own function of that name a syntax error.
  if " {line}".replace(";", " ").replace(" (", "(").contains(" {name}()") { return false }
  if name == "exec" {
    line.contains(name) or (line.has('&') and (line.contains(". ") or line.contains("source ")))
  } else {
    ["builtin {name}", "command {name}", "-o posix"].any(words => line.contains(words))
  }
}

// Returns a script that runs `line` and lists its jobs.
pub fn around(line: Str) -> Text {
  var script = define_exit + define_lister + name_shell
  script.add(list_by_function(:disown) + list_by_function(:kill))

  // In POSIX mode, a function can't be named `exit`.
  script.add("if [[ -o posix ]]; then {list_by_alias("exit")}else {list_by_function(:exit)}fi; ")
  for name in ["exec", "exit", "disown"] {
    if needs_alias(line, name) { script.add(list_by_alias(name)) }
  }

  quoted = line.replace("'", `'\''`)
  "{script}builtin eval -- '{quoted}'; {list_jobs(:exit)}"
}
