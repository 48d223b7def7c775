// The bash that has a line's shell list its jobs to descriptor 22, for src/jobs to read.
//
// Traps won't do. The line could replace them, one on EXIT makes bash lose the signal in
// `job & kill $!`, and one on DEBUG makes `wait -n` miss a finished job. So the jobs are listed at
// the line's end, and before each builtin that can end the shell or drop a job.

// This keeps $?, without failing on it, and stays out of a trace by `set -x`.
pub fn list_jobs(when: Str) -> Text { "\{ _whole_jobs \"$?\" {when} && ((1)); } 2> /dev/null" }

// Prints `exiting` if nothing is left to run that could wait for a job, or start one. A trap on
// EXIT could, so that gets a listing added to its end instead. $1 is the command that would set the
// trap.
const define_exit = `_whole_exit() { if [[ $1 == *\'* ]]; then `
  + `builtin eval "builtin ${1% EXIT}"$'\'\n{ _whole_jobs 0 last; } 2> /dev/null\' EXIT'; `
  + `else builtin echo exiting >&22; fi; }; `

// A subshell's jobs aren't the line's, so this is silent there, apart from an alias's subshell.
const define_lister = `_whole_jobs() { `
  + `if [[ -p /dev/fd/22 && ($BASH_SUBSHELL == 0 || $2$BASH_SUBSHELL == alias1) ]]; then `
  + `case $2 in (exit) _whole_exit "$(builtin trap -p EXIT)" ;; (last) _whole_exit "" ;; esac; `
  + `builtin jobs -lr >&22; fi; builtin return "$1"; }; `

const name_shell = `builtin echo "shell $$ $PPID" >&22; `

fn list_by_function(name: Str) -> Text {
  "builtin declare -F {name} > /dev/null || "
    + "function {name} \{ {list_jobs(name)}; builtin {name} \"$@\"; }; "
}

fn list_by_alias(name: Str) -> Text {
  "builtin shopt -q expand_aliases || builtin unalias -a; builtin shopt -s expand_aliases; "
    + "builtin alias builtin='builtin ' command='command ' {name}='{name} `{list_jobs("alias")}`'; "
}

// Whether the line may run this builtin in a way that no function can stand in for. That's always
// so of `exec`, since a function would undo the redirections of `exec > file`.
fn needs_alias(line: Str, name: Str) -> Bool {
  // An alias would make the line's own function of that name a syntax error.
  if " {line}".replace(";", " ").replace(" (", "(").contains(" {name}()") { return false }
  if name == "exec" {
    line.contains(name) or (line.has('&') and (line.contains(". ") or line.contains("source ")))
  } else {
    ["builtin {name}", "command {name}", "-o posix"].any(words => line.contains(words))
  }
}

// Returns a script that runs `line` and lists its jobs.
pub fn around(line: Str) -> Text {
  var script = define_exit + define_lister + name_shell
  script.add(list_by_function("disown") + list_by_function("kill"))
  script.add("if [[ -o posix ]]; then {list_by_alias("exit")}else {list_by_function("exit")}fi; ")
  for name in ["exec", "exit", "disown"] {
    if needs_alias(line, name) { script.add(list_by_alias(name)) }
  }

  quoted = line.replace("'", `'\''`)
  "{script}builtin eval -- '{quoted}'; {list_jobs("exit")}"
}
