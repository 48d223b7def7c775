// Runs one command of a step. This is the only module that starts programs.
import exec
import io
import net
import tasks
import unix
import ./bash_text { one_line }
import ./descriptors { Descriptor }
import ./jobs { JobWatch }
import ./listings
import ./staging
import ./wholefile { Step }

pub data Failed { reason: Text }

// Without pipefail, `generate | gzip` would succeed after `generate` was killed halfway. This goes
// before each line, since the file that BASH_ENV names could undo a flag of bash's.
const stop_at_failure = "builtin set -euo pipefail; "

// Bash ignores how a substitution ended, so `cat <(generate)` succeeds though `generate` was killed
// halfway. This function takes statuses, and has a subshell report one that stands for a kill.
// - A status of 128 + N stands for signal N. SIGPIPE, at 141, only means that no more was wanted.
// - Nothing is sent if a report is waiting already, since more would fill the pipe.
// - The line or its caller may have a function named like a builtin, such as `echo`.
// `set -E` passes the ERR trap, which calls it, on to subshells and functions.
const define_reporter = one_line("""
  _whole_report() \{
    while (($#)); do
      if (($1 > 128 && $1 <= 192 && $1 != 141 && BASH_SUBSHELL)); then
        builtin read -t 0 -u {Descriptor.kills_read.number()} ||
          builtin echo >&{Descriptor.kills_write.number()};
      fi;
      builtin shift;
    done;
  };
  builtin set -E;
  """)

// A pipeline's own status is only its last failure's, so each of its programs' is looked at too.
const report_kills = `_whole_report "$?" "${PIPESTATUS[@]}"`

// How long the line's other processes may outlast its shell. In `head -n 1 <(generate)`, the
// subshell only ends once `generate` has found its pipe closed, which may be as the shell exits.
// In `tee >(sort)`, most of the work is still to do when the shell exits.
fn time_to_follow(line: Str) -> Duration {
  if line.contains(">(") { 10s } else if line.contains("<(") { 100ms } else { 0s }
}

// A line's time to follow isn't for its jobs, so they're listed. If it has none, a job is killed
// like any other leftover.
fn script_for(line: Str) -> Text {
  (on_error, body): (Text, Text) = if time_to_follow(line) > 0s {
    ("{report_kills}; {listings.list_jobs(:error)}", listings.around(line))
  } else {
    (report_kills, line)
  }

  "{stop_at_failure}{define_reporter}builtin trap '{on_error}' ERR; {body}"
}

// Fails if anything was reported. The command's processes have ended, so this doesn't wait.
fn expect_no_kills(reports: net.Conn) {
  var report = List<u8>()
  match Net.read(reports, edit report, 1) {
    :closed => {}
    :ok(_) => fail Failed { reason: "a part of its command was killed" }
    :canceled | :timed_out | :malformed => fail Failed { reason: "the build was interrupted" }
  }
}

fn failure(cause: exec.FailureCause) -> Failed {
  Failed {
    reason: match cause {
      :exited(code) => "its command exited with {code}"
      :killed(signal) => "its command was killed by signal {signal}"
      :output_incomplete => "its command left a process running"
      :needs_terminal => "its command needed the terminal, which it can't use"
      :canceled => "the build was interrupted"
      // A line has no time limit and its output isn't read, so only its start can end in these.
      :file(_) | :not_runnable | :timed_out | :not_utf8 =>
        "its command couldn't be run: \"bash\": {cause}"
    },
  }
}

// Runs beside the line, and kills the jobs that outlive its shell.
fn kill_strays(edit watch: JobWatch) {
  strays = watch.wait_for_strays()
  for group in strays.groups { _ = unix.ProcessControl.signal_group(group, :kill) }
  for job in strays.processes {
    _ = unix.ProcessControl.signal_exact(job.pid, job.start_time, :kill)
  }

  // Returning cancels the run, which may lose the shell's status. So that's only for a line that
  // can't be watched.
  if watch.verdict is not :unknown(_) { _ = tasks.sleep(forever) }
}

fn expect_no_jobs(verdict: jobs.Verdict) {
  match verdict {
    :none_left => {}
    :left => fail failure(:output_incomplete)
    :unknown(reason) => fail Failed { reason: "its command's jobs couldn't be watched: {reason}" }
  }
}

fn open_pipe() -> (net.Conn, net.Conn) {
  match Exec.pipe() {
    :ok(read_end, write_end) => (read_end, write_end)
    :failed(reason) => fail Failed { reason: "its command couldn't be given a pipe: {reason}" }
  }
}

// `root` is the project's absolute path.
fn variables(root: Str, step: Step) -> List<exec.Variable> {
  var given: List<exec.Variable> = [
    exec.Variable { name: "STAGE", value: "{root}/{staging.folder_of(step)}" },
    exec.Variable { name: "OUT", value: "{root}/{staging.path_of(step, step.outputs[0])}" },
  ]
  if step.has_deps {
    given.push(exec.Variable { name: "DEPS", value: "{root}/{staging.list_path(step)}" })
  }

  given
}

// Runs one of the step's lines, and fails unless it succeeded and nothing that it started is still
// running.
pub fn run(line: Str, root: Str, step: Step, lock: io.Lock) {
  claim if succeeds { last exec.run returned ran and ran.status is :exited(0) }
  claim if succeeds { last Net.read returned :closed }

  shared_lock = match Exec.from_file(lock.file, 0) {
    :ok(conn) => conn
    :failed(reason) => fail Failed { reason: "its command couldn't be given the lock: {reason}" }
  }

  (reports, reporter) = open_pipe()
  (listed, lister) = open_pipe()
  options = exec.Start {
    output: :inherit,
    error: :inherit,
    env: variables(root, step),
    // A process that's left behind could go on writing to an output, so it's killed.
    group: :tree(time_to_follow(line)),
    extra_fds: Descriptor.all.map(descriptor => match descriptor {
      :lock => shared_lock.id()
      :kills_write => reporter.id()
      :kills_read => reports.id()
      :listings => lister.id()
    }),
    first_extra_fd: descriptors.first_number,
  }

  // Without --norc, bash would read the user's startup files if the build was started by ssh.
  var words: List<Text> = ["--norc", "-c", "--", script_for(line), "whole"]
  words.extend(step.inputs)
  stop = exec.StopOptions { grace: 2s }
  var watch = JobWatch(listed)
  ended = tasks.cancel_when_with(
    edit watch,
    () => exec.run(exec.any_program("bash", words), options, stop: stop),
    (edit watching) => kill_strays(edit watching),
  ) catch e {
    if e.reason is :canceled and watch.verdict is :unknown(_) { expect_no_jobs(watch.verdict) }
    fail failure(e.reason)
  }

  match ended.status {
    :exited(0) => {}
    :killed(signal) => fail failure(:killed(signal))
    else => fail failure(:exited(ended.code()))
  }

  expect_no_jobs(watch.verdict)
  Net.close(reporter)
  expect_no_kills(reports)
}
