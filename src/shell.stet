// Runs one command of a step. This is the only module that starts programs.
import exec
import io

pub data Failed { reason: Text }

// Runs `line`, and fails unless it succeeded and nothing that it started is still running.
// `stage` is the staging folder's absolute path.
pub fn run(line: Str, stage: Str, first_output: Str, inputs: [Text], lock: io.Lock) {
  claim if succeeds { last exec.run returned ran and ran.status is :exited(0) }

  shared_lock = match Exec.from_file(lock.file, 0) {
    :ok(conn) => conn
    :failed(reason) => fail Failed { reason: "its command couldn't be given the lock: {reason}" }
  }

  options = exec.Start {
    output: :inherit,
    error: :inherit,
    env: [
      exec.Variable { name: "STAGE", value: stage },
      exec.Variable { name: "OUT", value: "{stage}/{first_output}" },
    ],
    // A process that's left behind could go on writing to an output, so it's killed.
    group: :tree(0s),
    // If this program is killed, the next build has to wait until the command's processes are gone,
    // or they could write into its staging folder. So they hold the lock too, at a number that's
    // above the ones that scripts redirect.
    extra_fds: [shared_lock.id()],
    first_extra_fd: 19,
  }

  // Without pipefail, `generate | gzip` would succeed after `generate` was killed halfway.
  var words: List<Text> = ["-euo", "pipefail", "-c", "--", line, "whole"]
  words.extend(inputs)
  stop = exec.StopOptions { grace: 2s }
  ended = exec.run(exec.any_program("bash", words), options, stop: stop) catch e {
    fail Failed {
      reason: match e.reason {
        :output_incomplete => "its command left a process running"
        :canceled => "the build was interrupted"
        else => "its command couldn't be run: {e}"
      },
    }
  }

  match ended.status {
    :exited(0) => {}
    :killed(signal) => fail Failed { reason: "its command was killed by signal {signal}" }
    else => fail Failed { reason: "its command exited with {ended.code()}" }
  }
}
