// Tells whether a job that a line's shell started with `&` outlived that shell.
//
// Only bash knows a job from a substitution, so src/listings has it list its jobs. It can't always
// do that as it ends, as after `exec`, so Linux is asked then about those that it listed earlier.
import net
import system
import tasks
import unix
import ./listings { Pid }

// A pid may be reused, so it takes a start time to name one process.
pub data ProcessId { pid: Pid, start_time: Int }

// The jobs' processes that outlived the shell, and the groups that their children may be in.
pub data Strays { processes: List<ProcessId> = [], groups: List<Pid> = [] }

pub type Verdict = none_left | left | unknown(system.FsError)

pub type JobWatch {
  pipe: net.Conn,
  unread: List<u8> = [],
  // The shell's pid, and that of its parent, which adopts its jobs when it ends.
  parents: List<Pid> = [],
  shell: ProcessId? = none,
  listed: Set<ProcessId> = Set(),
  is_exiting: Bool = false,
  pub readonly verdict: Verdict = :none_left,
}

pub fn JobWatch.new(take pipe: net.Conn) -> JobWatch { JobWatch { pipe } }

// Returns none unless the process is running, and is this line's. A listing also has the text of
// each command, which may look like a pid.
fn JobWatch.find(self, pid: Pid) -> ProcessId? {
  match unix.Machine.process(pid) {
    :ok(process) if @parents.any(parent => parent == process.parent) => ProcessId {
      pid,
      start_time: process.start_time else panic("Linux gives every start time"),
    }
    :ok(_) | :failed(:missing) => none
    :failed(reason) => fail reason
  }
}

fn JobWatch.note(edit self, line: [u8]) {
  message = listings.parse(line, is_shell_known: not @parents.is_empty()) else return
  match message {
    :shell(shell, parent) => {
      @parents = [shell, parent].filter_map(pid => pid)
      if shell is some(pid) { @shell = @find(pid) }
    }
    :exiting => @is_exiting = true
    :job(pid) => {
      if @is_exiting { @verdict = :left }
      if @find(pid) is some(process) { @listed.add(process) }
    }
  }
}

const chunk_bytes = 65_536

// Notes each whole line that has arrived, without waiting.
fn JobWatch.catch_up(edit self) {
  while Net.read_some(@pipe, edit @unread, chunk_bytes) is :ok(size) and size > 0 {}
  end = @unread.find_last('\n') else return
  rest = @unread.split_off(end + 1)
  arrived = replace(edit @unread, rest)
  for line in arrived.split('\n') { @note(line) }
}

// Waits for more of the listings. Returns false if it's canceled first.
fn JobWatch.receive(edit self) -> Bool {
  has_more = Net.read(@pipe, edit @unread, chunk_bytes) is :ok(_)
  @catch_up()
  has_more
}

// Returns false if it stopped listening before the shell had ended.
fn JobWatch.listen_until_shell_ends(edit self) -> Bool {
  while @parents.is_empty() {
    if not @receive() { return false }
  }

  var has_ended = true
  if @shell is some(shell) {
    (_, waited) = tasks.race(
      () => {
        while @receive() {}
      } catch e {
        @verdict = :unknown(e)
      },
      () => unix.ProcessControl.wait_for_exit(shell.pid, shell.start_time),
    )
    if waited is :failed(reason) { fail reason }
    has_ended = waited is :exited
  }

  @catch_up()
  has_ended
}

// Waits for the shell to end, sets the verdict, and returns what's left of its jobs.
pub fn JobWatch.wait_for_strays(edit self) -> Strays {
  var strays = Strays {}
  {
    if @listen_until_shell_ends() {
      for job in @listed {
        if @find(job.pid) == job { strays.processes.push(job) }
      }
    }
  } catch e {
    @verdict = :unknown(e)
  }

  if not strays.processes.is_empty() {
    @verdict = :left
    strays.groups = [@parents[0]] + strays.processes.map(job => job.pid)
  }

  strays
}
