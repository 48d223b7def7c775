# Notes

## Open questions
- **Is an input that was only touched during a step "changed"?** It's taken to be. An edit that was
  undone before the step ended looks just the same, and the command may have read the edited bytes.
  So a `touch`, a `chmod` or a new hard link during the step voids it too.
- **How far does "an input that changes" reach?** It covers the file, and every link and folder
  that its path goes through, even if one is swapped and put back within the step. Three things
  leave no trace if they're undone before the step ends: a mount, a folder's move by another machine
  on a network disk, and a write through a shared memory map of a file that's another user's or isn't
  on a local disk, as on tmpfs.
- **Should any failure inside `$(…)`, `<(…)` or `>(…)` fail the step?** Only a kill is taken to, so
  that `echo "$(grep -c x a)"` and `cat <(diff a b)` still work. A program there that stops halfway
  with an ordinary status isn't noticed. That includes a full disk, and a kill that `timeout` or
  `xargs` turns into such a status.
- **Should a kill fail the step even where the line lets a failure pass?** It's taken not to, as in
  `gen && more; rest`, `cat <(gen) && more`, `gen & wait` or a script that goes on, so these can
  install half an output. Seeing every kill would take tracing each process, and would fail commands
  that stop their own helpers.
- **Should a command be able to use the terminal?** It's taken not to, so one that asks for a
  password there fails its step.
- **Does "byte for byte the same" cover a file's mode?** It's taken not to. A receipt holds only
  checksums, so a `chmod` between runs rebuilds nothing.

## Rules that must always hold
1. A file that was cut short, by a kill or anything else, never looks up to date. README.md says
   which failures a command can hide from this.
2. A step whose command fails or is stopped leaves my old outputs as they were.
3. A step with several outputs counts as finished only when all of them match its receipt.
4. If an input changes while a step runs, the result is thrown away.
5. No step runs on an output whose own step isn't finished.
6. A step whose receipt matches isn't run, so a rebuilt output with the same bytes triggers nothing.
7. I'm told why each step runs, and the reason is true.

## Other rules
- Steps run one at a time. After a failure, those that don't need the failed step still run.
- A voided step counts as failed, and isn't tried again until the next build.
- Making other files in an input's folders doesn't void a step, unless inotify can't watch them or
  loses events. Then it does if both a folder and its parent changed, since that looks like a swap.
- Each `run` line has its own shell, with no standard input. It fails if it leaves a process running,
  and that process is killed. If the line has `<(`, its processes first get 100 ms to end, and with
  `>(` they get 10 s.
- A status from 129 to 192 in a substitution counts as a kill, apart from SIGPIPE's 141. Seeing it
  takes bash's ERR trap and descriptors 20 and 21, and the lock takes 19, so a command should leave
  those be, and have no function named `builtin`.
- A line's shell reads the file that `BASH_ENV` names, before its options are set, and no other
  startup file.
- A step's inputs are its commands' arguments, so their names have to fit Linux's limit on those.
- Reordering a step's inputs or outputs runs it again, and so does renaming the step.
- Inputs and outputs are regular files. An input may be behind a link. An output may not, and a
  folder or a link in its place fails the step and is left alone.
- An output has to be on the same file system as `.whole`, since it's installed by a rename.
- An input that's another step's output has to be spelled as that step spells it, or its step fails.
- An output that was edited by hand is replaced. One that's no longer declared is left where it is.
- Anything else that a command leaves in its staging folder is discarded.
- A kill or a disk fault during installation can leave some outputs old and some new, each whole. The
  next build runs that step again.
- A second build in the same folder waits for the first, and for any command of a killed build that's
  still running. So a command mustn't run `whole` in its own project.
- At Ctrl-C, SIGTERM or SIGHUP, the running command gets SIGTERM and two seconds to end.
- A step whose input has only just changed starts up to 20 ms late, or 2 s on a file system with
  coarse times, so that a further edit can't share that change's time.
- An input that some program has open for writing is synced to the disk before it's read.
