# Notes

## Open questions
- Should an absolute path in the staging folder, such as `$STAGE/own.h`, tie a step to the project's
  place? It goes through the project's folder, but it's ignored in every other way, so I took it not to.

## Rules that must always hold
1. A file that was cut short, by a kill or anything else, never looks up to date. README.md says
   which failures a command can hide from this.
2. A step whose command fails or is stopped leaves my old outputs as they were.
3. A step with several outputs counts as finished only when all of them match its receipt.
4. If an input changes while a step runs, the result is thrown away. That holds for a found input too,
   even on the run that first finds it, within README.md's limits.
5. No step runs on a declared output whose own step isn't finished, and nothing that was made from an
   unfinished step's output is installed, whether that input was declared or found. A declared hard
   link to an output counts as a source, as README.md says, and so does a found one if that output
   can't be looked at.
6. A step whose receipt matches isn't run, so a rebuilt output with the same bytes triggers nothing.
7. I'm told why each step runs, and the reason is true.
8. A background job that's still running when its line ends never gets an output installed, and my
   old outputs stay as they were. README.md says which leftovers can't be told from a substitution.
9. When a command fails, the reason that I'm given is true.
10. An output that has lost or gained its executable bit since its receipt recorded it never looks up
    to date, and rebuilding it with the same bytes triggers no later step.
11. A step is never up to date if a file that its last finished run listed is gone, or has other bytes
    than that run read, or was named by an absolute path through the project's folder, which is now
    elsewhere. A receipt from before places were recorded still stands.
12. When a step that has a receipt runs again and brings me nothing new in an output, my file keeps
    its inode and its time.
13. An output that comes out different is always installed, even if that's only in its mode, owner,
    group or extended attributes.

## Other rules
- Steps run one at a time. After a failure, those that don't need the failed step still run.
- A voided step counts as failed, and isn't tried again until the next build.
- A `touch`, a `chmod` or a new hard link of an input during a step voids it, since an edit that was
  undone looks just the same. So does a swap of any link or folder on its path, even if it's put back.
- Three changes to an input aren't seen if they're undone before the step ends: a mount, a folder's
  move by another machine on a network disk, and a write through a shared memory map of a file that's
  another user's or isn't on a local disk, as on tmpfs.
- Making other files in an input's folders doesn't void a step, unless inotify can't watch them or
  loses events. Then it does if both a folder and its parent changed, since that looks like a swap.
- Each `run` line has its own shell, with no standard input. It fails if it leaves a process running,
  and that process is killed. If its shell failed too, that's the reason that's given.
- If a line has `<(`, its processes first get 100 ms to end, and with `>(` they get 10 s. Its shell's
  own jobs, from `&` or `coproc`, get none. If one is left, the rest are killed with it, though one
  that's in neither the line's process group nor a job's still gets its time.
- Such a line runs under `eval`, and lists its jobs to descriptor 22, through functions or aliases
  named `exit`, `exec`, `disown` and `kill`. It should leave those be, and may find aliases turned on.
  If its shell dies with no listing, as of an unset variable, its jobs get that time too before
  they're killed, and the step still fails.
- A command can't use the terminal, so one that asks for a password there fails its step.
- Only a kill counts inside `$(…)`, `<(…)` or `>(…)`, so `cat <(diff a b)` works. An ordinary status
  there isn't noticed, even for a full disk, or for a kill that `timeout` or `xargs` turns into one.
- A line that hides how a program ended can install half an output, as README.md's table says.
- A status from 129 to 192 in a substitution counts as a kill, apart from SIGPIPE's 141. Seeing it
  takes bash's ERR trap and descriptors 20 and 21, and the lock takes 19, so a command should leave
  those be, and have no function named `builtin`.
- A line's shell reads the file that `BASH_ENV` names, before its options are set, and no other
  startup file.
- A step's inputs are its commands' arguments, so their names have to fit Linux's limit on those.
- Reordering a step's inputs or outputs runs it again, and so does renaming the step.
- Inputs and outputs are regular files. An input may be behind a link. An output may not, and a
  folder or a link in its place fails the step and is left alone.
- Of an output's mode, only its owner's executable bit counts toward being up to date, and none of an
  input's does between builds. Later steps and `(same as before)` go by bytes alone.
- A receipt that doesn't record that bit still stands, and is judged by bytes alone until its step
  next runs.
- An output has to be on the same file system as `.whole`, since it's installed by a rename.
- An input that's another step's output has to be spelled as that step spells it, or its step fails.
- My file is left alone only if it has the new bytes both before the step's commands and after them.
  That goes by the file, while `(same as before)` goes by the receipt. So one that was edited by hand
  is replaced, unless the step now makes just that, even for an output that's newly declared.
- It also needs the new executable bit. The rest of its mode, its owner, its group and its set of
  extended attributes may each differ only if the step made the same of that as last time. If an older
  receipt doesn't record one of them, any difference in that one has the output installed.
- An output that's installed has only what its step gave it, so all my own changes to the old file go.
- A file that's left alone is synced to the disk, as an installed one is, and keeps its hard links.
- An output that's no longer declared is left where it is.
- Anything else that a command leaves in its staging folder is discarded, and so are its folders' modes.
  A read-only one doesn't stop an output from being installed, though it does bind the step's commands.
- A kill or a disk fault during installation can leave some outputs old and some new, each whole. The
  next build runs that step again.
- A second build in the same folder waits for the first, and for any command of a killed build that's
  still running. So a command mustn't run `whole` in its own project.
- At Ctrl-C, SIGTERM or SIGHUP, the running command gets SIGTERM and two seconds to end.
- A step whose input has only just changed starts up to 20 ms late, or 2 s on a file system with
  coarse times, so that a further edit can't share that change's time.
- An input that some program has open for writing is synced to the disk before it's read. If it
  changed in the last minute, each step that needs it reads it afresh.
- In `$DEPS`, a continued line is joined by a blank and has its first line's number. A comment may be
  indented or continued, a rule may have no target, and a carriage return is part of a name.
- A listed path that can't be read, or is in `/proc`, fails its step with the system's reason.
- A folder or a link in the place of `$DEPS` counts as not writing it. An empty list is fine.
- A listed path is in the staging folder if it ends up there, even if the file is gone. One that only
  passes through, by a link or `..`, is a found input, and is spelled as it stands once it has left.
- The project's place is its path with links resolved, and a listed path counts as going through it
  even by a link, or if it leaves again. A relative one doesn't, unless it passes through the staging
  folder and is then spelled as an absolute one.
- A found input that I'm no longer allowed to read is a cause too: `input PATH can't be read`.
- A recorded input that the new run doesn't list may change during that run. If it's listed and
  was removed, it "changed while it ran", while a newly found one "isn't a file".
- A found input counts as an output if it's a hard link to one, or if that output is missing or is
  the step's own.
- When `deps` is removed, what the receipt recorded still gives its causes.
- A newly found input voids its step if it changed in the minute before the step began and a program
  still has it open for writing, since a write through a memory map might not show. The reason is
  `input PATH is open for writing, and may have changed while it ran`.
- If it may have been in the middle of one long write, by README.md's rule, the reason is
  `input PATH is large and had only just changed, so it may have changed while it ran`. That rule
  spares another name for a declared or recorded input, which was read beforehand.
- A step with `deps` starts up to one tick of the disk's clock late, which is 10 ms at most, or 2 s on
  a file system with coarse times.
