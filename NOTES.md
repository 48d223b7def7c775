# Notes

## Rules that must always hold
These hold within the limits that README.md lists.

1. A file that was cut short, by a kill or anything else, never looks up to date.
2. A step whose command fails, is stopped or leaves a background job running installs nothing, and
   leaves my old outputs as they were.
3. A step is up to date only if all of it matches its receipt: every output's bytes and executable
   bit, the bytes of every declared or found input, and the project's place if the step depends on it.
4. A step that matches its receipt isn't run, so an output that's rebuilt with the same bytes triggers
   no later step.
5. If a declared or found input changes while a step runs, the result is thrown away, even on the run
   that first finds it.
6. No step runs on a declared output whose own step isn't finished, and nothing that was made from an
   unfinished step's output is installed, whether that input was declared or found.
7. I'm told why each step runs or fails, and the reason is true.
8. An output that comes out different is always installed, even if that's only in its mode, owner,
   group or extended attributes. If a step has a receipt and brings me nothing new in an output, my
   file keeps its inode and its time.

## Other rules

### Builds and receipts
- Steps run one at a time. After a failure, those that don't need the failed step still run.
- A voided step counts as failed, and isn't tried again until the next build.
- A second build in the same folder waits for the first, and for any command of a killed build that's
  still running.
- At Ctrl-C, SIGTERM or SIGHUP, the running command gets SIGTERM and two seconds to end.
- Reordering a step's inputs or outputs runs it again, and so does renaming the step.
- Of an output's mode, only its owner's executable bit counts toward being up to date, and none of an
  input's does between builds. Later steps and `(same as before)` go by bytes alone.
- An older receipt that lacks the executable bit or the project's place still stands, and is judged
  without it until its step next runs.

### Commands
- Each `run` line has its own shell, with no standard input. It reads the file that `BASH_ENV` names,
  before its options are set, and no other startup file.
- A process that a line leaves running is killed. If its shell failed too, that's the reason given.
- A job from `coproc` counts as one from `&`. If a job is left, the line's other processes are killed
  with it, though one that's in neither the line's process group nor a job's still gets its time.
- A line with `<(` or `>(` runs under `eval`, and may find aliases turned on. If its shell dies without
  listing its jobs, as of an unset variable, they get the substitutions' time before they're killed,
  and the step still fails.
- A status from 129 to 192 inside `$(…)`, `<(…)` or `>(…)` counts as a kill, apart from SIGPIPE's 141.

### Inputs
- Inputs are regular files, and may be behind a link.
- Making other files in an input's folders doesn't void a step, within README.md's limits.
- A `touch`, a `chmod` or a new hard link of an input during a step voids it, since an edit that was
  undone looks just the same. So does a swap of any link or folder on its path, even if it's put back.
- A step whose input has only just changed starts up to 20 ms late, so that a further edit can't share
  that change's time. A step with `deps` also waits for one tick of the disk's clock, which is 10 ms at
  most. Each wait is 2 s on a file system with coarse times.
- An input that some program has open for writing is synced to the disk before it's read. If it
  changed in the last minute, each step that needs it reads it afresh.

### Found inputs
- In `$DEPS`, a continued line is joined by a blank and has its first line's number. A comment may be
  indented or continued, a rule may have no target, and a carriage return is part of a name.
- A folder or a link in the place of `$DEPS` counts as not writing it. An empty list is fine.
- A listed path that can't be read, or is in `/proc`, fails its step with the system's reason.
- A listed path is in the staging folder if it ends up there, even if the file is gone, and then it
  doesn't tie the step to the project's place. One that only passes through, by a link or `..`, is a
  found input, and is spelled as it stands once it has left.
- The project's place is its path with links resolved, and a listed path counts as going through it
  even by a link, or if it leaves again. A relative one doesn't, unless it passes through the staging
  folder and is then spelled as an absolute one.
- A found input counts as an output even if that output is missing, or is the step's own.
- A recorded input that I'm no longer allowed to read is a cause: `input PATH can't be read`.
- A recorded input that the new run doesn't list may change during that run. If it's listed and
  was removed, it "changed while it ran", while a newly found one "isn't a file".
- When `deps` is removed, what the receipt recorded still gives its causes.
- A newly found input voids its step if it changed in the minute before the step began and a program
  still has it open for writing, since a write through a memory map might not show. The reason is
  `input PATH is open for writing, and may have changed while it ran`.
- If it may have been in the middle of one long write, by README.md's rule, the reason is
  `input PATH is large and had only just changed, so it may have changed while it ran`. That rule
  spares another name for a declared or recorded input, which was read beforehand.

### Outputs
- An output is a regular file, and may not be behind a link. A folder or a link in its place fails the
  step and is left alone.
- My file is left alone only if it has the new bytes both before the step's commands and after them.
  That goes by the file, while `(same as before)` goes by the receipt. So one that was edited by hand
  is replaced, unless the step now makes just that, even for an output that's newly declared.
- If an older receipt doesn't record an output's mode, owner, group or attributes, any difference from
  my file in that one has the output installed.
- An output that's installed has only what its step gave it, so all my own changes to the old file go.
- A file that's left alone is synced to the disk, as an installed one is, and keeps its hard links.
- An output that's no longer declared is left where it is.
- Anything else that a command leaves in its staging folder is discarded, and so are its folders' modes.
  A read-only one doesn't stop an output from being installed, though it does bind the step's commands.
