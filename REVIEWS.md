# Reviews

## 2027-01-07, of 4acfa42

Tried on the built program: odd and non-UTF-8 names, g++'s and ld's own lists, headers edited just
before and during a step, modes and owners of outputs that come out the same, about 70 ways for a line
to fail or be killed, `kill -9`, `nohup`, full and closed streams, two builds at once, a project
inside another, a copied project, tmpfs, 10,000 outputs in a step, and 6,000 steps. Not tried: another
user's or an unreadable file, a network disk, a mount, a clock that's set back, and a power cut.

### Bugs

**1. An output with the same bytes and mode, but a new owner, group or capability, is never installed.**
With any file `a`, build this:

    step s
      in  a
      out x
      run cp a "$OUT"; chmod 640 "$OUT"

Add `; chgrp 34 "$OUT"` to the line (any other group of yours will do), and build again.

- Right: `x` has group 34. "An output that comes out different is always installed" (the ticket, and
  rule 13), and NOTES.md installs a new mode for the reason that an added `chmod` must take effect.
  At 89f4324, before outputs were left alone, an added `chgrp` or `setcap` took effect.
- Seen: `s: installed x (same as before)` and exit code 0, but `x` is still readable by its old group
  and not by the new one. The next build says `s: up to date`. It takes `rm x` to get the new file.
- The same goes for `chown`, extended attributes and `setcap cap_net_raw+ep "$OUT"`. It also keeps
  rights that the step has dropped: take the `setcap` out, and `x` still has the capability. Put
  `chown 12 "$OUT"` before a `chmod 4755 "$OUT"`, and `x` stays setuid root.

**2. If a found input has a hard link, a build's time grows with the square of its steps.**
Declare these for N from 1 to 6,000, where `list` names one header, and give that header a second
name by `ln`, as a `cp -al` backup or a package store does. The link has nothing to do with any output.

    step sN
      in  src/N.c
      out build/obj/N.o
      deps
      run cp "$1" "$OUT"
      run cp list "$DEPS"

- Right: about the time that it takes without the link, since the work is the same.
- Seen, in single runs:

  | Build | No link | With the link |
  |-|-|-|
  | first, 1,000 steps | 16 s | 19 s |
  | first, 2,000 steps | 32 s | 47 s |
  | first, 6,000 steps | 88 s | 196 s |
  | all 6,000 again, for changed commands | 82 s | 362 s |

### For the owner to decide

Each of these was seen. The first four aren't in README.md or NOTES.md in so many words.

- **A copied project goes on watching the original's headers.** Build with `cc -I"$PWD/inc" -MD …`,
  `cp -a` the project, and edit the copy's header. The copy is `up to date`, with the old output.
- **`|| exit 1` hides a kill.** `cat <(gen) > "$OUT" || exit 1` and `cat <(gen || exit 1) > "$OUT"`
  install half an output, though both fail without the `|| exit 1`. README.md's table has the reason,
  but not this form, which people add to be safer.
- **A build with nothing to do is slow for C++.** 3,000 steps that share 299 system headers took 32 to
  37 s to say `up to date`. Reading every header and receipt once takes under 1 s. Declared inputs
  are as slow.
- **A source that's hard-linked to its copy stops a `deps` step.** One step copies `a.c` to `dist/a.c`,
  and the two are then linked, as a tool that merges duplicates does. A step with `in a.c` that
  compiles it fails: `input a.c is made by step copy, and has to be declared`. Running `copy` again
  doesn't end that, since its output is left alone.

The rest are limits that README.md or NOTES.md gives, and that could hurt.

- **Half an output is installed, and is then up to date,** for each row of README.md's table, for
  `echo "$(gen)"` where `gen` exits with 1, for `(gen &)` on a line with `<(`, and for a kill in a
  substitution after the line has set its own ERR trap.
- **A stale output is up to date** after a new header hides an old one, after a variable changes, when
  an input is a hard link to an output that's since been replaced, and when an input is an output
  that's since been renamed in the Wholefile.
- **So is one whose input was written through a memory map during its step:** on tmpfs if the write
  is undone, and on ext4 if the input is newly found and its writer closes it. In the second case the
  input keeps its new bytes, and the receipt has them too, though the output was made from the old.
- **A step can be voided in every build, for an input that never changed.** If its command makes and
  removes a file in both `p` and `p/q`, and finds `p/q/h`, it's told that `p/q/h changed while it ran`.
- **A private output that's opened up stays so.** If the step does `chmod 600` and the file later
  becomes 644, running the step again leaves it at 644.
- **With a receipt from before modes were recorded,** my own `chmod 600` gets the same output
  replaced, with a new inode, a new time and mode 644. A new umask replaces it with any receipt.
- **A failed command that wrote to an output's real path** leaves that file damaged until its step
  next succeeds.
- **A command that runs `whole` in its own project** waits until it's stopped.

## 2027-01-07, of d57bdc5

This looked where the review above didn't. Tried on the built program: unreadable and read-only files
and folders (as root without its rights to override modes), an input that's still being written as a
build starts, commands that outlive `kill -9`, a terminal, a stopped and resumed build, a file that
becomes a folder, junk in a staging folder, odd project paths, 34 lines against plain bash, 100,000
found inputs, a plan of 100,000 steps, and a limit of 256 open files. Not tried: another user's file,
a network disk, a mount, a clock that's set back, and a power cut.

### Bugs

**1. An output made from half of a newly found input is installed, and is then up to date.**
It happens if one long `write` to that input is under way as the step begins, and its writer has
closed the file by the step's end. `sleep` stands for the rest of the step's work:

    step s
      out x
      deps
      run wc -c < data > "$OUT"; echo "x: data" > "$DEPS"; sleep 3

    $ dd if=/dev/zero of=data bs=1G count=1 & until [ -s data ]; do :; done; whole; wait; whole

- Right: the result is voided, or at least the second build runs the step. `data` grew while the step
  ran, and rules 4 and 11 cover that "even on the run that first finds it". None of README.md's three
  limits applies, since there's no memory map, no swapped folder and no other clock.
- Seen: `s: installed x`, and then `s: up to date`. `x` says 23068672, though `data` has 1073741824
  bytes, and the receipt has the checksum of all of them. A step like this went wrong in all 8 runs,
  one of them on tmpfs. Python's `f.write(big)` as the writer does it too.
- With `cp data "$OUT"` as the command and a write of 300 MB, a copy that was cut short was installed
  and up to date in 3 runs of 5.
- With `in data`, the step is rightly voided. But so is a later step with `in data` that begins well
  after the write has ended, and it's told that `input data changed while it ran`.

**2. A step that leaves an output in a read-only staging folder always fails, and is half installed.**
Run this as anyone who's bound by file modes. `pkg.tar` has the file `pkg/f`, in a folder with mode
555, as an archive of a read-only tree does. The project has an old `list`, and no `pkg`.

    step s
      in  pkg.tar
      out list pkg/f
      run tar tf pkg.tar > "$STAGE/list"
      run tar xf pkg.tar -C "$STAGE"

- Right: both outputs are installed, as they are for root. The commands succeeded and wrote both, and
  SPEC.md says that successful results are installed. No documented limit rules this out.
- Seen: `s: failed, because .whole/stage/s/pkg/f: access is denied`, in every build. By then the old
  `list` has been replaced, and `pkg` is empty. NOTES.md allows such a mix only after a kill or a disk
  fault. The path in the message is gone by the time that it can be looked at.
- `cp -a ro/. "$STAGE"`, from a read-only folder, fails the same way.

**3. A step that's up to date is run for a false reason, and fails, because of an unrelated output.**
As anyone who's bound by file modes, with any file `h`, run `ln h h2` and build this:

    step c
      out o
      deps
      run cp h "$OUT"; echo "o: h" > "$DEPS"
    step d
      out priv/k
      run echo k > "$OUT"

Then run `chmod 0 priv; whole c`.

- Right: `c: up to date`, by rules 6 and 7. Nothing of `c`'s has changed, `h` can be read, and `c`
  doesn't need `d`. That's what it says after `rm h2`.
- Seen: `c: running, because input h can't be read`, then `c: failed, because priv/k: access is denied`.
- If `d`'s output has a name of 256 bytes instead, `c` fails with `$DEPS names h, which isn't a file`.

### For the owner to decide

Each of these was seen.

- **A compiler that's run in a subfolder gets the wrong header watched.** With `cd sub; cc -MMD -MF
  "$DEPS" …`, the list's `config.h` is taken as the project's own. If there is one, as when a project
  is inside another, an edit to `sub/config.h` leaves the step `up to date`. README.md doesn't say
  which folder a listed path starts from.
- **`cc -MD -MF "$DEPS" a.c b.c -o "$OUT"` tracks only `b.c`'s headers,** since gcc writes the list
  again for each source. That's README.md's "a file that the list leaves out", but it's easy to write.
- **A killed build's command can still spoil the next build's output.** It takes a `kill -9` of both
  `whole` and its `stet-exec` helper, and a surviving program that has closed descriptor 19 and opens
  `$OUT` later. The next build didn't wait, installed that program's bytes, and was then up to date.
- **A step with very many input folders can void the next step.** After one with 34,000 folders on
  the way to its recorded inputs, a step with `in src/c` that made a scratch file in both `.` and
  `src` was told that `src/c changed while it ran`. It passes in the next build, and with 16,000
  folders. NOTES.md allows this when inotify loses events, but nothing else was using these folders.
- **An output doesn't get its folder's group or privacy.** In a setgid `www/`, it has the builder's
  group, where a plain `cp` gives it the folder's. One that's bound for a folder with mode 700 can be
  read by everyone in `.whole/stage` while its step runs.
- **A read-only destination folder also leaves outputs half installed,** and the message names the
  staged file and not that folder. The next build is right once the folder can be written.
- **An old output that can't be read fails its step** in every build, and isn't rebuilt. Nor can a
  step make an output with mode 111.
- **A leftover in a staging folder that can't be removed stops every build** with exit code 2, even of
  other steps. I made one by `chattr +i`.
- **With `stty tostop`, any command that prints fails,** as one that "needed the terminal".
- **A build can make another program's open of an input fail.** During 600 builds, 138 of 7 million
  opens for writing with `O_NONBLOCK` were refused with `EWOULDBLOCK`.
