# Reviews

## 2027-01-07, of 4acfa42

Tried on the built program: odd and non-UTF-8 names, g++'s and ld's own lists, headers edited just
before and during a step, modes and owners of outputs that come out the same, about 70 ways for a line
to fail or be killed, `kill -9`, `nohup`, full and closed streams, two builds at once, a project
inside another, a copied project, tmpfs, 10,000 outputs in a step, and 6,000 steps. Not tried: another
user's or an unreadable file, a network disk, a mount, a clock that's set back, and a power cut.

### Bugs

**1. An output with the same bytes and mode, but a new owner, group or capability, is never installed.**
With any file `a`, build this:

    step s
      in  a
      out x
      run cp a "$OUT"; chmod 640 "$OUT"

Add `; chgrp 34 "$OUT"` to the line (any other group of yours will do), and build again.

- Right: `x` has group 34. "An output that comes out different is always installed" (the ticket, and
  rule 13), and NOTES.md installs a new mode for the reason that an added `chmod` must take effect.
  At 89f4324, before outputs were left alone, an added `chgrp` or `setcap` took effect.
- Seen: `s: installed x (same as before)` and exit code 0, but `x` is still readable by its old group
  and not by the new one. The next build says `s: up to date`. It takes `rm x` to get the new file.
- The same goes for `chown`, extended attributes and `setcap cap_net_raw+ep "$OUT"`. It also keeps
  rights that the step has dropped: take the `setcap` out, and `x` still has the capability. Put
  `chown 12 "$OUT"` before a `chmod 4755 "$OUT"`, and `x` stays setuid root.

**2. If a found input has a hard link, a build's time grows with the square of its steps.**
Declare these for N from 1 to 6,000, where `list` names one header, and give that header a second
name by `ln`, as a `cp -al` backup or a package store does. The link has nothing to do with any output.

    step sN
      in  src/N.c
      out build/obj/N.o
      deps
      run cp "$1" "$OUT"
      run cp list "$DEPS"

- Right: about the time that it takes without the link, since the work is the same.
- Seen, in single runs:

  | Build | No link | With the link |
  |-|-|-|
  | first, 1,000 steps | 16 s | 19 s |
  | first, 2,000 steps | 32 s | 47 s |
  | first, 6,000 steps | 88 s | 196 s |
  | all 6,000 again, for changed commands | 82 s | 362 s |

### For the owner to decide

Each of these was seen. The first four aren't in README.md or NOTES.md in so many words.

- **A copied project goes on watching the original's headers.** Build with `cc -I"$PWD/inc" -MD …`,
  `cp -a` the project, and edit the copy's header. The copy is `up to date`, with the old output.
- **`|| exit 1` hides a kill.** `cat <(gen) > "$OUT" || exit 1` and `cat <(gen || exit 1) > "$OUT"`
  install half an output, though both fail without the `|| exit 1`. README.md's table has the reason,
  but not this form, which people add to be safer.
- **A build with nothing to do is slow for C++.** 3,000 steps that share 299 system headers took 32 to
  37 s to say `up to date`. Reading every header and receipt once takes under 1 s. Declared inputs
  are as slow.
- **A source that's hard-linked to its copy stops a `deps` step.** One step copies `a.c` to `dist/a.c`,
  and the two are then linked, as a tool that merges duplicates does. A step with `in a.c` that
  compiles it fails: `input a.c is made by step copy, and has to be declared`. Running `copy` again
  doesn't end that, since its output is left alone.

The rest are limits that README.md or NOTES.md gives, and that could hurt.

- **Half an output is installed, and is then up to date,** for each row of README.md's table, for
  `echo "$(gen)"` where `gen` exits with 1, for `(gen &)` on a line with `<(`, and for a kill in a
  substitution after the line has set its own ERR trap.
- **A stale output is up to date** after a new header hides an old one, after a variable changes, when
  an input is a hard link to an output that's since been replaced, and when an input is an output
  that's since been renamed in the Wholefile.
- **So is one whose input was written through a memory map during its step:** on tmpfs if the write
  is undone, and on ext4 if the input is newly found and its writer closes it. In the second case the
  input keeps its new bytes, and the receipt has them too, though the output was made from the old.
- **A step can be voided in every build, for an input that never changed.** If its command makes and
  removes a file in both `p` and `p/q`, and finds `p/q/h`, it's told that `p/q/h changed while it ran`.
- **A private output that's opened up stays so.** If the step does `chmod 600` and the file later
  becomes 644, running the step again leaves it at 644.
- **With a receipt from before modes were recorded,** my own `chmod 600` gets the same output
  replaced, with a new inode, a new time and mode 644. A new umask replaces it with any receipt.
- **A failed command that wrote to an output's real path** leaves that file damaged until its step
  next succeeds.
- **A command that runs `whole` in its own project** waits until it's stopped.
