# Notes

## Open questions
- **Is an input that was only touched during a step "changed"?** It's taken to be. An edit that was
  undone before the step ended looks just the same, and the command may have read the edited bytes.
- **Does "byte for byte the same" cover a file's mode?** It's taken not to. A receipt holds only
  checksums, so a `chmod` between runs rebuilds nothing.

## Rules that must always hold
1. A file that was cut short, by a kill or anything else, never looks up to date.
2. A step that fails, or is stopped while it runs, leaves my old outputs as they were.
3. A step with several outputs counts as finished only when all of them match its receipt.
4. If an input changes while a step runs, the result is thrown away.
5. No step runs on an output whose own step isn't finished.
6. A step whose receipt matches isn't run, so a rebuilt output with the same bytes triggers nothing.
7. I'm told why each step runs, and the reason is true.
