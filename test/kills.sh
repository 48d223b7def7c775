#!/bin/sh
# Kills the real program while a command has written half of an output.
set -e
. "$(dirname "$0")/helpers.sh"

# While the file `stall` exists, the command stops halfway, and puts a helper's pid in `stalled`.
one_step 'head -c 3 a > "$OUT"; if [ -e stall ]; then setsid sleep 60 & echo $! > stalled; wait; fi
run tail -c +4 a >> "$OUT"'

start_stalled() {
  rm -f stalled
  touch stall
  "$PROGRAM" > stalled.log 2>&1 &
  runner=$!
  eventually test -s stalled
  rm stall
}

echo old text > a
build 0

echo new text > a
start_stalled
kill -KILL "$runner"
wait "$runner" || true
eventually has_ended "$(cat stalled)"
holds .whole/stage/s/x new
holds x 'old text'
build 0
says "s: discarded what an interrupted build had staged"
says "s: running, because input a changed"
holds x 'new text'

# A file that's cut short has a fresh time, and still doesn't look up to date.
truncate -s 3 x
build 0
says "s: running, because output x doesn't match its receipt"
holds x 'new text'

# If the process that tracks the command is killed too, the command lives on. The next build waits
# for it, and doesn't use what it wrote.
echo one more > a
start_stalled
tracker=$(cat /proc/"$runner"/task/*/children)
kill -STOP "$runner"
kill -KILL $tracker "$runner"
wait "$runner" || true
"$PROGRAM" > log 2>&1 &
next=$!
eventually grep -q 'waiting for another build' log
sleep 0.2
holds x 'new text'
kill "$(cat stalled)"
wait "$next"
holds x 'one more'

# A command that's told to stop may exit with 0, and its half of an output still isn't installed.
one_step 'trap "touch cleaned; exit 0" TERM; echo half > "$OUT"; sleep 60 & echo $! > stalled; wait'
start_stalled
kill -TERM "$runner"
code=0
wait "$runner" || code=$?
[ "$code" = 143 ] || die "expected to end by SIGTERM, but got $code"
has_ended "$(cat stalled)"
test -e cleaned
test ! -e .whole/stage/s
holds x 'one more'

# A program gets its time to clear up, though the shell that started it ends at once.
echo 'trap "sleep 0.2; touch slowly; exit" TERM; sleep 60 & echo $! > stalled; wait' > slow
one_step 'sh slow'
start_stalled
kill -TERM "$runner"
wait "$runner" || true
test -e slowly
