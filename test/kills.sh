#!/bin/sh
# Kills the real program while a command has written half of an output.
set -e
. "$(dirname "$0")/helpers.sh"

# While the file `stall` exists, the command stops halfway, and puts a helper's pid in `stalled`.
one_step 'head -c 3 a > "$OUT"; if [ -e stall ]; then setsid sleep 60 & echo $! > stalled; wait; fi
run tail -c +4 a >> "$OUT"'

start_stalled() {
  rm -f stalled
  touch stall
  "$PROGRAM" > stalled.log 2>&1 &
  runner=$!
  eventually test -s stalled
  rm stall
}

echo old text > a
build 0

echo new text > a
start_stalled
kill -KILL "$runner"
wait "$runner" || true
eventually has_ended "$(cat stalled)"
holds .whole/stage/s/x new
holds x 'old text'
build 0
says "s: discarded what an interrupted build had staged"
says "s: running, because input a changed"
holds x 'new text'

# A file that's cut short has a fresh time, and still doesn't look up to date.
truncate -s 3 x
build 0
says "s: running, because output x doesn't match its receipt"
holds x 'new text'

# If the process that tracks the command is killed too, the command lives on. The next build waits
# for it, and doesn't use what it wrote.
echo one more > a
start_stalled
tracker=$(cat /proc/"$runner"/task/*/children)
kill -STOP "$runner"
kill -KILL $tracker "$runner"
wait "$runner" || true
"$PROGRAM" > log 2>&1 &
next=$!
eventually grep -q 'waiting for another build' log
sleep 0.2
holds x 'new text'
kill "$(cat stalled)"
wait "$next"
holds x 'one more'

# A command that's told to stop may exit with 0, and its half of an output still isn't installed.
one_step 'trap "touch cleaned; exit 0" TERM; echo half > "$OUT"; sleep 60 & echo $! > stalled; wait'
start_stalled
kill -TERM "$runner"
code=0
wait "$runner" || code=$?
[ "$code" = 143 ] || die "expected to end by SIGTERM, but got $code"
has_ended "$(cat stalled)"
test -e cleaned
test ! -e .whole/stage/s
holds x 'one more'

# A program gets its time to clear up, though the shell that started it ends at once.
echo 'trap "sleep 0.2; touch slowly; exit" TERM; sleep 60 & echo $! > stalled; wait' > slow
one_step 'sh slow'
start_stalled
kill -TERM "$runner"
wait "$runner" || true
test -e slowly

# A command is killed halfway, whether it's the line's shell or a program in a substitution. The old
# output stays, the step that needs it is skipped, and later builds put each kind of damage right.
three_steps() {
  cat > Wholefile <<END
step s
  in  a
  out x
  run $1
step t
  in  x
  out y
  run cat x > "\$OUT"
step look
  out seen
  run cat x; : > "\$OUT"
END
}

# Takes the command, and the reason that's given for its failure.
is_killed() {
  rm -rf .whole
  echo old > x
  three_steps "$1"
  build 1
  says_only 's: running, because it has no receipt' "s: failed, because $2" \
    "t: skipped, because step s didn't finish" \
    'look: running, because it has no receipt' old 'look: installed seen'
}

echo whole > a
printf 'echo half\nkill -9 $$\n' > gen.sh
is_killed 'exec 2> /dev/null; cat <(sh gen.sh) > "$OUT"' 'a part of its command was killed'
is_killed 'head -c 2 a > "$OUT"; kill -9 $$' 'its command was killed by signal 9'

three_steps 'cp a "$OUT"; echo "x: a" > "${DEPS:-/dev/null}"'
mkdir -p .whole/stage/s
printf wh > .whole/stage/s/x
build 0 t
says_only 's: discarded what an interrupted build had staged' \
  's: running, because it has no receipt' 's: installed x' \
  't: running, because it has no receipt' 't: installed y'

printf who > x
prints "s: running, because output x doesn't match its receipt" 's: installed x (same as before)' \
  't: up to date' 'look: up to date'

sed -i '/^step s/a deps' Wholefile
printf '{"commands":[' > .whole/receipts/t
prints 's: running, because its deps line changed' 's: installed x (same as before)' \
  't: running, because its receipt is damaged' 't: installed y' 'look: up to date'
