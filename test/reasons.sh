#!/bin/sh
# However a line's shell fails, that's the reason that's given, whatever else is still running.
set -e
. "$(dirname "$0")/helpers.sh"

touch a

# Takes how the line ends, and the reason that's true of that.
is_blamed() {
  for other in 'true & wait;' 'sleep 60 &' 'setsid sleep 60 &' ': <(sleep 60);' \
    ': >(sleep 0.05);' ': >(sleep 60); sleep 60 &'
  do
    line_fails "echo half > \"\$OUT\"; $other echo \$! > other; $1" "$2"
    has_ended "$(cat other)" || die "$other $1: a process was left running"
  done
}

for status in 1 3 126 127 137 255; do is_blamed "exit $status" "its command exited with $status"; done
for signal in 9 10 15; do is_blamed "kill -$signal \$\$" "its command was killed by signal $signal"; done
is_blamed 'false; true' 'its command exited with 1'
is_blamed '(exit 4) | cat; wait $!' 'its command exited with 4'
is_blamed '(exit 5) || exit' 'its command exited with 5'
is_blamed 'set +e; (exit 6)' 'its command exited with 6'
is_blamed 'no-such-program' 'its command exited with 127'

# On a busy machine, a shell may have ended before the runner has heard that it started.
for n in $(seq 24); do
  mkdir "busy$n"
  (
    cd "busy$n"
    one_step ': >(:); sleep 60 & false' ../a
    for _ in $(seq 40); do "$PROGRAM" 2>> ../reasons > /dev/null || true; done
  ) &
done
wait
sort -u reasons > distinct
holds distinct 's: failed, because its command exited with 1'

# Only a shell that never started couldn't be run.
env PATH=/nowhere "$PROGRAM" > log 2>&1 || true
grep -q "because its command couldn't be run: " log || die "with no bash, got: $(cat log)"

# `script` gives the build a terminal.
for other in '' ': >(:); sleep 60 &'; do
  one_step "$other read answer < /dev/tty"
  script -qc '"$PROGRAM" > log 2>&1' /dev/null < /dev/null
  says "s: failed, because its command needed the terminal, which it can't use"
done

# A job that's running when the build is stopped wasn't left by its line.
one_step ': >(:); sleep 60 & touch started; wait'
"$PROGRAM" > log 2>&1 &
eventually test -e started
kill -TERM $!
wait $! || true
says 's: failed, because the build was interrupted'
