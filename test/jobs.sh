#!/bin/sh
# A line fails just when a job of its shell outlives that shell, however the job was started, however
# the shell ends, and whichever substitutions the line has.
set -e
. "$(dirname "$0")/helpers.sh"

echo whole > a
# It would end by itself, well within the time that a program in >(…) gets.
echo 'trap "" TERM; printf half; for n in $(seq 150); do sleep 0.01; done; touch survived' > gen

is_refused() {
  echo old > x
  one_step "$1"
  "$PROGRAM" > log 2>&1 && die "$1: installed '$(cat x)'"
  says 's: failed, because its command left a process running'
  holds x old
  [ ! -e survived ] || die "$1: the job wasn't killed"
}

passes() {
  echo old > x
  one_step "$1"
  "$PROGRAM" > log 2>&1 || die "$1: $(cat log)"
  holds x whole
}

gen='sh gen > "$OUT"'
for rest in ':' ': "f<int>(1)"' 'cat <(cat a)' 'tee >(sleep 0.1; cat) < a'; do
  for job in "$gen &" "$gen 2> >(cat) &" "($gen; :) &" "setsid $gen &" "timeout 60 $gen &" \
    "true | $gen | true & sleep 0.05" "f() { $gen & }; f" "coproc $gen" "$gen & true & wait \$!" \
    "$gen & kill -STOP \$!" "set -m; $gen &"
  do
    is_refused "$rest; $job"
  done

  for ending in ':' 'exit 0' 'exec true' 'disown -a' 'trap - EXIT' 'trap "exit 0" EXIT; exit'; do
    is_refused "$gen & $rest; $ending"
    is_refused "$rest; f() { $gen & $ending; }; f"
  done

  echo "$gen &" > start
  for setup in 'trap : EXIT' 'trap "" EXIT' 'trap - EXIT DEBUG ERR' 'IFS=1; set +eu' 'exec > out'; do
    is_refused "$setup; $rest; ($gen) &"
    is_refused "$setup; $rest; . ./start"
  done
done

# Once its jobs have ended, a line's substitutions have their time.
slow='tee >(sleep 0.1; cat > "$OUT") < a > /dev/null'
for job in ':' 'sleep 0.02 & wait $!' 'sleep 60 | cat & kill $(jobs -p); wait' 'true & sleep 0.3' \
  'true 2> >(sleep 0.1) & wait' 'f() { sleep 0.02 & wait; }; f' ': >(sleep 0.1 & wait $!)'
do
  for ending in ':' 'exit 0' 'exec true' 'trap : EXIT'; do passes "$job; $slow; $ending"; done
done

# A job may end as late as the shell's last act.
passes "trap 'kill -9 \$job; wait \$job || :' EXIT; sleep 60 & job=\$!; $slow"
passes "true & $slow; exec sleep 0.3"
