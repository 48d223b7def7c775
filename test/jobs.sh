#!/bin/sh
# A line fails just when a job of its shell outlives that shell, however the job was started, however
# the shell ends, and whichever substitutions the line has.
set -e
. "$(dirname "$0")/helpers.sh"

echo whole > a
# It would end by itself, well within the time that a program in >(…) gets.
echo 'trap "" TERM; printf half; for n in $(seq 150); do sleep 0.01; done; touch survived' > gen

# The line $1 leaves a job, which has to fail its step and be killed.
leaves_job() {
  line_fails "$1" 'its command left a process running'
  [ ! -e survived ] || die "$1: the job wasn't killed"
}

passes() {
  echo old > x
  one_step "$1"
  "$PROGRAM" > log 2>&1 || die "$1: $(cat log)"
  holds x whole
}

echo 'exec true' > leave
gen='sh gen > "$OUT"'
for rest in ':' ': "f<int>(1)"' 'cat <(cat a)' 'tee >(sleep 0.1; cat) < a'; do
  for job in "$gen &" "$gen 2> >(cat) &" "($gen; :) &" "setsid $gen &" "timeout 60 $gen &" \
    "true | $gen | true & sleep 0.05" "f() { $gen & }; f" "coproc $gen" "$gen & true & wait \$!" \
    "$gen & kill -STOP \$!" "set -m; $gen &" "trap '$gen &' EXIT"
  do
    leaves_job "$rest; $job"
  done

  for ending in ':' 'exit 0' 'exec true' 'command exec true' 'disown -a' 'trap - EXIT' \
    'builtin exit' '\exit' 'set -o posix; exit' 'builtin disown' '. ./leave' \
    'trap "exit 0" EXIT; exit' 'trap "exit 0" EXIT TERM; kill $$; sleep 1'
  do
    leaves_job "$gen & $rest; $ending"
    leaves_job "$rest; f() { $gen & $ending; }; f"
  done

  echo "$gen &" > start
  for setup in 'trap : EXIT' 'trap "" EXIT' 'trap - EXIT DEBUG ERR' 'IFS=1; set +eu' 'exec > out'; do
    leaves_job "$setup; $rest; ($gen) &"
    leaves_job "$setup; $rest; . ./start"
  done
done

# Once its jobs have ended, a line's substitutions have their time.
slow='tee >(sleep 0.1; cat > "$OUT") < a > /dev/null'
for job in ':' 'sleep 0.02 & wait $!' 'sleep 60 | cat & kill $(jobs -p); wait' 'true & sleep 0.3' \
  'true 2> >(sleep 0.1) & wait' 'f() { sleep 0.02 & wait; }; f' ': >(sleep 0.1 & wait $!)'
do
  for ending in ':' 'exit 0' 'exec true' 'trap : EXIT'; do passes "$job; $slow; $ending"; done
done

# A job may end as late as the shell's last act.
passes "trap 'kill -9 \$job; wait \$job || :' EXIT; sleep 60 & job=\$!; $slow"
passes "true & $slow; exec sleep 0.3"
passes "trap wait EXIT; sleep 0.2 & $slow; exit"

# Listing its jobs makes no difference to a line.
for setup in ': <(:)' 'trap : EXIT; exec 3< <(:)'; do
  passes "$setup; : a; cp \"\$_\" \"\$OUT\" # it's a comment"
  passes "$setup; set +e; (exit 3) | true; [ \"\$? \${PIPESTATUS[*]}\" = '3 3 0' ] && $slow"
  passes "$setup; g() { :; }; f() { trap 'rm -f b' RETURN; cp a b; g; cp b \"\$OUT\"; }; f"
  passes "$setup; exec 22> \"\$OUT\"; true & wait; cat \"\$@\" >&22"
  passes "$setup; set -x; $slow"
  ! grep _whole log || die "the runner's commands were traced"
  for wait in 'wait %1; wait' 'wait -n; wait -n'; do
    passes "$setup; true & sleep 0.3 & for n in {1..2000}; do :; done; exec 4< a; $wait; $slow"
  done
done
passes "exit() { builtin exit; }; exec () { :; }; $slow; exit"
passes "for n in {1..50}; do sleep 5 & kill \$!; wait \$! && exit 1; done; $slow"
(
  echo 'trap "echo from setup" EXIT' > setup
  export BASH_ENV="$PWD/setup"
  leaves_job "$gen 2> >(cat) &"
  says 'from setup'
)
(
  export POSIXLY_CORRECT=1
  passes "$slow; exit"
  leaves_job "$gen 2> >(cat) & exit"
)

# A job is killed just the same if its shell fails.
for ending in 'exit 3' false 'kill -9 $$' 'trap : EXIT; exit 3'; do
  one_step "$gen 2> >(cat) & $ending"
  build 1
  [ ! -e survived ] || die "$ending: the job wasn't killed"
done

# A number in a job's text isn't taken for one of its processes.
passes "sh -c 'sleep 0.1' \$'\\n2 \\n$$ ' & kill -0 \$\$; wait; $slow"

# A job that's listed as the shell exits counts, though it has ended by the time the runner looks.
one_step ': >(:); touch started; until [ -e go ]; do sleep 0.01; done; sh gen > "$OUT" &'
"$PROGRAM" > log 2>&1 &
eventually test -e started
kill -STOP $!
touch go
eventually test -e survived
kill -CONT $!
wait $! && die "a paused build installed '$(cat x)'"
says 's: failed, because its command left a process running'
