#!/bin/sh
# Bash takes no notice of how a substitution ends. A step has to fail just when a program in one is
# killed, wherever that program stands and however those around it end.
set -e
. "$(dirname "$0")/helpers.sh"

touch a
cat > end <<'END'
#!/bin/sh
# Reads all of its input, and then ends with the status or by the signal that it's given.
cat
case $1 in [0-9]*) exit "$1" ;; *) kill -"$1" $$ ;; esac
END
chmod +x end

# Takes a command, which names KILL or TERM if any of its programs is killed.
judge() {
  echo old > x
  one_step "$1; echo new > \"\$OUT\""
  "$PROGRAM" > log 2>&1 && code=0 || code=$?
  case $1 in
    *KILL* | *TERM*) expected='1 old' ;;
    *) expected='0 new' ;;
  esac
  [ "$code $(cat x)" = "$expected" ] || die "$1: expected '$expected', but got '$code $(cat x)'"
}

endings='0 1 255 PIPE KILL'
for first in $endings; do
  for second in $endings; do
    for third in $endings; do judge "cat <(./end $first | ./end $second | ./end $third)"; done
  done
done

for form in 'cat <(%s)' 'cat < <(%s)' 'echo "$(%s)"' 'v=`%s; true`' 'cat <<< "$(%s)"' \
  'cat <(cd . && %s)' 'cat <( (%s) | ./end 2)' 'cat <(echo "$(%s)")' 'f() { %s; }; cat <(f) | cat'
do
  for ending in 1 TERM; do
    for pipeline in "./end $ending" "./end $ending | ./end 1" "./end 1 | ./end $ending"; do
      judge "$(printf "$form" "$pipeline")"
    done
  done
done

# It makes no difference whether a substitution ends before the line's shell, or just after it.
for form in 'tee >(%s) < a' 'cat a | tee >(%s) | cat' 'cat a 2> >(%s)' 'exec > >(%s)'; do
  for ending in 0 1 KILL; do
    for delay in 0 0.2; do judge "$(printf "$form" "cat; sleep $delay; ./end $ending")"; done
  done
done

# Whichever option the caller's BASH_ENV file turns off, a line is judged the same.
for option in $(bash -c 'compgen -A setopt'); do
  (
    echo "set +o $option" > setup
    export BASH_ENV="$PWD/setup"
    for ending in 0 KILL; do
      for form in '%s' '%s | cat' 'cat <(%s | cat)'; do judge "$(printf "$form" "./end $ending")"; done
    done
  )
done

# Nor does a function with a builtin's name hide a kill. The runner has to rely on `builtin` itself.
for name in $(bash -c 'compgen -b -X builtin'); do
  (
    echo "function $name { ((1)); }" > setup
    export BASH_ENV="$PWD/setup"
    judge 'cat <(./end KILL | cat)'
    says 's: failed, because a part of its command was killed'
  )
done
