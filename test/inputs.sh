#!/bin/sh
# Ways to change an input that its size and its modification time don't show.
set -e
. "$(dirname "$0")/helpers.sh"

# Takes a command, and the input that it changes if that isn't a.
voids_declared() {
  one_step "$@"
  is_voided_by "${2:-a}"
}

echo one > a
voids_declared 'cp -p a kept; echo two > a; cp a "$OUT"; cp -p kept a'
voids_declared 'mv a kept; echo two > a; cp a "$OUT"; mv kept a'
voids_declared 'cp a "$OUT"; rm a'

echo one > first
echo two > second
ln -s first a
voids_declared 'ln -sf second a; cp a "$OUT"; ln -sf first a'

mkdir d other
echo one > d/a
echo two > other/a
ln -s d current
voids_declared 'ln -sfn other current; cp "$1" "$OUT"; ln -sfn d current' current/a

# Links that only other links name, one of them by a name that isn't UTF-8.
mid=$(printf 'mid\377')
ln -s first "$mid"
ln -s "$mid" outer
voids_declared 'm=$(readlink outer); ln -sf second $m; cp "$1" "$OUT"; ln -sf first $m' outer
ln -s "$PWD/current/a" absolute
voids_declared 'ln -sfn other current; cp "$1" "$OUT"; ln -sfn d current' absolute

# A folder that's swapped and put back, however the path comes to it.
swap='mv d kept; mv other d; cp "$1" "$OUT"; mv d other; mv kept d'
for input in d/a current/a absolute "../${PWD##*/}/d/a"; do voids_declared "$swap" "$input"; done
voids_declared 'mv d kept; ln -s other d; cp "$1" "$OUT"; rm d; mv kept d' d/a

# More events than Linux will queue don't void a step, nor hide a swap if they're lost.
events=$(cat /proc/sys/fs/inotify/max_queued_events)
pause='((n % 1000)) || sleep 0.05'  # So that the runner keeps up even on a busy machine.
flood="for ((n = 0; n < $events; n++)); do echo >&7; echo >&8; $pause; done 7> noise 8> more"
one_step "touch d/new; $flood; cp d/a \"\$OUT\"" d/a
build 0
holds x one
runner='read -r _ _ _ runner _ < /proc/$PPID/stat'
voids_declared "$runner; kill -STOP \$runner; trap 'kill -CONT \$runner' EXIT; $flood; $swap" d/a

one_step 'cp a "$OUT"'
build 0
cp -p first kept
echo eno > first
touch -r kept first
build 0
says "s: running, because input a changed"
holds x eno

# An input may be outside the project.
mkdir inner
cd inner
printf 'step s\nin ../a /bin/sh\nout x\nrun cp "$1" "$OUT"\n' > Wholefile
build 0
holds x eno
