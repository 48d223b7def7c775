#!/bin/sh
# Ways to change an input that its size and its modification time don't show.
set -e
. "$(dirname "$0")/helpers.sh"

# Takes a command, and the input that it changes if that isn't a.
voids() {
  echo old > x
  one_step "$@"
  build 1
  says "s: failed, because input ${2:-a} changed while it ran, which voids the result"
  holds x old
}

echo one > a
voids 'cp -p a kept; echo two > a; cp a "$OUT"; cp -p kept a'
voids 'mv a kept; echo two > a; cp a "$OUT"; mv kept a'
voids 'cp a "$OUT"; rm a'

echo one > first
echo two > second
ln -s first a
voids 'ln -sf second a; cp a "$OUT"; ln -sf first a'

mkdir d other
echo one > d/a
echo two > other/a
ln -s d current
voids 'ln -sfn other current; cp "$1" "$OUT"; ln -sfn d current' current/a

# Links that only other links name, one of them by a name that isn't UTF-8.
mid=$(printf 'mid\377')
ln -s first "$mid"
ln -s "$mid" outer
voids 'm=$(readlink outer); ln -sf second $m; cp "$1" "$OUT"; ln -sf first $m' outer
ln -s "$PWD/current/a" absolute
voids 'ln -sfn other current; cp "$1" "$OUT"; ln -sfn d current' absolute

one_step 'cp a "$OUT"'
build 0
cp -p first kept
echo eno > first
touch -r kept first
build 0
says "s: running, because input a changed"
holds x eno

# An input may be outside the project.
mkdir inner
cd inner
printf 'step s\nin ../a /bin/sh\nout x\nrun cp "$1" "$OUT"\n' > Wholefile
build 0
holds x eno
