#!/bin/sh
# A long chain of steps that share a large input, a step with many inputs, and a large output.
set -e
. "$(dirname "$0")/helpers.sh"

steps=${STEPS:-100}
head -c 4000000 /dev/zero > shared
echo start > 0
mkdir many
(cd many && seq "${INPUTS:-5000}" | xargs touch)
{
  for n in $(seq "$steps"); do
    printf 'step %s\nin %s shared\nout %s\nrun head -n 1 "$1" > "$OUT"\n' "$n" $((n - 1)) "$n"
  done
  printf 'step count\nout count\nrun echo $# > "$OUT"\n'
  printf 'in %s\n' many/*
  printf 'step big\nout big\nrun head -c %s /dev/zero > "$OUT"\n' "${BYTES:-100000000}"
} > Wholefile

build 0
holds "$steps" start
holds count "${INPUTS:-5000}"
grep -qF "$(sha256sum < big | cut -c 1-64)" .whole/receipts/big

echo a second line >> 0
build 0
says "1: installed 1 (same as before)"
[ "$(grep -c 'up to date$' log)" = $((steps + 1)) ] || die "too much was run: $(cat log)"

# The same inputs, found and not declared.
printf 'step find\nout found\ndeps\nrun echo x: many/* > "$DEPS"; : > "$OUT"\n' >> Wholefile
build 0 find
build 0 find
says "find: up to date"
echo new > many/7
build 0 find
says "find: running, because input many/7 changed"

before=$(stat -c '%i %y' big)
sed -i 's/^run head -c .*/&; true/' Wholefile
build 0 big
says "big: installed big (same as before)"
[ "$(stat -c '%i %y' big)" = "$before" ] || die "the large output was replaced"

truncate -s -1 big
build 0 big
says "big: running, because output big doesn't match its receipt"
