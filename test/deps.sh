#!/bin/sh
# Inputs that a command finds for itself, with Linux's own change times and a real compiler.
set -e
. "$(dirname "$0")/helpers.sh"

# Declares a step named s that runs $1, and then lists $2.
finding() {
  printf 'step s\nout x\ndeps\nrun %s; echo "x: %s" > "$DEPS"\n' "$1" "$2" > Wholefile
}

# The command $1 changes $2, which voids both the run that first finds it and one after it's
# recorded.
voids_found() {
  rm -rf .whole
  for _ in first later; do
    finding "$1; : > \"\$OUT\"" "$2"
    is_voided_by "$2"
    finding ': > "$OUT"' "$2"
    build 0
  done
}

mkdir -p project/d/e project/other outside/e outside/other
cd project
for file in h d/e/h other/h ../outside/e/h ../outside/other/h; do echo "$file" > "$file"; done
ln -s h link
voids_found 'cp -p h kept; echo new > h; cp -p kept h' h
voids_found 'mv h kept; echo new > h; mv kept h' "$PWD/h"
voids_found 'ln -sf other/h link; ln -sf h link' link
voids_found 'mv d kept; mv kept d; touch d/new' d/e/h
voids_found 'mv d/e kept; mv other d/e; mv d/e other; mv kept d/e' d/e/h
voids_found '(cd ../outside; mv e kept; mv other e; mv e other; mv kept e)' ../outside/e/h

# Nothing that came before a step voids it, however recent, and nor does a time that was set by hand.
for n in $(seq 20); do
  printf 'step %s\nout o%s\ndeps\nrun echo > h%s; echo "x: h%s" > "$DEPS"; : > "$OUT"\n' \
    "$n" "$n" "$n" $((n - 1))
done > Wholefile
touch -d tomorrow h0
build 0

# Nor does other work in the project's folder and the one above it.
finding 'touch new d/newer ../new; : > "$OUT"' "d/e/h $PWD/h"
build 0

finding 'rm h; : > "$OUT"' "$PWD/h"
is_voided_by "$PWD/h"
echo back > h

mkfifo pipe
for path in pipe /dev/null h/ "$(printf '%0300d' 0)"; do
  finding ': > "$OUT"' "$path"
  fails_because "\$DEPS names $path, which isn't a file"
done

printf 'step s\nout x\ndeps\nrun : > "$OUT"; printf "x: h\\0h" > "$DEPS"\n' > Wholefile
build 1
grep -qF "which isn't a file" log || die "a NUL byte gave: $(cat log)"

for command in 'mkdir "$DEPS"' 'mkfifo "$DEPS"' 'ln -s "$PWD/h" "$DEPS"'; do
  printf 'step s\nout x\ndeps\nrun : > "$OUT"; %s\n' "$command" > Wholefile
  fails_because "it didn't write the file \$DEPS"
done

# A build goes on if the project is moved between two of its steps.
printf 'step mover\nout m\nrun : > "$OUT"; mv ../project ../moved\n' > Wholefile
printf 'step s\nout x\ndeps\nrun : > "$OUT"; echo "x: h $OUT" > "$DEPS"\n' >> Wholefile
build 0
mv ../moved ../project

# A name that isn't UTF-8.
echo one > "$(printf 'h\377')"
finding ': > "$OUT"' '$(printf "h\377")'
build 0
build 0
says "s: up to date"
echo two > "$(printf 'h\377')"
build 0
says 's: running, because input h\x{ff} changed'

if ! command -v cc > /dev/null; then
  echo "the last part needs cc" > "$SKIP_FILE"
  exit 0
fi

mkdir -p '../c $1/src'
cd '../c $1'
cat > Wholefile <<'END'
step version
  out build/version.h
  run echo '#define VERSION 1' > "$OUT"
step main
  in  src/main.c build/version.h
  out build/main
  deps
  run cc -MD -MP -MF "$DEPS" src/main.c -o "$OUT"
END
cat > src/main.c <<'END'
#include <stdio.h>
#include "../build/version.h"
#include "my #$.h"
int main(void) { printf("%d %d\n", VERSION, ANSWER); }
END
echo '#define ANSWER 41' > 'src/my #$.h'
build 0
grep -qF /stdio.h .whole/receipts/main
build 0
says "main: up to date"
echo '#define ANSWER 42' > 'src/my #$.h'
build 0
says 'main: running, because input src/my #$.h changed'
[ "$(build/main)" = "1 42" ] || die "the program is stale"

sed -i 's|main.c build/version.h|main.c|' Wholefile
build 1
says "main: failed, because input src/../build/version.h is made by step version, and has to be declared"
