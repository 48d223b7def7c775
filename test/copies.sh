#!/bin/sh
# A project that's copied or moved, whose steps have listed its files by absolute paths.
set -e
. "$(dirname "$0")/helpers.sh"

if ! command -v cc > /dev/null; then
  echo "this needs cc" > "$SKIP_FILE"
  exit 0
fi

mkdir -p original/inc
cd original
cat > Wholefile <<'EOF'
step absolute
  in  main.c
  out absolute
  deps
  run cc -I"$PWD/inc" -MD -MF "$DEPS" main.c -o "$OUT"
step relative
  in  main.c
  out relative
  deps
  run cc -Iinc -MD -MF "$DEPS" main.c -o "$OUT"
EOF
printf '#include <stdio.h>\n#include "n.h"\nint main(void) { printf("%%d", N); }\n' > main.c
echo '#define N 1' > inc/n.h
build 0
cp -a . ../copy
cd ../copy
build 0 relative
says 'relative: up to date'
echo '#define N 2' > inc/n.h
build 0
says 'absolute: running, because the project was moved or copied'
[ "$(./absolute)" = 2 ] || die "the copy's program is stale"
cd ../original
build 0
says 'absolute: up to date'
