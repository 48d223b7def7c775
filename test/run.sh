#!/bin/sh
# Runs the built program, $PROGRAM, in an empty folder.
set -e

printf 'step hello\nout hello.txt\nrun echo hello > "$OUT"\n' > Wholefile
[ "$("$PROGRAM")" = hello ]
