#!/bin/sh
# What a real command is given, and which of its endings count as a success.
set -e
. "$(dirname "$0")/helpers.sh"

echo one > a
echo two > 'b c'
cat > Wholefile <<'END'
step s
  in  a "b c"
  out x deep/er/tool
  run echo from the command; cat "$@" > "$OUT"
  run cd / && echo 'echo ran' > "$STAGE/deep/er/tool" && chmod +x "$STAGE/deep/er/tool"
END
build 0
holds x "$(printf 'one\ntwo')"
[ "$(sed -n 2p log)" = "from the command" ] || die "lines are out of order: $(cat log)"
[ "$(deep/er/tool)" = ran ]

# Each of these writes half an output.
fails_because() {
  echo old > x
  one_step "$1"
  build 1
  says "s: failed, because $2"
  holds x old
}

fails_because 'echo half > "$OUT"; false; true' 'its command exited with 1'
fails_because '(echo half; exit 7) | cat > "$OUT"' 'its command exited with 7'
fails_because 'echo half > "$OUT"; kill -9 $$' 'its command was killed by signal 9'
fails_because 'echo half > "$OUT"; (sleep 60; echo rest >> "$OUT") &' \
  'its command left a process running'
fails_because 'echo half > "$OUT"; setsid sleep 60 &' 'its command left a process running'

# Only a regular file is an output.
for make in 'ln -s "$PWD/a"' mkdir mkfifo; do
  fails_because "$make \"\$OUT\"" "it didn't write the file \$STAGE/x"
done
