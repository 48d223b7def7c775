#!/bin/sh
# An input that one long write is still filling as a step begins. Linux gives a file its new change
# time when a write begins, and none when it ends.
set -e
. "$(dirname "$0")/helpers.sh"

# The step outlasts the writer, which has closed the file by then.
cat > Wholefile <<'EOF'
step s
  out x
  deps
  run wc -c < data > "$OUT"; echo "x: data" > "$DEPS"; until [ -e written ]; do sleep 0.05; done
EOF
echo old > x
(dd if=/dev/zero of=data bs=1G count=1 2> /dev/null || true; touch written) &
until [ -s data ] || [ -e written ]; do :; done
build 1
grep -q '^s: failed, because input data .*changed while it ran' log || die "$(cat log)"
holds x old
wait
build 0
holds x 1073741824
rm data
