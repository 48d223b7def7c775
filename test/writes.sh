#!/bin/sh
# An input that one long write is still filling as a step begins. Linux gives a file its new change
# time when a write begins, and none when it ends.
set -e
. "$(dirname "$0")/helpers.sh"

# The step outlasts the writer, which has closed the file by then.
cat > Wholefile <<'EOF'
step s
  out x
  deps
  run wc -c < data > "$OUT"; echo "x: data" > "$DEPS"; until [ -e written ]; do sleep 0.05; done
EOF
echo old > x
(dd if=/dev/zero of=data bs=1G count=1 2> /dev/null || true; touch written) &
until [ -s data ] || [ -e written ]; do :; done
build 1
grep -q '^s: failed, because input data .*changed while it ran' log || die "$(cat log)"
holds x old
wait
build 0
holds x 1073741824
rm data

# A large input that's declared was read beforehand, so it can be listed by another name.
cat > Wholefile <<'EOF'
step gen
  out big
  run head -c 200000000 /dev/zero > "$OUT"
step s
  in  big
  out x
  deps
  run wc -c < big > "$OUT"; echo "x: $PWD/big" > "$DEPS"
EOF
build 0
holds x 200000000
rm big

# However the file is reached, written and known, no output is made from a part of it. Nor is a step
# blamed for the write if it begins afterward.
summary='{ wc -c < "$F"; tail -c 1 "$F" | od; }'
for case in \
  'new data grow' 'new d/e/data fill' 'new ../data grow' 'new link fill' 'new hard grow' \
  'recorded data grow' 'recorded d/e/data fill' 'declared link grow' 'declared data fill'
do
  (
    set -- $case
    mkdir -p case/project/d/e
    cd case/project
    export F=$2
    : > ../real
    if [ $2 = link ]; then ln -s ../real link; else ln ../real $2; fi
    if [ $1 = declared ]; then how="in $2"; list=:; else how=deps; list='echo "x: $F" > "$DEPS"'; fi
    for step in s t; do
      printf 'step %s\nout %s\n%s\nrun %s > "$OUT"; %s\n' $step $step "$how" "$summary" "$list"
      echo 'run until [ -e ../written ]; do sleep 0.05; done'
    done > Wholefile
    if [ $1 = recorded ]; then touch ../written; build 0; rm ../written; fi

    echo old > s
    if [ $3 = fill ]; then truncate -s 300M ../real; fi
    (
      yes | dd of=../real bs=300M count=1 iflag=fullblock conv=notrunc 2> /dev/null || true
      touch ../written
    ) &
    until head -c 1 ../real | grep -q y || [ -e ../written ]; do :; done
    sleep 0.02  # A reading is never reused if its change time is newer than this.
    "$PROGRAM" > log 2>&1 || true
    wait
    whole=$(eval "$summary")
    if grep -q "^s: failed, because input $2 .*changed while it ran" log; then
      holds s old
    else
      holds s "$whole"
    fi

    says 't: installed t'
    holds t "$whole"
  ) || die "that was for: $case"
  rm -r case
done
