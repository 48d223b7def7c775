#!/bin/sh
# An input that another program writes through a shared memory map, as some databases do. Linux
# only gives it a new change time for the first write to a page since that page was last saved.
set -e
. "$(dirname "$0")/helpers.sh"

if ! command -v python3 > /dev/null || [ "$(stat -f -c %T .)" = tmpfs ]; then
  echo "this needs python3, and a folder on a disk" > "$SKIP_FILE"
  exit 0
fi

echo one > a
mkfifo requests replies
timeout 120 python3 - <<'END' &
import mmap
with open("a", "r+b") as file:
    pages = mmap.mmap(file.fileno(), 0)
replies = open("replies", "r+b", 0)
for line in open("requests", "r+b", 0):
    pages[:] = line
    replies.write(b"\n")
END
writer=$!
trap 'kill "$writer"' EXIT
printf '#!/bin/sh\necho "$1" > requests\nread -r _ < replies\n' > put
chmod +x put

./put one
one_step './put two; cp a "$OUT"; ./put one'
is_voided_by a

# A found input can't be synced before the run that first finds it, but it can once it's recorded.
printf 'step s\nout x\ndeps\nrun sh hook; cp f "$OUT"; echo "x: f" > "$DEPS"\n' > Wholefile
echo './put two' > hook
ln -s a f
./put one
build 1
grep -q '^s: failed, because input f .*changed while it ran' log || die "$(cat log)"
holds x old

: > hook
ln -sf hook f
build 0
ln -sf a f
./put one
build 0
holds x one
echo './put two; ./put one' > hook
./put one
is_voided_by f

# Wherever a write falls in a build, and however the file is named, a step that finishes has an
# output that was made from what its input holds.
ln -s a link
mkdir inner
for place in .:a .:link inner:../a; do
  for before in one two; do
    for during in one two; do
      (
        put="cd '$PWD' && ./put"
        cd "${place%:*}"
        cat > Wholefile <<END
step first
  in  ${place#*:}
  out w
  run cp "\$1" "\$OUT"
step edit
  out edited
  run sh before; touch "\$OUT"
step s
  in  ${place#*:}
  out x
  run sh during; cp "\$1" "\$OUT"; sh after
END
        for hook in before during after; do : > $hook; done
        sh -c "$put one"
        build 0

        sh -c "$put one"
        rm edited
        echo "$put $before" > before
        if [ $during = $before ]; then
          build 0
          holds x $before
        else
          rm x
          echo "$put $during" > during
          cp before after
          build 1
          test ! -e x
        fi
      )
    done
  done
done
