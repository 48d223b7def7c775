#!/bin/sh
# An input that another program writes through a shared memory map, as some databases do. Linux
# only gives it a new change time for the first write to a page since that page was last saved.
set -e
. "$(dirname "$0")/helpers.sh"

if ! command -v python3 > /dev/null || [ "$(stat -f -c %T .)" = tmpfs ]; then
  echo "this needs python3, and a folder on a disk" > "$SKIP_FILE"
  exit 0
fi

echo one > a
mkfifo requests replies
timeout 120 python3 - <<'END' &
import mmap
with open("a", "r+b") as file:
    pages = mmap.mmap(file.fileno(), 0)
replies = open("replies", "r+b", 0)
for line in open("requests", "r+b", 0):
    pages[:] = line
    replies.write(b"\n")
END
writer=$!
trap 'kill "$writer"' EXIT
printf '#!/bin/sh\necho "$1" > requests\nread -r _ < replies\n' > put
chmod +x put

./put one
echo old > x
one_step './put two; cp a "$OUT"; ./put one'
build 1
says "s: failed, because input a changed while it ran, which voids the result"
holds x old
