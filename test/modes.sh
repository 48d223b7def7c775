#!/bin/sh
# Folders whose modes are in the way, for a user who's bound by them.
set -e
. "$(dirname "$0")/helpers.sh"

obey_modes
trap 'chmod -R u+rwx .' EXIT
umask 022

has_mode() {
  [ "$(stat -c %a "$1")" = "$2" ] || die "expected mode $2 for $1, but got $(stat -c %a "$1")"
}

mkdir -p ro/pkg
echo inside > ro/pkg/f
echo pkg/f > ro/list
chmod 444 ro/pkg/f
chmod 555 ro/pkg ro
tar cf pkg.tar -C ro pkg
for command in \
  'echo pkg/f > "$OUT"; tar xf pkg.tar -C "$STAGE"' \
  'cp -a ro/. "$STAGE"' \
  'echo pkg/f > "$OUT"; install -m 444 ro/pkg/f "$STAGE/pkg"; chmod 555 "$STAGE/pkg" "$STAGE"'
do
  rm -rf pkg .whole
  echo old > list
  printf 'step s\nout list pkg/f\nrun %s\n' "$command" > Wholefile
  build 0
  says 's: installed list, pkg/f'
  holds list pkg/f
  holds pkg/f inside
  has_mode pkg/f 444
  has_mode pkg 755
  build 0
  says 's: up to date'
done

# A step doesn't need an unrelated output, even if a found input has a hard link.
mkdir linked
cd linked
echo header > h
ln h h2
cat > Wholefile <<'EOF'
step c
  out o
  deps
  run cp h "$OUT"; echo "o: h" > "$DEPS"
step d
  out priv/k
  run echo k > "$OUT"
EOF
build 0
chmod 0 priv
build 0 c
says_only 'c: up to date'

sed -i "s|priv/k|$(printf '%0256d' 0)|" Wholefile
rm -r .whole
build 0 c
says_only 'c: running, because it has no receipt' 'c: installed o'
cd ..
