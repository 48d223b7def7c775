#!/bin/sh
# An output that has the same bytes and mode as before, but another owner, group or attribute.
set -e
. "$(dirname "$0")/helpers.sh"

echo text > a
if ! { chown 12:12 a && python3 -c 'import os; os.setxattr("a", "user.k", b"")'; } 2> /dev/null; then
  echo "this needs root, python3, and a disk with extended attributes" > "$SKIP_FILE"
  exit 0
fi

same='s: installed x (same as before)'
looked='look: installed seen (same as before)'

cat > Wholefile <<'EOF'
step s
  in a g t
  out x
  run cp a "$OUT"; chgrp "$(cat g)" "$OUT"; touch -d "@$(cat t)" "$OUT"
step look
  in t
  out seen
  run stat -c "%g %Y" x; chgrp 56 x; : > "$OUT"
EOF
echo 12 > g
echo 1000 > t
prints 's: running, because it has no receipt' 's: installed x' \
  'look: running, because it has no receipt' '12 1000' 'look: installed seen'
echo 2000 > t
prints 's: running, because input t changed' "$same" \
  'look: running, because input t changed' '56 1000' "$looked"
echo 34 > g
echo 3000 > t
prints 's: running, because input g changed; input t changed' "$same" \
  'look: running, because input t changed' '34 3000' "$looked"

rm -r .whole x seen
cat > set.py <<'EOF'
import os, sys
for value in sys.argv[2:]: os.setxattr(sys.argv[1], 'user.k', value.encode())
EOF
cat > show.py <<'EOF'
import os, sys
f = sys.argv[1]
print(os.getxattr(f, 'user.k').decode() if 'user.k' in os.listxattr(f) else 'none')
EOF
cat > Wholefile <<'EOF'
step s
  in a v
  out x
  run cp a "$OUT"; python3 set.py "$OUT" $(cat v)
step later
  in x
  out y
  run cp x "$OUT"
step look
  in v
  out seen
  run python3 show.py x; : > "$OUT"
EOF
echo one > v
prints 's: running, because it has no receipt' 's: installed x' \
  'later: running, because it has no receipt' 'later: installed y' \
  'look: running, because it has no receipt' one 'look: installed seen'
for value in two ''; do
  echo "$value" > v
  prints 's: running, because input v changed' "$same" 'later: up to date' \
    'look: running, because input v changed' "${value:-none}" "$looked"
done

# Rights that the step no longer gives are taken away.
one_step 'cp a "$OUT"; chmod 4755 "$OUT"'
build 0
one_step 'cp a "$OUT"; chown 12 "$OUT"; chmod 4755 "$OUT"'
build 0
[ "$(stat -c '%u %a' x)" = '12 4755' ] || die "x has the owner and mode $(stat -c '%u %a' x)"

if command -v setcap > /dev/null; then
  one_step 'cp a "$OUT"; setcap cap_net_raw+ep "$OUT"'
  build 0
  [ -n "$(getcap x)" ] || die "x didn't get its capability"
  one_step 'cp a "$OUT"'
  build 0
  [ -z "$(getcap x)" ] || die "x kept its capability"
fi

# An attribute whose name isn't UTF-8.
odd='python3 -c "import os, sys; os.setxattr(sys.argv[1], b\"user.\\xff\", sys.argv[2].encode())"'
show='import os; print([os.getxattr("x", n) for n in os.listxattr("x") if n.startswith("user.")])'
for value in one two; do
  one_step "cp a \"\$OUT\"; $odd \"\$OUT\" $value"
  build 0
  [ "$(python3 -c "$show")" = "[b'$value']" ] || die "x has the attributes $(python3 -c "$show")"
  prints 's: up to date'
done
one_step 'cp a "$OUT"'
build 0
[ "$(python3 -c "$show")" = '[]' ] || die "x kept its attribute"

# If I add one myself, it stays.
eval "$odd x mine"
one_step 'cp a "$OUT"; true'
build 0
[ "$(python3 -c "$show")" = "[b'mine']" ] || die "x lost my attribute"
