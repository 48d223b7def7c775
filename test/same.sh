#!/bin/sh
# An output that comes out the same keeps its inode and its time, though its new copy has another.
set -e
. "$(dirname "$0")/helpers.sh"

# Declares a step named $1, with any further line $2, and a step that prints its outputs' times.
declare_steps() {
  cat > Wholefile <<END
step $1
  in  a t
  out x d/n
  run sort a > "\$OUT"; wc -l < a > "\$STAGE/d/n"
  run touch -d "@\$(cat t)" "\$OUT" "\$STAGE/d/n"
  $2
step look
  in  t x d/n
  out seen
  run stat -c "%n %Y" x d/n; : > "\$OUT"
END
}

both_same='s: installed x (same as before), d/n (same as before)'
looked='look: installed seen (same as before)'

declare_steps s
printf 'pear\nfig\n' > a
echo 1000 > t
prints 's: running, because it has no receipt' 's: installed x, d/n' \
  'look: running, because it has no receipt' 'x 1000' 'd/n 1000' 'look: installed seen'

# Not even a change time moves, of the files or of their folder.
before=$(stat -c '%i %y %z' x d/n d)
printf 'fig\npear\n' > a
echo 2000 > t
prints 's: running, because input a changed; input t changed' "$both_same" \
  'look: running, because input t changed' 'x 1000' 'd/n 1000' "$looked"
[ "$(stat -c '%i %y %z' x d/n d)" = "$before" ] || die "an output was touched"
prints 's: up to date' 'look: up to date'

printf 'plum\nfig\n' > a
echo 3000 > t
prints 's: running, because input a changed; input t changed' \
  's: installed x, d/n (same as before)' \
  'look: running, because input t changed; input x changed' 'x 3000' 'd/n 1000' "$looked"

declare_steps s 'run true'
echo 4000 > t
prints 's: running, because its commands changed; input t changed' "$both_same" \
  'look: running, because input t changed' 'x 3000' 'd/n 1000' "$looked"

declare_steps r 'run true'
echo 5000 > t
prints 'r: running, because it has no receipt' 'r: installed x, d/n' \
  'look: running, because input t changed' 'x 5000' 'd/n 5000' "$looked"

# A program whose step runs for a found input.
mkdir found
cd found
cat > Wholefile <<'END'
step s
  out x
  deps
  run grep -v "^#" h > "$OUT"; chmod +x "$OUT"; echo "x: h" > "$DEPS"
step look
  in  h x
  out inode
  run stat -c "%i %y" x > "$OUT"
END
printf '# one\necho hi\n' > h
prints 's: running, because it has no receipt' 's: installed x' \
  'look: running, because it has no receipt' 'look: installed inode'
printf '# two\necho hi\n' > h
prints 's: running, because input h changed' 's: installed x (same as before)' \
  'look: running, because input h changed' 'look: installed inode (same as before)'

# What a command does to the old file is put right, even if its size and its time are as they were.
echo one > a
for damage in 'rm x' 'rm x; mkfifo x' 'ln -sf a x' 'cp -p x y; echo two > x; touch -r y x'; do
  one_step "cp a \"\$OUT\""
  build 0
  one_step "cp a \"\$OUT\"; $damage"
  build 0
  [ "$(stat -c %F x)" = 'regular file' ] || die "x wasn't replaced after: $damage"
  holds x one
done
