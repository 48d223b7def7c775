#!/bin/sh
# A project that's copied or moved, whose steps have listed its files by absolute paths.
set -e
. "$(dirname "$0")/helpers.sh"

# Each step copies the file that it lists. Wherever the project goes, each output has to be what a
# clean build there would make, and only a step that named the old place may run for that.
for how in 'cp -a' mv; do
  (
    mkdir -p one/project/inc one/project2 two
    for file in one/project/inc/h one/beside one/project2/h; do echo "$file" > $file; done
    echo two/beside > two/beside
    ln -s project one/alias
    export TOP="$PWD"
    cd one/alias  # So $PWD has a link in it.
    ln -s "$TOP/one/project2" away
    declare_step() {
      printf 'step %s\nout %s\ndeps\nrun %s; cp "%s" "$OUT"; echo "x: %s" > "$DEPS"\n' \
        "$1" "$1" "${3:-:}" "$2" "$2" >> Wholefile
    }
    declare_step by-pwd '$PWD/inc/h'
    declare_step by-real-path '$(pwd -P)//./inc/h'
    declare_step by-way-of '$PWD/../beside'
    declare_step by-link '$PWD/away/h'
    declare_step by-stage '$STAGE/../../../inc/h'
    declare_step by-stage-beside '$STAGE/../../../../beside'
    declare_step by-stage-link '.whole/stage/by-stage-link/l/h' 'ln -s "$PWD/inc" "$STAGE/l"'
    declare_step stays-relative away/h
    declare_step stays-above ../../one/beside
    declare_step stays-outside '$TOP/one/project2/h'
    declare_step stays-system /bin/sh
    declare_step stays-staged '$STAGE/own' 'echo own > "$STAGE/own"'
    build 0

    new=$(printf 'new\377')
    cd "$TOP"
    $how one/project "two/$new"
    cd "two/$new"
    echo edited > inc/h
    build 0
    for step in by-*; do
      grep -q "^$step: running, because the project was moved or copied" log || die "$(cat log)"
    done
    for step in stays-*; do says "$step: up to date"; done
    build 0
    ! grep running log || die "that was in the second build"

    cksum by-* stays-* > made
    rm -r .whole by-* stays-*
    build 0
    holds made "$(cksum by-* stays-*)"
  )
  rm -r one two
done

# A receipt that was saved in another place, with every field that receipts have.
(
  mkdir -p saved/.whole/receipts
  cd saved
  echo hi | tee h > x
  printf 'step s\nout x\ndeps\nrun cp h "$OUT"; echo "x: $PWD/h" > "$DEPS"\n' > Wholefile
  sum=$(sha256sum < h | cut -c 1-64)
  cat > .whole/receipts/s <<END
{"commands":["cp h \"\$OUT\"; echo \"x: \$PWD/h\" > \"\$DEPS\""],"inputs":[],
"outputs":[{"path":"x","sha256":"$sum","is_executable":false,"mode":420,"user":0,"group":0,
"attributes":"e3b0c44298fc1c149afbf4c8996fb92427ae41e4649b934ca495991b7852b855"}],
"found":[{"path":"/no-such-place/h","sha256":"$sum"}],"root":"/no-such-place"}
END
  prints 's: running, because the project was moved or copied; input /no-such-place/h is missing' \
    's: installed x (same as before)'
)

if ! command -v cc > /dev/null; then
  echo "the last part needs cc" > "$SKIP_FILE"
  exit 0
fi

mkdir -p original/inc
cd original
cat > Wholefile <<'EOF'
step absolute
  in  main.c
  out absolute
  deps
  run cc -I"$PWD/inc" -MD -MF "$DEPS" main.c -o "$OUT"
step relative
  in  main.c
  out relative
  deps
  run cc -Iinc -MD -MF "$DEPS" main.c -o "$OUT"
EOF
printf '#include <stdio.h>\n#include "n.h"\nint main(void) { printf("%%d", N); }\n' > main.c
echo '#define N 1' > inc/n.h
build 0
cp -a . ../copy
cd ../copy
build 0 relative
says 'relative: up to date'
echo '#define N 2' > inc/n.h
build 0
says 'absolute: running, because the project was moved or copied'
[ "$(./absolute)" = 2 ] || die "the copy's program is stale"
cd ../original
build 0
says 'absolute: up to date'
