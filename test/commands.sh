#!/bin/sh
# What a real command is given, and which of its endings count as a success.
set -e
. "$(dirname "$0")/helpers.sh"

echo one > a
echo two > 'b c'
cat > Wholefile <<'END'
step s
  in  a "b c"
  out x deep/er/tool
  run echo from the command; cat "$@" > "$OUT"
  run cd / && echo 'echo ran' > "$STAGE/deep/er/tool" && chmod +x "$STAGE/deep/er/tool"
END
build 0
holds x "$(printf 'one\ntwo')"
[ "$(sed -n 2p log)" = "from the command" ] || die "lines are out of order: $(cat log)"
[ "$(deep/er/tool)" = ran ]

# A program that has lost its executable bit is made again, and no other bit of a mode counts.
printf '#!/bin/sh\necho hi\n' > tool.sh
cat > Wholefile <<'END'
step tool
  in  tool.sh
  out tool
  run install -m 755 tool.sh "$OUT"
step use
  in  tool
  out said
  run ./tool > "$OUT"
END
build 0 use
chmod 644 tool
chmod 600 said
build 0 use
says "tool: running, because output tool doesn't match its receipt"
says 'tool: installed tool (same as before)'
says 'use: up to date'
[ "$(./tool)" = hi ]

# Each of these writes half an output.
line_fails 'echo half > "$OUT"; false; true' 'its command exited with 1'
line_fails '(echo half; exit 7) | cat > "$OUT"' 'its command exited with 7'
line_fails 'echo half > "$OUT"; kill -9 $$' 'its command was killed by signal 9'
line_fails 'echo half > "$OUT"; (sleep 60; echo rest >> "$OUT") &' \
  'its command left a process running'
line_fails 'echo half > "$OUT"; setsid sleep 60 &' 'its command left a process running'
line_fails 'head -n 1 <(echo half; sleep 60) > "$OUT"' 'its command left a process running'
line_fails 'sleep 5 & exit 3' 'its command exited with 3'

# A job gets no time to end, though its line has a substitution or seems to.
printf 'printf half\nsleep 0.5\nkill -9 $$\n' > gen.sh
line_fails 'sh gen.sh > "$OUT" 2> >(grep -v warn >&2) &' 'its command left a process running'
line_fails 'sh gen.sh > "$OUT" & echo "f<int>(1)" > /dev/null' \
  'its command left a process running'

# A program that's killed inside a substitution, where bash takes no notice.
printf '#!/bin/sh\necho half\nkill -${1:-KILL} $$\n' > gen
chmod +x gen
for command in 'cat <(./gen)' 'cat <(./gen TERM | sort) <(echo more) | cat' 'echo "$(./gen HUP)"' \
  'v=$(./gen; echo more); echo "$v"' 'f() { ./gen; echo more; }; export v=`f`; echo "$v"'; do
  line_fails "$command > \"\$OUT\"" 'a part of its command was killed'
done
line_fails './gen > "$OUT"' 'its command exited with 137'

# The pipeline's own status is gunzip's 1, for an archive that was cut short.
printf '#!/bin/sh\nseq 100000 | gzip | head -c 100000\nkill -KILL $$\n' > fetch
chmod +x fetch
line_fails 'cat <(./fetch | gunzip) > "$OUT"' 'a part of its command was killed'

# A line that silences echo doesn't silence the report of a kill.
line_fails 'echo() { :; }; cat <(./gen) > "$OUT"' 'a part of its command was killed'

# More kills than a pipe has room to report. A status stands in for each, since that's quicker.
one_step 'f() { return 139; }; v=$(for n in {1..70000}; do f; done; true); echo half > "$OUT"'
timeout 60 "$PROGRAM" > log 2>&1 || true
says 's: failed, because a part of its command was killed'
holds x old

succeeds_with() {
  one_step "$1 > \"\$OUT\""
  build 0
  holds x "$2"
}

# An ordinary status, a closed pipe, and a kill that the command expects are left to bash's rules.
succeeds_with 'echo "$(grep -c absent a)"' 0
succeeds_with 'v=$(false; echo more); echo "$v"' more
succeeds_with 'echo "$(yes | head -n 1)"' y
succeeds_with 'head -n 1 <(yes)' y
succeeds_with 'cat <(./gen || true)' half
succeeds_with 'set +e; ./gen; echo more' more

# A program in >(…) only sees its input end as the line's shell exits, and has work left to do.
succeeds_with 'tee >(v=$(cat); sleep 0.3; echo "$v again" >> "$OUT") < a' "$(printf 'one\none again')"
printf 'step s\nin a\nout x y\nrun %s\n' \
  'cp a "$OUT" & wait $!; tee >(sleep 0.5; cat > "$STAGE/y") < a > /dev/null' > Wholefile
build 0
holds y one

# These are among README.md's limits: bash tells nobody of these kills.
succeeds_with './gen > part & wait; cat part' half
succeeds_with 'sh -c "./gen; true"' half
succeeds_with 'cat <(./gen && echo more)' half
succeeds_with 'cat <(echo half; kill -KILL $BASHPID)' half
succeeds_with ': >(:); (sh gen.sh &)' half

# Under `ssh host whole`, a command's shell reads no startup file, just as it doesn't elsewhere.
(
  echo 'echo from bashrc' > .bashrc
  export HOME="$PWD" SSH_CLIENT='127.0.0.1 1024 22' SHLVL=0
  succeeds_with 'cat a' one
  ! grep -v '^s: ' log || die "a startup file was read"
)

# Bash does read the file that BASH_ENV names, which may turn its options off.
(
  echo 'set +o pipefail' > setup
  export BASH_ENV="$PWD/setup"
  line_fails './gen | cat > "$OUT"' 'its command exited with 137'
)

# Only a regular file is an output.
for make in 'ln -s "$PWD/a"' mkdir mkfifo; do
  line_fails "$make \"\$OUT\"" "it didn't write the file \$STAGE/x"
done
