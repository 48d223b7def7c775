# Shared by the scripts here, each of which runs the built program, $PROGRAM, in an empty folder.

die() {
  echo "$*"
  exit 1
}

# Runs a build, saves all that it prints in the file log, and checks its exit code.
build() {
  expected=$1
  shift
  code=0
  "$PROGRAM" "$@" > log 2>&1 || code=$?
  [ "$code" = "$expected" ] || die "expected exit code $expected, but got $code: $(cat log)"
}

says() {
  grep -qxF -- "$1" log || die "expected the line '$1', but got: $(cat log)"
}

# Takes every line that the last build printed.
says_only() {
  holds log "$(printf '%s\n' "$@")"
}

# Runs a build that has to succeed, and to print just these lines.
prints() {
  build 0
  says_only "$@"
}

holds() {
  [ "$(cat "$1")" = "$2" ] || die "expected '$2' in $1, but got: $(cat "$1")"
}

# Declares a step named s that makes x by the command $1, from the input $2 or else from a.
one_step() {
  printf 'step s\nin %s\nout x\nrun %s\n' "${2:-a}" "$1" > Wholefile
}

# Runs a build in which step s has to fail for the reason $1, and to leave its old output x.
fails_because() {
  echo old > x
  (
    build 1
    says "s: failed, because $1"
    holds x old
  ) || die "that was for: $(cat Wholefile)"
}

# The same, for a step whose only command is $1, and the reason $2.
line_fails() {
  one_step "$1"
  fails_because "$2"
}

# The same, for a step whose input $1 changes while it runs.
is_voided_by() {
  fails_because "input $1 changed while it ran, which voids the result"
}

# Waits up to 30 s for a command to succeed.
eventually() {
  tries=0
  until "$@"; do
    tries=$((tries + 1))
    [ "$tries" -lt 600 ] || die "gave up waiting for: $*"
    sleep 0.05
  done
}

# A process that has ended but hasn't been reaped has no executable.
has_ended() {
  [ ! -e "/proc/$1/exe" ]
}

# Has later builds bound by file modes, as an ordinary user's are. Root's give up that right.
obey_modes() {
  [ "$(id -u)" = 0 ] || return 0
  bound='setpriv --inh-caps=-all --bounding-set=-dac_override,-dac_read_search,-fowner'
  if ! $bound true 2> /dev/null; then
    echo "as root, this needs setpriv" > "$SKIP_FILE"
    exit 0
  fi

  printf '#!/bin/sh\nexec %s "$UNBOUND" "$@"\n' "$bound" > bound
  chmod +x bound
  export UNBOUND="$PROGRAM"
  PROGRAM=$PWD/bound
}
