# Shared by the scripts here. Each starts in an empty folder, with the built program in $PROGRAM.
mkdir bin tmp
export PATH="$PWD/bin:/usr/bin:/bin" TMPDIR="$PWD/tmp" LC_ALL=C

fail() {
  echo "$*"
  exit 1
}

# Writes a shell script that can be run: script FILE BODY
script() {
  printf '#!/bin/sh\n%s\n' "$2" > "$1"
  chmod +x "$1"
}

# Runs a command, saves what it prints in the files out and err, and checks its exit code.
expect_exit() {
  expected_code=$1
  shift
  code=0
  "$@" > out 2> err || code=$?
  [ "$code" = "$expected_code" ] || fail "$*: expected exit code $expected_code, but got $code: $(cat out err)"
}

expect_text() {
  grep -qF -- "$2" "$1" || fail "expected '$2' in $1, but got: $(cat "$1")"
}

expect_output() {
  [ "$(cat out)" = "$1" ] || fail "expected the output '$1', but got: $(cat out)"
}

# Runs a script behind the stand-ins, with its records in the file log.
record() {
  rm -f log
  "$PROGRAM" run --log log "$@"
}
