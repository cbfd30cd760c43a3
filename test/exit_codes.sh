#!/bin/sh
# Tests the output and exit codes of the built program, $PROGRAM. It runs in an empty folder.
set -eu

# Runs a command, saves what it prints in the files out and err, and checks its exit code.
expect_exit() {
  expected_code=$1
  shift
  code=0
  "$@" > out 2> err || code=$?
  if [ "$code" != "$expected_code" ]; then
    echo "$*: expected exit code $expected_code, but got $code: $(cat err)"
    exit 1
  fi
}

expect_text() {
  grep -qF -- "$2" "$1" || { echo "expected '$2' in $1, but got: $(cat "$1")"; exit 1; }
}

printf 'port T via ramp 1\nport S via ramp 1\n########\n#[S>[T>1\n########\n' > clear.deck
expect_exit 0 "$PROGRAM" clear.deck
expect_text out '2 vehicles: 2 unloaded, 0 blocked'

sed 's/\[S>\[T>/[T>[S>/' clear.deck > trapped.deck
expect_exit 1 "$PROGRAM" < trapped.deck
expect_text out 'blocked by #2 (for S)'

expect_exit 0 "$PROGRAM" --shunt trapped.deck
expect_text out '2 vehicles: 2 unloaded, 0 blocked, 1 shunt'
expect_exit 1 "$PROGRAM" --shunt --keep 2 trapped.deck
expect_exit 2 "$PROGRAM" --shunt --keep '1, 2' trapped.deck
expect_text err "' 2'"

expect_exit 2 "$PROGRAM" missing
expect_text err 'no such file or folder'

expect_exit 0 "$PROGRAM" --help
expect_text out usage
expect_text out --shunt
expect_text out --keep
expect_text out --by-lane
