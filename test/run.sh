#!/bin/sh
# Tests the output and exit codes of the built program, $PROGRAM. It runs in an empty folder.
set -eu

# Runs a command, saves what it prints in the files out and err, and checks its exit code.
expect_exit() {
  expected_code=$1
  shift
  code=0
  "$@" > out 2> err || code=$?
  if [ "$code" != "$expected_code" ]; then
    echo "$*: expected exit code $expected_code, but got $code: $(cat err)"
    exit 1
  fi
}

expect_text() {
  grep -qF -- "$2" "$1" || { echo "expected '$2' in $1, but got: $(cat "$1")"; exit 1; }
}

example=$(dirname "$0")/../examples/home.json

expect_exit 0 "$PROGRAM" "$example" attic
expect_text out 'Old placer: unsafe at step 1'
expect_text out '5 moves, copying 10,820 MB'

expect_exit 1 "$PROGRAM" "$example" desk
expect_text out 'no other machine has disks'

expect_exit 0 "$PROGRAM" "$(dirname "$0")/../examples/spares.json" desk
expect_text out '2 stops, costing 8, and 1 move, copying 700 MB'

expect_exit 0 "$PROGRAM" --late-stops "$(dirname "$0")/../examples/spares.json" desk
expect_text out '3.  dns     stop on desk'

expect_exit 2 "$PROGRAM" missing attic
expect_text err 'no such file or folder'

# The Go placer is in a folder beside the program.
cp "$PROGRAM" alone
expect_exit 2 ./alone "$example" attic
expect_text err 'is missing'

expect_exit 0 "$PROGRAM" --help
expect_text out usage
