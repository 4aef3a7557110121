#!/bin/sh
# Tests the output and exit codes of the built program, $PROGRAM. It runs in an empty folder.
set -eu

# Runs a command, saves what it prints in the files out and err, and checks its exit code.
expect_exit() {
  expected_code=$1
  shift
  code=0
  "$@" > out 2> err || code=$?
  if [ "$code" != "$expected_code" ]; then
    echo "$*: expected exit code $expected_code, but got $code: $(cat err)"
    exit 1
  fi
}

expect_text() {
  grep -qF -- "$2" "$1" || { echo "expected '$2' in $1, but got: $(cat "$1")"; exit 1; }
}

examples=$(dirname "$0")/../examples

expect_exit 0 "$PROGRAM" trace "$examples/walk.txt" "$examples/old-town.map"
expect_text out 'From Market Cross, 1,152 m on the map'

expect_exit 0 "$PROGRAM" revise "$examples/walk.txt" "$examples/old-town.map" "$examples/closures.txt"
diff "$examples/revised.txt" out
expect_text err 'Missed: the Old Mill.'

expect_exit 0 "$PROGRAM" slip "$examples/walk.txt" "$examples/old-town.map" "$examples/closures.txt"
diff "$examples/slip.txt" out

printf 'Castle Hill\nFord Lane\n' > closures
expect_exit 1 "$PROGRAM" revise "$examples/walk.txt" "$examples/old-town.map" closures
expect_text err 'no open way'

expect_exit 2 "$PROGRAM" trace missing "$examples/old-town.map"
expect_text err 'no such file or folder'

if [ -w /dev/full ]; then
  to_full_disk() { "$@" > /dev/full; }
  expect_exit 3 to_full_disk "$PROGRAM" trace "$examples/walk.txt" "$examples/old-town.map"
  expect_text err 'the output is incomplete'
fi

expect_exit 2 "$PROGRAM" revise

expect_exit 0 "$PROGRAM" --help
expect_text out usage
