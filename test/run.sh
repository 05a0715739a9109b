#!/bin/sh
# Runs the built program, $PROGRAM, in an empty folder.
set -eu

# Runs the program, saves what it prints in the files out and err, and checks its exit code.
bracket() {
  expected_code=$1
  shift
  code=0
  "$PROGRAM" "$@" > out 2> err || code=$?
  if [ "$code" != "$expected_code" ]; then
    echo "$*: expected exit code $expected_code, but got $code: $(cat err)"
    exit 1
  fi
}

expect_text() {
  grep -qF -- "$2" "$1" || { echo "expected '$2' in $1, but got: $(cat "$1")"; exit 1; }
}

echo '[Trail Blazers, Heat] best of 3 (Heat)  # game 1 went to overtime' > playoffs.txt
bracket 0 check playoffs.txt
expect_text out '2 of 2 teams are still in'

bracket 2 check missing.txt
expect_text err 'no such file or folder'

bracket 0 --help
expect_text out usage
