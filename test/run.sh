#!/bin/sh
# Tests the output and exit codes of the built program, $PROGRAM. It runs in an empty folder.
set -eu

# Runs a command, saves what it prints in the files out and err, and checks its exit code.
expect_exit() {
  expected_code=$1
  shift
  code=0
  "$@" > out 2> err || code=$?
  if [ "$code" != "$expected_code" ]; then
    echo "$*: expected exit code $expected_code, but got $code: $(cat err)"
    exit 1
  fi
}

expect_text() {
  grep -qF -- "$2" "$1" || { echo "expected '$2' in $1, but got: $(cat "$1")"; exit 1; }
}

echo 0 0.5 0.67 0.83 1.01 1.47 > in
expect_exit 0 "$PROGRAM" --tempo 120 --meters 3/4,5/8 in
expect_text out '1  3/4  | 1/4 3:2[1/8 1/8 1/8] 1/4 |'
expect_text out '2  5/8  | 1/4 ~3/8 |'

expect_exit 2 "$PROGRAM" --tempo 120 missing
expect_text err 'no such file or folder'

if [ -w /dev/full ]; then
  expect_exit 3 sh -c '"$0" --tempo 120 in > /dev/full' "$PROGRAM"
  expect_text err 'the output is incomplete'
fi

expect_exit 0 "$PROGRAM" --help
expect_text out usage
expect_text out '--end SECONDS'
