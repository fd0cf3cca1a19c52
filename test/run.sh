#!/bin/sh
# Tests the output and exit codes of the built program, $PROGRAM. It runs in an empty folder.
set -eu

# Runs a command, saves what it prints in the files out and err, and checks its exit code.
expect_exit() {
  expected_code=$1
  shift
  code=0
  "$@" > out 2> err || code=$?
  if [ "$code" != "$expected_code" ]; then
    echo "$*: expected exit code $expected_code, but got $code: $(cat err)"
    exit 1
  fi
}

expect_text() {
  grep -qF -- "$2" "$1" || { echo "expected '$2' in $1, but got: $(cat "$1")"; exit 1; }
}

printf 'route Bus\nfirst 9:00\nevery 20 until 10:00\n' > small
expect_exit 0 "$PROGRAM" departures small
expect_text out '9:00, 9:20, 9:40, 10:00'

expect_exit 2 "$PROGRAM" departures missing
expect_text err 'no such file or folder'

# A card that was cut short may lack its last connection, so that mustn't look like success.
if [ -w /dev/full ]; then
  expect_exit 3 sh -c '"$PROGRAM" departures small > /dev/full'
  expect_text err 'the output is incomplete'
fi

expect_exit 0 "$PROGRAM" --help
expect_text out usage
