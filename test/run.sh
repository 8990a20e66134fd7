#!/bin/sh
# Tests the output and exit codes of the built program, $PROGRAM. It runs in an empty folder.
set -eu

# Runs a command, saves what it prints in the files out and err, and checks its exit code.
expect_exit() {
  expected_code=$1
  shift
  code=0
  "$@" > out 2> err || code=$?
  if [ "$code" != "$expected_code" ]; then
    echo "$*: expected exit code $expected_code, but got $code: $(cat err)"
    exit 1
  fi
}

expect_text() {
  grep -qF -- "$2" "$1" || { echo "expected '$2' in $1, but got: $(cat "$1")"; exit 1; }
}

printf 'aircraft out home 170 0\naircraft home out 175 2\n' > in
expect_exit 0 "$PROGRAM" in
expect_text out 'Shortest period: 172 1/2 minutes'

printf 'crew out home 60 0\ncrew home out 60 0\n' | expect_exit 1 "$PROGRAM"
expect_text out Impossible

expect_exit 2 "$PROGRAM" missing
expect_text err 'no such file or folder'

# Lost output comes before an impossible network's code, since the circle wasn't shown.
without_output() {
  "$PROGRAM" "$@" >&-
}

expect_exit 3 without_output in
expect_text err 'the output is incomplete'
printf 'crew out out 60 0\n' | expect_exit 3 without_output

onto_full_disk() {
  "$PROGRAM" "$@" > /dev/full
}

if [ -c /dev/full ]; then
  expect_exit 3 onto_full_disk in
  expect_text err 'the disk is full'
fi

expect_exit 0 "$PROGRAM" --help
expect_text out usage
