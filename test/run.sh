#!/bin/sh
# Tests the output and exit codes of the built program, $PROGRAM. It runs in an empty folder.
set -eu

# Runs a command, saves what it prints in the files out and err, and checks its exit code.
expect_exit() {
  expected_code=$1
  shift
  code=0
  "$@" > out 2> err || code=$?
  if [ "$code" != "$expected_code" ]; then
    echo "$*: expected exit code $expected_code, but got $code: $(cat err)"
    exit 1
  fi
}

expect_text() {
  grep -qF -- "$2" "$1" || { echo "expected '$2' in $1, but got: $(cat "$1")"; exit 1; }
}

example=$(dirname "$0")/../example

expect_exit 0 "$PROGRAM" "$example/rules.txt" "$example/log.txt" --at 2027-01-04T12:00:00Z
diff "$example/report.txt" out

echo '2027-01-04T06:00:00Z wash H9 end' > log
expect_exit 1 "$PROGRAM" "$example/rules.txt" log
expect_text err 'line 1: the rules list no equipment named H9'

expect_exit 2 "$PROGRAM" "$example/rules.txt" missing
expect_text err 'no such file or folder'

# A report that was lost mustn't look like one with nothing to hold.
if [ -w /dev/full ]; then
  expect_exit 3 sh -c '"$@" > /dev/full' sh "$PROGRAM" "$example/rules.txt" "$example/log.txt" \
    --at 2027-01-04T12:00:00Z
  expect_text err 'the output is incomplete'
fi

expect_exit 0 "$PROGRAM" --help
expect_text out usage
