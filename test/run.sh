#!/bin/sh
# Tests the output and exit codes of the built program, $PROGRAM. It runs in an empty folder.
set -eu

# Runs a command, saves what it prints in the files out and err, and checks its exit code.
expect_exit() {
  expected_code=$1
  shift
  code=0
  "$@" > out 2> err || code=$?
  if [ "$code" != "$expected_code" ]; then
    echo "$*: expected exit code $expected_code, but got $code: $(cat err)"
    exit 1
  fi
}

expect_text() {
  grep -qF -- "$2" "$1" || { echo "expected '$2' in $1, but got: $(cat "$1")"; exit 1; }
}

weekend="$(dirname "$0")/../examples/weekend.txt"
expect_exit 0 "$PROGRAM" "$weekend"
expect_text out 'Overflow   day 2 04:58:14  day 2 06:00:00  1:01:46   172.1  spilled'
expect_text out 'Dry spell  day 2 18:50:20  day 2 22:00:00  3:09:40  1977.1  undelivered'
expect_text out 'Dry spell  day 3 09:41:56  day 3 11:00:00  1:18:04   671.0  undelivered'
expect_text out "The tank doesn't last"

expect_exit 0 "$PROGRAM" "$weekend" --truck 3000 --truck-hours 8-17
expect_text out 'The tank lasts if you order 2 loads.'

# The example says how many hours it has, so it isn't said to last when its demand is damaged.
sed '/# Friday/q' "$weekend" > friday
expect_exit 2 "$PROGRAM" friday
expect_text err 'hours is 54, but demand has 12 numbers'
sed 's/ 1600/ 1 600/' "$weekend" > shifted
expect_exit 2 "$PROGRAM" shifted
expect_text err 'hours is 54, but demand has 56 numbers'

expect_exit 2 "$PROGRAM" missing
expect_text err 'no such file or folder'

expect_exit 0 "$PROGRAM" --help
expect_text out usage

# A report that's cut short mustn't pass for a whole one.
if [ -w /dev/full ]; then
  expect_exit 3 sh -c '"$0" "$1" > /dev/full' "$PROGRAM" "$weekend"
  expect_text err 'the output is incomplete'
fi
