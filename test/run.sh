#!/bin/sh
# Tests the output and exit codes of the built program, $PROGRAM. It runs in an empty folder.
set -e

# Runs a command, saves what it prints in the files out and err, and checks its exit code.
expect_exit() {
  expected_code=$1
  shift
  code=0
  "$@" > out 2> err || code=$?
  if [ "$code" != "$expected_code" ]; then
    echo "$*: expected exit code $expected_code, but got $code: $(cat err)"
    exit 1
  fi
}

expect_text() {
  grep -qF -- "$2" "$1" || { echo "expected '$2' in $1, but got: $(cat "$1")"; exit 1; }
}

printf 'table 1: 2, ramp\ntable 2: 1\nhousehold Lee: Ann, Bob\nguests: Cy\n' > wedding
printf 'Table 1: 2 of 2 seats (ramp)\n  Lee: Ann, Bob\n\nTable 2: 1 of 1 seat\n  Cy\n' > expected
expect_exit 0 "$PROGRAM" wedding
diff expected out

if [ -w /dev/full ]; then
  expect_exit 5 sh -c '"$PROGRAM" wedding > /dev/full'
  expect_text err 'the output is incomplete'
fi

echo 'needs ramp: Cy' >> wedding
expect_exit 1 "$PROGRAM" wedding
expect_text out 'line 5: needs ramp: Cy'

expect_exit 2 "$PROGRAM" missing
expect_text err 'no such file or folder'
