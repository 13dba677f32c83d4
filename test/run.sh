#!/bin/sh
# Tries the built program, $PROGRAM, on real pipes and devices. It runs in an empty folder.
set -eu

# Runs a command, saves its messages in the file err, and checks its exit code.
expect_exit() {
  expected_code=$1
  shift
  code=0
  "$@" 2> err || code=$?
  if [ "$code" != "$expected_code" ]; then
    echo "$*: expected exit code $expected_code, but got $code: $(cat err)" >&2
    exit 1
  fi
}

expect_exit 0 "$PROGRAM" table 51.5 --from 2028-01-01 > sheet
test "$(grep -c '^2028-' sheet)" = 366

expect_exit 2 "$PROGRAM" table 91

# Input that's wrong is refused, even if it never ends.
yes | expect_exit 2 timeout 60 "$PROGRAM" follow

# Output that's lost is reported, unless its reader has just seen enough.
if [ -w /dev/full ]; then
  expect_exit 3 "$PROGRAM" table 51.5 > /dev/full
  grep -q 'the output is incomplete' err
fi

# This is far more than a pipe holds.
"$PROGRAM" table 51.5 --from 2000-01-01 --to 2999-12-31 2> err | head -n 1 > first
grep -q '^Sunrise at latitude 51.5' first
test ! -s err
