#!/bin/sh
# Runs the built program, $PROGRAM, with each kind of output, where that can't be written.
set -eu

fail() {
  echo "$*" >&2
  exit 1
}

expect_incomplete() {
  code=0
  "$PROGRAM" "$@" 2> err || code=$?
  [ "$code" = 3 ] || fail "$*: expected exit code 3, but got $code: $(cat err)"
  grep -q "^skyline: the output is incomplete" err || fail "$*: it said $(cat err)"
}

expect_quiet_end() {
  code=0
  "$PROGRAM" "$@" 2> err || code=$?
  [ "$code" = 141 ] && [ ! -s err ] || fail "$*: expected a quiet 141, but got $code: $(cat err)"
}

echo "2027-01-11 4 easy" > plan.txt

# Descriptor 4 is a pipe whose reader has gone.
mkfifo pipe
exec 3<> pipe 4> pipe 3<&-

for options in "--seed 1" "--plan plan.txt" "--plan plan.txt --answers" --help -h "-n 4 --help"; do
  expect_incomplete $options > /dev/full
  expect_incomplete $options >&-
  expect_incomplete $options 1< plan.txt
  expect_quiet_end $options >&4
done

# Some callers ignore SIGPIPE, and then it's the write that fails.
trap '' PIPE
expect_quiet_end --help >&4
expect_incomplete --seed 1 >&4
