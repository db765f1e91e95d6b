#!/bin/sh
# Runs the built program, $PROGRAM, with each kind of output, where that can't be written.
set -eu
. "$(dirname "$0")/helpers.sh"

expect_incomplete() {
  expect_exit 3 "$@"
  grep -q "^skyline: the output is incomplete" err || fail "$*: it said $(cat err)"
}

expect_quiet_end() {
  expect_exit 141 "$@"
  [ ! -s err ] || fail "$*: it should end quietly, but said $(cat err)"
}

echo "2027-01-11 4 easy" > plan.txt

# Descriptor 4 is a pipe whose reader has gone.
mkfifo pipe
exec 3<> pipe 4> pipe 3<&-

for options in "--seed 1" "--plan plan.txt" "--plan plan.txt --answers" --help -h "-n 4 --help"; do
  expect_incomplete $options > /dev/full
  expect_incomplete $options >&-
  expect_incomplete $options 1< plan.txt
  expect_quiet_end $options >&4
done

# These issues are more than a buffer holds, so the write fails before the end.
for month in 01 02 03 04 05 06 07 08 09 10 11 12; do
  printf "2027-$month-%02d 5 easy\n" $(seq 28)
done > long.txt

expect_incomplete --plan long.txt > /dev/full

# Some callers ignore SIGPIPE, and then it's the write that fails.
trap '' PIPE
expect_quiet_end --help >&4
expect_incomplete --seed 1 >&4
