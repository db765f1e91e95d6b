#!/bin/sh
# Runs the built program, $PROGRAM, at every size and difficulty. Each run audits its own puzzle.
set -eu
. "$(dirname "$0")/helpers.sh"
max_seconds=30

for size in 4 5 6 7 8 9; do
  for difficulty in easy medium hard expert; do
    for seed in 1 2 3; do
      set -- --size $size --difficulty $difficulty --seed $seed
      expect_exit 0 "$@" > out
      grep -q "^Skyline $size by $size, $difficulty," out || fail "$*: the heading is wrong"
      if grep -q 'Guess that' out; then
        [ $difficulty = expert ] || fail "$*: it guesses"
      else
        [ $difficulty != expert ] || fail "$*: it doesn't guess"
      fi
    done
  done
done

# The attempts run on several cores, and a seed still repeats its puzzle.
mv out first
expect_exit 0 --size 9 --difficulty expert --seed 3 > out
cmp first out

expect_exit 1 --size 3 --difficulty expert > out
expect_exit 1 --size 3 --difficulty hard --seed 1 > out
[ ! -s out ] && grep -q found err || fail "size 3: it should only say that it found no puzzle"
expect_exit 2 --size 10 > out
