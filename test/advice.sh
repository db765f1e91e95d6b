#!/bin/sh
# Runs the built program, $PROGRAM, on plans with an issue that can't be set, and then does what it
# advises. Trying 100 seeds of these is too slow for a simulated machine.
set -eu
. "$(dirname "$0")/helpers.sh"

expect_advice() {
  message=$1
  shift
  expect_exit 1 --plan plan.txt "$@" > out
  [ ! -s out ] || fail "a plan that fails should print nothing"
  echo "skyline: $message" | diff - err
}

# A size that's too small gives no puzzle at all, whatever the gap.
echo "2027-01-11 3 hard" > plan.txt
expect_advice "found no hard puzzle of size 3 for 2027-01-11, so try a larger size on that line"

printf '%s\n' "gap 5" "2027-01-11 2 easy" "2027-01-12 2 medium" "2027-01-13 5 easy" > plan.txt
expect_advice "found no medium puzzle of size 2 for 2027-01-12, so try a larger size on that line" \
  --from 2027-01-13

"$PROGRAM" --plan plan.txt --to 2027-01-11 > published
sed 's/2 medium/4 medium/' plan.txt > larger.txt
"$PROGRAM" --plan larger.txt > out
sed '/^== 2027-01-12/,$d' out | cmp - published

# The hard puzzles of size 4 run out after sixteen issues.
{
  echo "gap 180"
  printf '2027-01-%s 4 hard\n' 11 12 13 14 15 18 19 20 21 22 25 26 27 28 29
  printf '2027-02-%s 4 hard\n' 01 02
} > plan.txt

advice="try a larger size on that line, and leave the gap and the earlier lines as they are"
expect_advice "found no new puzzle for 2027-02-02, so $advice" --from 2027-02-02

# Readers had the puzzle of seed 2027020121 the day before, whose top row is 2341.
sed '$s/4 hard/5 hard/' plan.txt > larger.txt
"$PROGRAM" --plan larger.txt --from 2027-02-02 > out
diff - out << 'END'
== 2027-02-02 ==
Skyline 5 by 5, hard, needs no guesses (seed 2027020200)

Put a tower of each height from 1 to 5 in every row and column. A clue on the
edge says how many towers are visible from there. Taller ones hide shorter ones.

        4
  +---+---+---+---+---+
4 |   |   |   |   |   |
  +---+---+---+---+---+
  |   |   |   |   |   |
  +---+---+---+---+---+
  |   |   |   |   |   | 2
  +---+---+---+---+---+
1 |   |   |   |   |   |
  +---+---+---+---+---+
  |   |   |   |   |   |
  +---+---+---+---+---+
                4   2

Solution for 2027-02-01

        2
  +---+---+---+---+
  | 2 | 3 | 4 | 1 |
  +---+---+---+---+
  | 1 | 2 | 3 | 4 |
  +---+---+---+---+
  | 3 | 4 | 1 | 2 | 2
  +---+---+---+---+
  | 4 | 1 | 2 | 3 | 2
  +---+---+---+---+
            3

END
