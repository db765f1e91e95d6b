#!/bin/sh
# Runs the built program, $PROGRAM, on a plan whose hard puzzles of size 4 run out after sixteen
# issues, and then does what it advises.
set -eu

fail() {
  echo "$*"
  exit 1
}

{
  echo "gap 180"
  printf '2027-01-%s 4 hard\n' 11 12 13 14 15 18 19 20 21 22 25 26 27 28 29
  printf '2027-02-%s 4 hard\n' 01 02
} > plan.txt

code=0
"$PROGRAM" --plan plan.txt --from 2027-02-02 > out 2> err || code=$?
[ "$code" = 1 ] && [ ! -s out ] || fail "expected exit code 1 and no output, but got $code"
echo "skyline: found no new puzzle for 2027-02-02, so try a larger size on that line, and leave" \
  "the gap and the earlier lines as they are" | diff - err

# Readers had the puzzle of seed 2027020121 the day before, whose top row is 2341.
sed '$s/4 hard/5 hard/' plan.txt > larger.txt
"$PROGRAM" --plan larger.txt --from 2027-02-02 > out
diff - out << 'END'
== 2027-02-02 ==
Skyline 5 by 5, hard, needs no guesses (seed 2027020200)

Put a tower of each height from 1 to 5 in every row and column. A clue on the
edge says how many towers are visible from there. Taller ones hide shorter ones.

        4
  +---+---+---+---+---+
4 |   |   |   |   |   |
  +---+---+---+---+---+
  |   |   |   |   |   |
  +---+---+---+---+---+
  |   |   |   |   |   | 2
  +---+---+---+---+---+
1 |   |   |   |   |   |
  +---+---+---+---+---+
  |   |   |   |   |   |
  +---+---+---+---+---+
                4   2

Solution for 2027-02-01

        2
  +---+---+---+---+
  | 2 | 3 | 4 | 1 |
  +---+---+---+---+
  | 1 | 2 | 3 | 4 |
  +---+---+---+---+
  | 3 | 4 | 1 | 2 | 2
  +---+---+---+---+
  | 4 | 1 | 2 | 3 | 2
  +---+---+---+---+
            3

END
