#!/bin/sh
# Prints a fortnight's stock of puzzles. A seed has to go on giving the page that it gave before the
# program was tuned, so these are that version's checksums of the pages for seeds 1 to 14.
set -eu

while read -r size difficulty expected; do
  : > pages
  for seed in 1 2 3 4 5 6 7 8 9 10 11 12 13 14; do
    "$PROGRAM" --size "$size" --difficulty "$difficulty" --seed $seed >> pages
  done

  if [ "$(cksum < pages)" != "$expected" ]; then
    echo "the $difficulty pages of size $size have changed"
    exit 1
  fi
done << END
6 easy 137816789 74282
6 medium 366255364 81167
6 hard 4028437835 93112
6 expert 2350931481 126316
7 easy 1325828574 105596
7 medium 489285783 122748
7 hard 1654693508 139750
7 expert 2139047874 192472
8 easy 3730822162 138801
8 medium 2722764204 163435
8 hard 2929786284 182303
8 expert 3440960858 324533
9 easy 2515348055 175629
9 medium 1078897858 232296
9 hard 2730723930 239303
9 expert 896107222 426084
END
