#!/bin/sh
# Compares the pages of the built program, $PROGRAM, with their recorded checksums, since a seed has
# to go on giving the same page.
set -eu
. "$(dirname "$0")/helpers.sh"

# Each of these checksums is of a fortnight's stock, which is the pages for seeds 1 to 14.
while read -r size difficulty expected; do
  : > pages
  for seed in 1 2 3 4 5 6 7 8 9 10 11 12 13 14; do
    "$PROGRAM" --size "$size" --difficulty "$difficulty" --seed $seed >> pages
  done

  [ "$(cksum < pages)" = "$expected" ] || fail "the $difficulty pages of size $size have changed"
done << END
6 easy 2679171055 74801
6 medium 366255364 81167
6 hard 1556352859 90829
6 expert 614755496 124745
7 easy 566851129 105973
7 medium 489285783 122748
7 hard 4014966627 144324
7 expert 2379114933 187133
8 easy 2745451520 138331
8 medium 2722764204 163435
8 hard 144256700 203225
8 expert 3448478975 364838
9 easy 3873530369 178886
9 medium 1078897858 232296
9 hard 3338606347 246587
9 expert 2789513079 505128
END

# Some single pages that the owner has on record.
while read -r sum bytes arguments; do
  "$PROGRAM" $arguments > page
  [ "$(cksum < page)" = "$sum $bytes" ] || fail "the page for $arguments has changed"
done << END
4189910250 2322 --size 4 --difficulty medium --seed 1
4001859245 4074 --seed 7
350035454 5699 --size 6 --difficulty medium --seed 20270109
2624632340 17281 --size 9 --difficulty medium --seed 4
282196972 443 --size 1 --difficulty easy --seed 4
END
