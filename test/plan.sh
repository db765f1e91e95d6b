#!/bin/sh
# Runs the built program, $PROGRAM, on a plan for ten years of weekdays. Its issues take the sizes
# in $1 and the difficulties in $2 in turn. The defaults are quick even in a development build.
set -eu
. "$(dirname "$0")/helpers.sh"

# 2027-01-01 is a Friday.
awk -v size_list="${1:-5 5 5 5 6}" -v level_list="${2:-easy medium}" 'BEGIN {
  split("31 28 31 30 31 30 31 31 30 31 30 31", days)
  size_count = split(size_list, sizes)
  level_count = split(level_list, levels)
  weekday = 4
  for (year = 2027; year < 2037; year++)
    for (month = 1; month <= 12; month++)
      for (day = 1; day <= days[month] + (month == 2 && year % 4 == 0); day++) {
        if (weekday < 5) {
          printf "%d-%02d-%02d ", year, month, day
          print sizes[1 + count % size_count], levels[1 + count % level_count]
          count++
        }
        weekday = (weekday + 1) % 7
      }
}' > plan.txt

"$PROGRAM" --plan plan.txt > whole
cut -d ' ' -f 1 plan.txt > dates
[ "$(wc -l < dates)" -eq 2609 ] || fail "the plan isn't ten years of weekdays"
sed -n 's/^== \(.*\) ==$/\1/p' whole | cmp - dates
sed '$d' dates > all_but_last
sed -n 's/^Solution for //p' whole | cmp - all_but_last

# A shorter plan and a range give the same issues, though the attempts run on several cores.
grep '^2027' plan.txt > year.txt
"$PROGRAM" --plan year.txt > parts
"$PROGRAM" --plan plan.txt --from 2028-01-01 --to 2028-12-31 >> parts
sed '/^== 2029/,$d' whole | cmp - parts

# Naming the seed that every other issue took changes nothing.
sed -n 's/^Skyline .*(seed \(.*\))$/\1/p' whole | paste -d ' ' plan.txt - |
  awk 'NR % 2 { print $1, $2, $3; next } { print }' > named.txt
"$PROGRAM" --plan named.txt --to 2028-12-31 | cmp - parts

# The answers are more than a pipe holds, so its reader goes while they're being written.
rm -f pipe  # slow/plan.sh runs this twice in one folder.
mkfifo pipe
head -n 1 < pipe > /dev/null &
expect_exit 141 --plan plan.txt --to 2029-12-31 --answers > pipe
[ ! -s err ] || fail "a closed pipe should end it quietly, but it said $(cat err)"
