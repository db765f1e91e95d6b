usage: skyline [options]
Sets a tower-height puzzle, and prints it with its solution and an explanation.
  -n, --size N           towers on each side, 5 by default (1 to 9)
  -d, --difficulty NAME  medium by default, and only expert needs guesses (one of easy, medium, hard, expert)
  --seed N               repeats an earlier puzzle
  --plan PATH            sets a run of issues, from lines such as 2027-01-11 4 easy
  --from DATE            prints no issue before this date
  --to DATE              prints no issue after this date
  --answers              prints each issue's own solution and explanation
  -h, --help
