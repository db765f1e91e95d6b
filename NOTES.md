# Notes

## Rules that must always hold
1. Every puzzle has exactly one solution, and it's the one that's printed for it.
2. Each edge clue equals the count of towers that are visible in that solution.
3. A deduction never removes a height that a remaining ordering supports. That's what the rule in
   SPEC.md is about: a guess may cross out a supported height once it has shown a dead end.
4. A puzzle that's graded as needing no guesses is finished by the printed deductions alone.
5. A puzzle has the difficulty that the editor asked for: it's no harder, and no easier. It says
   "needs guesses" only if deductions alone can't finish it, however many orderings they work
   through.
6. A puzzle is sparse: without any one of its hints, it couldn't be solved at its difficulty.
7. The four difficulties are unrelated, for one seed and for neighbouring seeds. They share a
   solution only by chance.
8. No step rests on more than 100 orderings of a line, even inside a guess, and each step that
   counts orderings lists them all. The ones that count are those that fit both the line's marks and
   its clues. A dead end has none, and shows only its clues and marks. Using a clue by itself counts
   none either, at any size.
9. No puzzle comes twice in a plan, even turned or mirrored, except as its gap allows.
10. The solution under a puzzle is the previous issue's, and never gives that puzzle away: it isn't
    that puzzle's solution, even turned or mirrored.
11. Extending the plan, or choosing another range, never changes an issue.
12. An issue that names a seed has the puzzle on that seed's single page. If the seed gives no
    puzzle, or would break rule 9 or 10, the run stops with exit code 1, even if its issue is before
    `--from`. A seed after `--to` only has its form checked.
13. Doing what a message advises never changes an earlier issue. A wrong line's message states the
    format, and isn't advice.
14. A plan that fails prints nothing on standard output.
15. Output that can't be written never exits with 0 or 101. That includes the help.

## Other rules
- A puzzle may have given towers. Edge clues are preferred to them.
- The puzzle is the one with the fewest hints among at least 16 of the right difficulty, or among
  those that 4,096 attempts give. A tie goes to the one with fewer given towers. It needn't be the
  sparsest that exists.
- A seed gives the same puzzle for the same size and difficulty, on any number of cores.
- An explanation starts with each clue by itself. After that it prefers a placed height or a
  height's only place, and then the line with the fewest orderings. Only when no step within the
  limit of 100 is left does it guess, and it takes the guess that reaches a dead end soonest.
- The page is plain ASCII, at most 80 columns wide. A dead end's marks that don't fit in one row
  break after a `|`.
- If the caller ignores SIGPIPE, a closed pipe ends a page or a plan with 3 and a message, but ends
  the help quietly with 141.
- A plan may start with a byte order mark.
- A comment needn't be UTF-8. It takes a whole line, so one after an issue or a gap makes that line
  wrong.
- A plan's numbers are digits alone. They may have leading zeros, but no sign.
- A size that's too small for its difficulty isn't a wrong line. If none of an issue's 100 seeds
  gives a puzzle, the message gives its difficulty, size and date. If even one gave a puzzle that
  was passed over, the message says that it found no new puzzle.
- A range with no issue in it exits with 2, even if an earlier issue couldn't be set.
- A `--from` or `--to` before the year 2000 is a bad date, and exits with 2.
