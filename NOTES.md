# Notes

## Open questions
- Does rule 13 cover a wrong line's message? Those say what's wrong and give no advice, so I left
  them. But an editor who adds a gap at the end is told that it "may only come once, before any
  issue", and moving it to the top can change printed issues. Only README.md warns of that.

## Rules that must always hold
1. Every puzzle has exactly one solution, and it's the one that's printed for it.
2. Each edge clue equals the count of towers that are visible in that solution.
3. A deduction never removes a height that a remaining ordering supports. That's what the rule in
   SPEC.md is about: a guess may cross out a supported height once it has shown a dead end.
4. A puzzle that's graded as needing no guesses is finished by the printed deductions alone.
5. A puzzle has the difficulty that the editor asked for: it's no harder, and no easier. It says
   "needs guesses" only if deductions alone can't finish it, however many orderings they work
   through.
6. A puzzle is sparse: without any one of its hints, it couldn't be solved at its difficulty.
7. The four difficulties are unrelated, for one seed and for neighbouring seeds. They share a
   solution only by chance.
8. No step rests on more than 100 orderings of a line, even inside a guess, and each step that
   counts orderings lists them all.
9. No puzzle comes twice in a plan, even turned or mirrored, except as its gap allows.
10. The solution under a puzzle is the previous issue's, and never gives that puzzle away: it isn't
    that puzzle's solution, even turned or mirrored.
11. Extending the plan, or choosing another range, never changes an issue.
12. When an issue that names a seed is printed, its puzzle is the one on that seed's single page.
13. Doing what a message advises never changes an earlier issue.
14. A plan that fails prints nothing on standard output.
15. Output that can't be written never exits with 0 or 101. That includes the help.

## Other rules
- Sizes are 1 to 9, and those below 4 need only give easy puzzles.
- The default is a medium puzzle of size 5.
- A puzzle may have given towers. Edge clues are preferred to them.
- A bitset may be stored in a shorter form than a bit for each ordering, and be intersected afresh
  at each reading of its line.
- The puzzle is the one with the fewest hints among at least 16 of the right difficulty, or among
  those that 4,096 attempts give. A tie goes to the one with fewer given towers. It needn't be the
  sparsest that exists.
- A seed gives the same puzzle for the same size and difficulty, on any number of cores.
- An explanation starts with each clue by itself. After that it prefers a placed height or a
  height's only place, then the line with the fewest orderings, and last the guess that reaches a
  dead end soonest.
- A guess is made only when no step within the limit is left.
- The limit of 100 counts the orderings that fit both a line's marks and its clues. A dead end has
  none, and shows only its clues and marks. Using a clue by itself counts none either, at any size.
- The page is plain ASCII, at most 80 columns wide. A dead end's marks that don't fit in one row
  break after a `|`.
- If the caller ignores SIGPIPE, a closed pipe ends a page or a plan with 3 and a message. It still
  ends the help quietly, with 141.
- A plan may start with a byte order mark, and its comments needn't be UTF-8.
- A comment takes a whole line, so one after an issue or a gap makes that line wrong.
- A plan's numbers are digits alone. They may have leading zeros, but no sign.
- A size that's too small for its difficulty isn't a wrong line. If none of an issue's 100 seeds
  gives a puzzle, the message gives its difficulty, size and date. If even one gave a puzzle that
  was passed over, the message says that it found no new puzzle.
- A range with no issue in it exits with 2, even if an earlier issue couldn't be set.
- A `--from` or `--to` before the year 2000 is a bad date, and exits with 2.
- Only the previous issue's solution is passed over, since a wider rule would change issues that
  are already printed.
- A named seed that would repeat a puzzle, or have the previous issue's solution, is refused with
  exit code 1.
- A named seed that can't be used stops the run even if its issue is before `--from`. One after
  `--to` only has its form checked.
