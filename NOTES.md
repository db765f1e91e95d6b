# Notes

## Open questions
- **Which sizes?** The spec gives none. Sizes are 1 to 9, so that a height is one digit. The bitsets
  grow with the factorial of the size: 4 MB at 9, 54 MB at 10 and 700 MB at 11.
- **May a puzzle show towers inside the grid?** The spec only speaks of edge clues, but they seldom
  pin down a large square. So a puzzle may have given towers, and edge clues are preferred to them.

## Rules that must always hold
1. Every puzzle has exactly one solution, and it's the one that's printed.
2. Each edge clue equals the count of towers that are visible in that solution.
3. An explanation never removes a height that a remaining ordering supports.
4. A puzzle that's graded as needing no guesses is finished by the printed deductions alone.
5. A puzzle has the difficulty that the editor asked for: it's no harder, and no easier.
6. A puzzle is sparse: without any one of its hints, it couldn't be solved at its difficulty.
