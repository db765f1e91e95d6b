# skyline
A command that sets tower-height puzzles. Each row and column has every height once, and a clue on
the edge says how many towers are visible from there. It prints a sparse puzzle, its solution and a
line-by-line explanation.

    stet build -o tmp/skyline
    tmp/skyline --size 4 --difficulty medium --seed 1

The size is 1 to 9. Without `--seed` it picks one, and prints it so that you can repeat the puzzle.
Here's part of what that command prints:

                2
      +---+---+---+---+
      |   |   |   |   |
      +---+---+---+---+
      |   |   |   |   |
      +---+---+---+---+
    2 |   |   |   |   |
      +---+---+---+---+
      |   |   |   |   | 2
      +---+---+---+---+
        4

      9. Row 3 shows 2 from the left, and has 3 orderings left: 2143, 2413 and 2431.
         So r3c4 isn't 4.

It exits with 1 if it finds no puzzle that hard (sizes below 4 only give easy ones), with 2 for a
wrong option, and with 3 if the output can't be written.

## Difficulty
At every level a reader uses each clue by itself, and the rule that a line has each height once. The
levels differ in how many of one line's remaining orderings the reader has to work through.

| Level | Orderings of one line | At size 6 | Guesses |
|-|-|-|-|
| easy | up to size − 2 (1 below size 4) | 4 | none |
| medium | up to (size − 2)² | 16 | none |
| hard | any number | | none |
| expert | any number | | in a cell with two heights left, and never nested |

A puzzle can't be solved at a lower level than its own, or at its own without any one of its hints.

## How it works
src/catalog.stet ranks the orderings of a line of eight at compile time, and builds a bitset for
each clue and cell value. It stores a bitset as the two halves of its orderings, which takes six
vectors, and src/orderings.stet intersects them in registers. src/eights.stet reads a line from both
ends, and src/readings.stet reads a line of any other size as lines of eight.

src/setter.stet draws solved grids on every core, and src/thinning.stet drops each hint that the
difficulty can spare. It asks src/small_solver.stet, or src/nine_solver.stet at size 9, which pass
the results between crossing lines until nothing changes. src/board.stet then solves the best puzzle
in a reader's order, for the explanation, and src/audit.stet checks that without the bitsets.

On four cores with AVX-512, a 9 by 9 puzzle takes about 3 ms, or 7 ms for an expert one, and under
3 MB. With only AVX2 it takes about a fifth longer.

## How sure it is
**Checked on every run.** The audit replays the explanation, and the program stops without printing
if a step is wrong or the steps don't finish the grid. It's proved that when the audit passes:
- The solution has each height once in every row and column, and agrees with each given tower. Each
  edge clue equals the count visible in it.
- The puzzle has no other solution.
- No deduction removes a height that's in an ordering which fits the line's clues and the marks that
  the deduction starts from.

**Only tested,** mostly against a slow model that calls none of the program's code, or against the
plain version of the program in src/plain/:
- The bitsets and the solvers, and that their puzzles pass the audit.
- The difficulty, and that no hint is spare (up to size 6).
- That the choice of a puzzle doesn't depend on the order in which the cores finish.
- The printed text. A test reads the page as a reader would, checks each sentence, and has to end on
  the printed solution, with no guess unless the heading says so.
- That a seed gives the same page as in the plain version. test/stock.sh has the checksums of 224 of
  those pages, of sizes 6 to 9.
