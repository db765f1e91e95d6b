# skyline
Skyline is a command that sets tower-height puzzles for a newspaper. Each row and column has every
height once, and a clue on the edge says how many towers are visible from there. The editor chooses
a size and a difficulty, and gets a sparse puzzle, its solution and a line-by-line explanation. It
can set a single page, or a run of dated issues from a plan.

## Setting a single page
Build the program, and ask it for a puzzle:

    stet build -o tmp/skyline
    tmp/skyline --size 4 --difficulty medium --seed 1

The page starts like this:

    Skyline 4 by 4, medium, needs no guesses (seed 1)

    Put a tower of each height from 1 to 4 in every row and column. A clue on the
    edge says how many towers are visible from there. Taller ones hide shorter ones.

                2
      +---+---+---+---+
      |   |   |   |   |
      +---+---+---+---+
      |   |   |   |   |
      +---+---+---+---+
    2 |   |   |   |   |
      +---+---+---+---+
      |   |   |   |   | 2
      +---+---+---+---+
        4

The solution comes next, and then the explanation, in steps such as this one:

      9. Row 3 shows 2 from the left, and has 3 orderings left: 2143, 2413 and 2431.
         So r3c4 isn't 4.

The size is 1 to 9, and sizes below 4 only give easy puzzles. Without `--seed` the program picks
one, and prints it so that you can repeat the puzzle. The default is a medium puzzle of size 5.

At every difficulty a reader uses each clue by itself, and the rule that a line has each height
once. The levels differ in how many of one line's remaining orderings the reader has to work
through. Each step that counts orderings lists them all.

| Level | Orderings of one line | At size 6 | Guesses |
|-|-|-|-|
| easy | up to size − 2 (1 below size 4) | 4 | none |
| medium | up to (size − 2)² | 16 | none |
| hard | up to 100 | 100 | none |
| expert | up to 100, inside a guess too | 100 | in a cell with two heights left, and never nested |

A puzzle can't be solved at a lower level than its own, or at its own without any one of its hints.
Deductions alone can't finish an expert puzzle, however many orderings they work through.

The difficulties are unrelated, for one seed and for neighbouring seeds, so they share a solution
only by chance. Small sizes have few solutions (576 at size 4), so those can still repeat.

## Setting a run of issues
A plan is a file that you keep and extend, with a line for each issue of the paper. This writes one,
and prints its second issue:

    cat > tmp/plan.txt << END
    gap 180
    # Week 2
    2027-01-11 4 easy
    2027-01-12 5 hard 4711
    END
    tmp/skyline --plan tmp/plan.txt --from 2027-01-12

An issue has its date, its puzzle and the previous issue's solution:

    == 2027-01-12 ==
    Skyline 5 by 5, hard, needs no guesses (seed 4711)

    Put a tower of each height from 1 to 5 in every row and column. A clue on the
    edge says how many towers are visible from there. Taller ones hide shorter ones.

                2   2
      +---+---+---+---+---+
      |   |   |   |   |   | 2
      +---+---+---+---+---+
      |   |   |   |   |   | 3
      +---+---+---+---+---+
      |   |   |   |   |   |
      +---+---+---+---+---+
      |   |   |   |   |   |
      +---+---+---+---+---+
      |   |   |   |   |   | 2
      +---+---+---+---+---+


    Solution for 2027-01-11

                3
      +---+---+---+---+
      | 3 | 2 | 1 | 4 |
      +---+---+---+---+
      | 4 | 1 | 2 | 3 |
      +---+---+---+---+
    3 | 1 | 3 | 4 | 2 |
      +---+---+---+---+
      | 2 | 4 | 3 | 1 |
      +---+---+---+---+
                    4

With `--answers`, an issue has its date and its whole page instead. `--from` and `--to` are
optional, and include their dates. They never change an issue, since the earlier ones are still set.

Each line gives a date (YYYY-MM-DD, from the year 2000, and later than the one before), a size, a
difficulty and an optional seed. Blank lines and lines that start with `#` are ignored. No puzzle
comes twice, even turned or mirrored. The optional `gap N` (1 to 9999, before any issue) lets one
come again after N days.

An issue with no seed tries 100 in order, from its date followed by 00, such as 2027011100. It
passes over a seed that gives no puzzle, a repeat, or the previous issue's solution, even turned or
mirrored.

To keep a puzzle that you found on a single page, name the seed from its heading. So 2027-01-12
above has the puzzle that `--size 5 --difficulty hard --seed 4711` sets. A seed is digits alone,
from 0 to 9223372036854775807. A named seed is never swapped for another: if it would have been
passed over, the plan is refused, and the message gives the date, the seed and the reason. Earlier
issues don't make way for it, so name another seed, or move it to a later date.

### Warnings for the editor
- **Editing an old line can change later issues,** even those that have been printed. So can adding
  or removing one, or adding, changing or removing the gap. Only add lines at the end.
- **Size 4 soon runs out.** With one every weekday and no gap, the hard puzzles last a few weeks and
  the medium ones under two months. Choose the gap before the first issue is printed. After that,
  change only the line that failed, by giving it a larger size.
- **A gap that has worked for years can still run out.** With `gap 18` and `4 hard` on every weekday
  from 2027-01-11, the seeds run out on 2029-06-01.
- **At size 4, a puzzle's solution may have been in the paper the day before.** Only the previous
  issue's solution is passed over, and the one that was printed in that issue can come again.
- **A late issue takes about as long as the whole plan up to it,** since every run sets the issues
  from the first. With years of `4 hard`, that can be most of a minute.

## Exit codes
| Code | What happened |
|-|-|
| 1 | The size is too small for the difficulty, an issue ran out of seeds, or a named seed was refused. |
| 2 | An option or a plan's line is wrong, the plan can't be read or has no issue to print, or `--plan` came with `--size`, `--difficulty` or `--seed`. |
| 3 | The page, the issues or the help couldn't be written. |
| 101 | A puzzle failed the checks below, which would be a bug. |
| 141 | The output went to a closed pipe, which ends the program quietly. |

A run that exits with 1 or 2 prints nothing on standard output.

## What is proved, and what is only tested
**Every puzzle is checked before it's printed,** and a fault stops the program. It's proved that a
puzzle which passes has the size and the difficulty that were asked for, going by its hardest step.
It has just one solution, which agrees with every clue and given tower. Its steps follow on from
each other, only cross marks out, and end on that solution. Each deduction's reason is true and is
enough for what it crosses out, and each count of orderings is exact. No deduction removes a height
that a remaining ordering supports. A guess does, but it's made between two heights, leads to a line
with no ordering, and rules out only the guessed one. No step counts more than 100 orderings, even
inside a guess. That limit doesn't cover using a clue by itself, or seeing a dead end.

**Of each issue, it's proved** that its puzzle is the one that its seed gave, has passed those
checks, and is no repeat unless the gap has gone by. The solution that goes under it is the previous
issue's, and isn't the same as its own. The earlier issues stay as they were. A named seed is never
swapped, and is only refused if it gives no puzzle, a repeat or the previous issue's solution. An
issue only fails as too small if none of its 100 seeds gave a puzzle, and as having no new puzzle if
one gave a repeat or the previous issue's solution.

**Of the output, it's proved** that a single page's first line gives its size and difficulty, and
says "needs no guesses" just when no step is a guess. A run that exits with 0 has printed that page,
and a plan that exits with 1 or 2 has printed nothing. All output is written in one place, and a
write that fails there ends the run with 3 or 141.

**The rest is only tested,** mostly against slow models and the plain version in src/plain/:
- The proofs don't say that a puzzle is ever found, or passes its checks. So the bitsets and the
  solvers are only tested, as is that a seed keeps its page, whichever core finishes first.
- It's only tested that no hint is spare, that no easier explanation exists, that a guess comes only
  when no step within the limit is left, and that difficulties and neighbouring seeds are unrelated.
  That an expert puzzle needs guesses is tested, and checked on every run by a solver that isn't
  proved to find every deduction.
- The proofs cover grids and steps as data. Apart from a single page's first line, all text is only
  tested, including the drawn grids, the sentences, their lists of orderings and the 80 columns. So
  are the messages, and which of 3 and 141 a failed write gives.
- The proofs of a plan are about one issue at a time, and the code that compares turned and mirrored
  grids is only tested. So are reading a plan, using its gap, setting its issues in order from the
  first (even before `--from`), taking the first seed that will do, and choosing the range.
- It's only tested that a named seed prints its single page's puzzle, and that extending a plan,
  choosing another range or following a message's advice never changes an earlier issue.

`stet prove` checks the proofs, and `stet test --scripts` runs the tests. slow/plan.sh tries a long
plan at the large sizes, and is run by hand.

## How it works
src/catalog.stet ranks the orderings of a line of eight at compile time, and builds a bitset for
each clue and cell value. It stores a bitset as the two halves of its orderings, which takes six
vectors, and src/orderings.stet intersects them in registers each time that a line is read.
src/eights.stet reads a line from both ends, and src/readings.stet reads a line of any other size as
lines of eight. src/heights.stet explains the forms that a line's marks take on the way.

src/setter.stet draws solved grids on every core, and src/thinning.stet drops each hint that the
difficulty can spare. It asks src/small_solver.stet, or src/nine_solver.stet at size 9, which pass
the results between crossing lines until nothing changes. src/board.stet then solves the best puzzle
in a reader's order, for the explanation, and src/audit.stet checks that without the bitsets.
src/entry.stet lists the claims about a finished puzzle.

src/plan.stet reads a plan, src/series.stet chooses each issue's seed, src/layout.stet turns and
mirrors the grids that it compares, and src/issues.stet lays out the run.

The whole command's tests are in src/command/. The checks that are independent of the code are
src/plain/, src/model.tests, src/grader.tests, the model in src/issues.tests, and src/reader.tests,
which follows a printed page as a reader would.

## How long it takes
On four cores with AVX-512, a 9 by 9 puzzle takes 2 to 3 ms, or 6 ms for an expert one, and under
3 MB. These times are for ten years of weekdays from 2027-01-11. A similar machine may take a third
longer, and one with only AVX2 about 60% longer.

| Issues | Time |
|-|-|
| a mix of sizes 5 to 9 | 2 s |
| `9 expert` | 11 s |
| `4 hard` with `gap 1` | 9 s |
| `4 hard` with `gap 14` | 28 s |
| `4 hard` with `gap 16` | 45 s |
