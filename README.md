# skyline
A command that sets tower-height puzzles. Each row and column has every height once, and a clue on
the edge says how many towers are visible from there. It prints a sparse puzzle, its solution and a
line-by-line explanation.

    stet build -o tmp/skyline
    tmp/skyline --size 4 --difficulty medium --seed 1

The size is 1 to 9. Without `--seed` it picks one, and prints it so that you can repeat the puzzle.
The difficulties are unrelated, for one seed and for neighbouring seeds, so they share a solution
only by chance. Small sizes have few solutions (576 at size 4), so those can still repeat.
Here's part of what the command above prints:

                2
      +---+---+---+---+
      |   |   |   |   |
      +---+---+---+---+
      |   |   |   |   |
      +---+---+---+---+
    2 |   |   |   |   |
      +---+---+---+---+
      |   |   |   |   | 2
      +---+---+---+---+
        4

      9. Row 3 shows 2 from the left, and has 3 orderings left: 2143, 2413 and 2431.
         So r3c4 isn't 4.

It exits with 1 if it finds no puzzle that hard (sizes below 4 only give easy ones), with 2 for a
wrong option, and with 3 if the page or the help can't be written. A closed pipe ends it quietly
with 141.

## A run of issues
`--plan FILE` sets a puzzle for each issue of the paper, from a file that you keep and extend:

    gap 180
    # Week 2
    2027-01-11 4 easy
    2027-01-12 5 hard 4711

Each issue has a date (YYYY-MM-DD, from the year 2000, and later than the one before), a size, a
difficulty and an optional seed. Blank lines and lines that start with `#` are ignored. No puzzle
comes twice, even turned or mirrored. The optional `gap N` (1 to 9999, before any issue) lets one
come again after N days.

    tmp/skyline --plan plan.txt --from 2027-01-12 --to 2027-01-15

An issue prints its date, its puzzle and the previous issue's solution. With `--answers` it prints
its date and its whole page instead. `--from` and `--to` are optional, and include their dates. They
never change an issue, since the earlier ones are still set.

An issue with no seed tries 100 in order, from its date followed by 00, such as 2027011100. It
passes over a seed that gives no puzzle, a repeat, or the previous issue's solution, even turned or
mirrored.

To keep a puzzle that you found on a single page, name the seed from its heading. So 2027-01-12
above has the puzzle that `--size 5 --difficulty hard --seed 4711` sets. A seed is digits alone,
from 0 to 9223372036854775807. A named seed is never swapped for another: if it would have been
passed over, the plan is refused, and the message gives the date, the seed and the reason. Earlier
issues don't make way for it, so name another seed, or move it to a later date.

- **Size 4 soon runs out.** With one every weekday and no gap, the hard puzzles last a few weeks and
  the medium ones under two months. Choose the gap before the first issue is printed. After that,
  change only the line that failed, by giving it a larger size.
- **A gap that has worked for years can still run out.** With `gap 18` and `4 hard` on every weekday
  from 2027-01-11, the seeds run out on 2029-06-01.
- **At size 4, a puzzle's solution may have been in the paper the day before.** Only the previous
  issue's solution is passed over, and the one that was printed in that issue can come again.
- **Editing an old line can change later issues,** even those that have been printed. So can adding
  or removing one, or adding, changing or removing the gap. Only add lines at the end.

It exits with 1 if an issue runs out of seeds, its size is too small for its difficulty, or its
named seed is refused. It exits with 2 for a wrong line, a file that can't be read, no issue to
print, or `--plan` with `--size`, `--difficulty` or `--seed`. Those print nothing on standard
output.

Every run sets the issues from the first, so a late issue takes about as long as the whole plan up
to it. These times are for ten years of weekdays from 2027-01-11, on four cores with AVX-512.
Another such machine took a third longer, with 12 s for `gap 1` and 36 s for `gap 14`.

| Issues | Time |
|-|-|
| a mix of sizes 5 to 9 | 2 s |
| `9 expert` | 11 s |
| `4 hard` with `gap 1` | 9 s |
| `4 hard` with `gap 14` | 28 s, and as long for the last issue alone |
| `4 hard` with `gap 16` | 45 s |

## Difficulty
At every level a reader uses each clue by itself, and the rule that a line has each height once. The
levels differ in how many of one line's remaining orderings the reader has to work through.

| Level | Orderings of one line | At size 6 | Guesses |
|-|-|-|-|
| easy | up to size − 2 (1 below size 4) | 4 | none |
| medium | up to (size − 2)² | 16 | none |
| hard | up to 100 | 100 | none |
| expert | up to 100, inside a guess too | 100 | in a cell with two heights left, and never nested |

A puzzle can't be solved at a lower level than its own, or at its own without any one of its hints.
Deductions alone can't finish an expert puzzle, however many orderings they work through. Each step
that counts orderings lists them all.

## How it works
src/catalog.stet ranks the orderings of a line of eight at compile time, and builds a bitset for
each clue and cell value. It stores a bitset as the two halves of its orderings, which takes six
vectors, and src/orderings.stet intersects them in registers. src/eights.stet reads a line from both
ends, and src/readings.stet reads a line of any other size as lines of eight.

src/setter.stet draws solved grids on every core, and src/thinning.stet drops each hint that the
difficulty can spare. It asks src/small_solver.stet, or src/nine_solver.stet at size 9, which pass
the results between crossing lines until nothing changes. src/board.stet then solves the best puzzle
in a reader's order, for the explanation, and src/audit.stet checks that without the bitsets.
src/entry.stet lists the claims about a finished puzzle.

src/plan.stet reads a plan, src/series.stet chooses each issue's seed, src/layout.stet turns and
mirrors the grids that it compares, and src/issues.stet lays out the run.

On four cores with AVX-512, a 9 by 9 puzzle takes 2 to 3 ms, or 6 ms for an expert one, and under
3 MB. With only AVX2 a plan takes about 60% longer: 600 issues of `9 hard` take 1.6 s in place of
1.0 s, and of `9 expert` 4.4 s in place of 2.6 s. A single page of size 9 takes 30 to 60% longer.

## How sure it is
**Checked on every run.** The audit replays the explanation, and the setter compares its grade with
the one that was asked for. If either finds a fault, the program stops with exit code 101 and prints
no page. It's proved that a puzzle which gets past them has all of these:
- The solution has each height once in every row and column, and agrees with each given tower. Each
  edge clue equals the count visible in it.
- The puzzle has no other solution.
- No deduction removes a height that's in an ordering which fits the line's clues and the marks that
  the deduction starts from. A guess does remove such a height, so this rule leaves guesses out.
- Each step starts from just the marks that the earlier ones left, and only crosses marks out. After
  the last, each cell's only mark is its tower in the solution.
- Each deduction's reason is true, and is enough by itself for all that it crosses out. Where it
  counts a line's orderings, the count is exact.
- A guess is made in a cell that has two heights left, and leads to a line that has no ordering.
  All that it crosses out for good is the height that was guessed.
- The puzzle has the size that was asked for, and its hardest step is of the difficulty that was
  asked for, by the table above.
- No step counts more than 100 orderings, and nor does any step inside a guess. The limit doesn't
  cover using a clue by itself, or seeing that a guess has left a line with no ordering.

An expert puzzle is also solved again without guesses and without the limit, and the program stops
in the same way if that finishes it. That solver isn't proved to find every deduction.

**Proved of a single page.** Its first line gives that size and difficulty, and says "needs no
guesses" just when no step is a guess. A run that exits with 0 has printed that page.

**Proved of all output.** Pages, issues and the help are written in one place, and a run whose write
fails there ends with 3 or 141. Which of the two, and the message, are only tested, by
test/output.sh.

**Proved of a plan.** A run that exits with 1 or 2 has printed nothing on standard output. And each
time an issue is set:
- Its puzzle has passed the checks above, at the size and difficulty of its line.
- Its puzzle isn't the same as an earlier issue's, unless the gap has gone by.
- The solution that goes under it is the previous issue's, and isn't the same as its own.
- Its puzzle is the one that its seed gave, and a named seed is never swapped for another.
- A named seed is only refused if it gives no puzzle, a repeat or the previous issue's solution.
- It only fails as having no new puzzle if a seed gave a repeat or the previous issue's solution,
  and as too small if none of its 100 seeds gave a puzzle.
- The earlier issues stay as they were.

A turned or mirrored grid counts as the same, but the code that compares grids is only tested.
Those seven rules are proved of one issue at a time. It's only tested that a run uses the plan's
gap, and sets its issues in order from the first, including those before `--from`.

The proofs cover the grids and the steps as data. All the text that's made from them is only tested,
apart from a single page's first line. The proofs also don't say that a puzzle is ever found, or
passes its checks.

**Only tested:**
- That no easier explanation exists than the one that's printed, that an expert puzzle needs
  guesses, and that no hint is spare. These are tested on generated seeds at sizes 4 to 9. Up to
  size 6 that's against a slow model, and from size 6 against a quicker grader that's compared with
  the model. Neither calls the program's code.
- The drawn grids and the sentences, with the orderings that they list. A test reads the page as a
  reader would, at every size. It holds each removal to the reason that's printed for it, works out
  the grade from the sentences, and has to end on the printed solution. It also checks that each
  list is complete, and that a guess comes only when no step within the limit is left.
- Reading a plan, taking the first seed that will do, choosing the range, and the text of the issues.
  Runs are compared with a slow model that cuts up single pages and turns their drawn grids.
- That an issue which names a seed prints the same puzzle as that seed's single page.
- That extending a plan, or choosing another range, never changes an issue. test/plan.sh also tries
  that on ten years of weekdays, and slow/plan.sh at the large sizes.
- That doing what a message advises never changes an earlier issue. A test follows the advice on
  generated plans of small sizes, and test/advice.sh on one whose `4 hard` puzzles run out.
- That the page fits in 80 columns. That's also tested on generated steps, with any marks.
- The bitsets and the solvers, and that their puzzles pass the checks. They're compared with the
  model, and with the plain version of the program in src/plain/.
- That the solutions of one seed's difficulties, and of neighbouring seeds, are unrelated.
- That the choice of a puzzle doesn't depend on the order in which the cores finish.
- That a seed gives the same page as in the plain version. test/checksums.sh has the checksums of 224
  of those pages, of sizes 6 to 9.
