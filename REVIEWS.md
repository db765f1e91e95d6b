# Reviews

## 2027-01-09, of 61f404c
**No bug found.**

### What I tried
- 17,600 single pages, at sizes 4 to 9 and every difficulty, through a checker of my own that only
  reads the text. It replayed every sentence and list, and checked the grade, "needs guesses", the
  80 columns, that no guess comes early, and that no hint is spare.
- 280,000 named seeds with `--answers`, some at the top of the range. None panicked or was refused,
  and the 100,000 at sizes 7 to 9 all had different solutions.
- 400 random plans with gaps, ranges and named seeds, mostly at size 4 so that seeds get passed
  over. All matched a model that cuts up single pages. A plan of 2,400 issues printed the same on
  one to four cores.
- Odd dates, seeds and options, the edge of the gap, byte order marks, UTF-16 and odd line ends. A
  plan through a link or a pipe, a folder as the plan, and a full or closed output.

### For the owner to decide
These follow the tickets or NOTES.md, but could hurt an editor or a reader.

1. **A puzzle's answer can be in the day before's paper.** Only the previous issue's solution is
   passed over. With `gap 180` and `4 easy` on every weekday from 2027-01-11, the issues of
   2027-03-08 and 2027-03-10 have exactly the same solution, so it's printed on 03-09. Counting
   turns and mirrors, that happens to 16 of the year's 261 issues.
2. **A named seed that's a repeat stops the whole plan** (the open question in NOTES.md). That's
   common at size 4. After `4 hard` on the ten weekdays from 2027-01-11, the line
   `2027-01-25 4 hard N` is refused for 73 of the seeds 1 to 100. The message is clear.
3. **A guess's dead end has no limit, and shows no working.** `--size 9 --difficulty expert --seed 185`
   says that column 8 "has no ordering that fits its marks". The marks alone allow 8,280, and the
   reader has to see why the clue rules out all of them. There's a short reason, but it isn't given.
   Of the expert pages for seeds 1 to 500, those with a dead end whose marks allow over 100 orderings
   number 296 at size 9, 18 at size 7 and none at size 6.
4. **A long plan of `4 hard` can take three times what README.md says.** It gives about 20 s for ten
   years of weekdays. From 2027-01-11 that took 23 s with `gap 1`, 30 s with `gap 7` and 56 s with
   `gap 14`, which is also the wait for its last issue alone. With `gap 18` the seeds ran out, but
   not until 2029-06-01, so a gap that has worked for two years can still fail.

## 2027-01-09, of ffac941
**No bug found.** The code is the same as in the review above, so I looked where that one didn't.

### What I tried
- 7,100 pages at sizes 1 to 9, nearly all with negative seeds, through a checker of my own for the
  order of steps in NOTES.md. Clues come first, then singles, then the line with the fewest
  orderings, and a guess stops at its first dead end. I only checked that it's the shortest guess
  where another is a dead end at once.
- The choice of the sparsest puzzle at sizes 7 to 9: 48 new pages were the plain version's. At
  size 8, seeds that differ only in their sign or their high bits gave 1,092 different solutions.
- Other machines. 12,000 issues printed the same with `--no-avx512`. So did 1,200 in a development
  build, and with `STET_CORES` at ten values from 1 to 256.
- Interrupted runs: Ctrl-C and other signals, stopping and resuming, a slow non-blocking pipe, and
  an output file that's refused its last byte. None exited with 0 and a wrong or partial text.
- A plan that's replaced while it's read, cut short at each byte, or made of the program's own
  output. Odd file names, chains of links, repeated options, and plans at sizes 1 to 3.
- The largest plans. Time and memory grow in step with the issues, to 44 s and 731 MB for 400,000.
  A plan with every date up to 9999-12-31 is read in under a second.

### For the owner to decide
1. **Taking the program's advice to shorten the gap can print the wrong solution for yesterday.**
   Use `gap 180`, and `4 hard` on every weekday from 2027-01-11. Sixteen issues go out, and then
   2027-02-02 fails with "try a larger size or a shorter gap". With `gap 14`, `--from 2027-02-02`
   exits with 0. But its "Solution for 2027-02-01" has the top row 3142, from seed 2027020102, and
   readers had seed 2027020121, whose top row is 2341. Three of the printed issues have changed.
   `4 medium` does the same on 2027-02-22, with `gap 30`. A larger size for the new line is safe.

   The ticket asked for that message, and README.md warns that changing the gap can change printed
   issues. But the message doesn't, and it comes just when the earlier issues are already out.
2. **Without AVX-512 it's slower than README.md says,** which is "about a fifth longer". Over 200
   seeds at size 9, that's about right for easy and medium. Hard took about half as long again, and
   expert 12 ms against 7 ms. A long plan of mixed sizes took 23 s against 14 s.
