# Reviews

## 2027-01-09, of 61f404c
**No bug found.**

### What I tried
- 17,600 single pages, at sizes 4 to 9 and every difficulty, through a checker of my own that only
  reads the text. It replayed every sentence and list, and checked the grade, "needs guesses", the
  80 columns, that no guess comes early, and that no hint is spare.
- 280,000 named seeds with `--answers`, some at the top of the range. None panicked or was refused,
  and the 100,000 at sizes 7 to 9 all had different solutions.
- 400 random plans with gaps, ranges and named seeds, mostly at size 4 so that seeds get passed
  over. All matched a model that cuts up single pages. A plan of 2,400 issues printed the same on
  one to four cores.
- Odd dates, seeds and options, the edge of the gap, byte order marks, UTF-16 and odd line ends. A
  plan through a link or a pipe, a folder as the plan, and a full or closed output.

### For the owner to decide
These follow the tickets or NOTES.md, but could hurt an editor or a reader.

1. **A puzzle's answer can be in the day before's paper.** Only the previous issue's solution is
   passed over. With `gap 180` and `4 easy` on every weekday from 2027-01-11, the issues of
   2027-03-08 and 2027-03-10 have exactly the same solution, so it's printed on 03-09. Counting
   turns and mirrors, that happens to 16 of the year's 261 issues.
2. **A named seed that's a repeat stops the whole plan** (the open question in NOTES.md). That's
   common at size 4. After `4 hard` on the ten weekdays from 2027-01-11, the line
   `2027-01-25 4 hard N` is refused for 73 of the seeds 1 to 100. The message is clear.
3. **A guess's dead end has no limit, and shows no working.** `--size 9 --difficulty expert --seed 185`
   says that column 8 "has no ordering that fits its marks". The marks alone allow 8,280, and the
   reader has to see why the clue rules out all of them. There's a short reason, but it isn't given.
   Of the expert pages for seeds 1 to 500, those with a dead end whose marks allow over 100 orderings
   number 296 at size 9, 18 at size 7 and none at size 6.
4. **A long plan of `4 hard` can take three times what README.md says.** It gives about 20 s for ten
   years of weekdays. From 2027-01-11 that took 23 s with `gap 1`, 30 s with `gap 7` and 56 s with
   `gap 14`, which is also the wait for its last issue alone. With `gap 18` the seeds ran out, but
   not until 2029-06-01, so a gap that has worked for two years can still fail.
