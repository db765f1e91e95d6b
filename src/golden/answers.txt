== 2028-02-29 ==
Skyline 3 by 3, easy, needs no guesses (seed 2028022900)

Put a tower of each height from 1 to 3 in every row and column. A clue on the
edge says how many towers are visible from there. Taller ones hide shorter ones.

        2
  +---+---+---+
  |   |   |   | 2
  +---+---+---+
  |   |   |   |
  +---+---+---+
  |   |   |   |
  +---+---+---+


Solution

        2
  +---+---+---+
  | 3 | 1 | 2 | 2
  +---+---+---+
  | 2 | 3 | 1 |
  +---+---+---+
  | 1 | 2 | 3 |
  +---+---+---+


Explanation

Mark every height in each empty cell, and cross them out as follows. r2c3 is the
cell in row 2 and column 3. Orderings read from the left, or from the top.

  1. Row 1 shows 2 from the right.
     So r1c2 isn't 2; r1c3 isn't 3.
  2. Column 2 shows 2 from the top.
     So r1c2 is 1; r2c2 isn't 2.
  3. Row 1 already has its 1.
     So r1c3 is 2; r1c1 isn't 1.
  4. Row 1 already has its 2.
     So r1c1 is 3.
  5. Column 1 already has its 3.
     So r2c1 and r3c1 aren't 3.
  6. Column 2 already has its 1.
     So r2c2 is 3; r3c2 isn't 1.
  7. Column 2 already has its 3.
     So r3c2 is 2.
  8. Column 3 already has its 2.
     So r2c3 and r3c3 aren't 2.
  9. Row 2 already has its 3.
     So r2c3 is 1.
 10. Row 2 already has its 1.
     So r2c1 is 2.
 11. Row 3 already has its 2.
     So r3c1 is 1.
 12. Row 3 already has its 1.
     So r3c3 is 3.

