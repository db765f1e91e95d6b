== 2027-01-14 ==
Skyline 4 by 4, hard, needs no guesses (seed 2027011400)

Put a tower of each height from 1 to 4 in every row and column. A clue on the
edge says how many towers are visible from there. Taller ones hide shorter ones.


  +---+---+---+---+
2 |   |   |   |   |
  +---+---+---+---+
  |   |   |   |   |
  +---+---+---+---+
  |   |   |   |   | 2
  +---+---+---+---+
  |   |   |   |   |
  +---+---+---+---+
        2       2

Solution for 2027-01-13

    3       3       4
  +---+---+---+---+---+
  | 2 | 4 | 3 | 5 | 1 |
  +---+---+---+---+---+
  | 3 | 5 | 4 | 1 | 2 |
  +---+---+---+---+---+
3 | 1 | 2 | 5 | 3 | 4 |
  +---+---+---+---+---+
  | 5 | 1 | 2 | 4 | 3 |
  +---+---+---+---+---+
2 | 4 | 3 | 1 | 2 | 5 |
  +---+---+---+---+---+
        2

