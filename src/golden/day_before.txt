== 2027-03-09 ==
Skyline 4 by 4, easy, needs no guesses (seed 2027030901)

Put a tower of each height from 1 to 4 in every row and column. A clue on the
edge says how many towers are visible from there. Taller ones hide shorter ones.

    4
  +---+---+---+---+
2 |   |   |   |   |
  +---+---+---+---+
  |   |   |   |   |
  +---+---+---+---+
  |   |   |   |   |
  +---+---+---+---+
  |   |   |   |   | 4
  +---+---+---+---+


Solution for 2027-03-08

        4
  +---+---+---+---+
  | 3 | 1 | 4 | 2 |
  +---+---+---+---+
  | 4 | 2 | 3 | 1 | 3
  +---+---+---+---+
  | 2 | 3 | 1 | 4 |
  +---+---+---+---+
  | 1 | 4 | 2 | 3 |
  +---+---+---+---+
            3

== 2027-03-10 ==
Skyline 4 by 4, easy, needs no guesses (seed 2027031002)

Put a tower of each height from 1 to 4 in every row and column. A clue on the
edge says how many towers are visible from there. Taller ones hide shorter ones.

        4   1
  +---+---+---+---+
  |   |   |   |   |
  +---+---+---+---+
  |   |   |   |   |
  +---+---+---+---+
  |   |   |   |   |
  +---+---+---+---+
  |   |   |   |   |
  +---+---+---+---+
    3

Solution for 2027-03-09

    4
  +---+---+---+---+
2 | 1 | 4 | 3 | 2 |
  +---+---+---+---+
  | 2 | 1 | 4 | 3 |
  +---+---+---+---+
  | 3 | 2 | 1 | 4 |
  +---+---+---+---+
  | 4 | 3 | 2 | 1 | 4
  +---+---+---+---+


