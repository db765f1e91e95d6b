== 2027-01-11 ==
Skyline 4 by 4, easy, needs no guesses (seed 2027011100)

Put a tower of each height from 1 to 4 in every row and column. A clue on the
edge says how many towers are visible from there. Taller ones hide shorter ones.

            3
  +---+---+---+---+
  |   |   |   |   |
  +---+---+---+---+
  |   |   |   |   |
  +---+---+---+---+
3 |   |   |   |   |
  +---+---+---+---+
  |   |   |   |   |
  +---+---+---+---+
                4

== 2027-01-12 ==
Skyline 5 by 5, hard, needs no guesses (seed 4711)

Put a tower of each height from 1 to 5 in every row and column. A clue on the
edge says how many towers are visible from there. Taller ones hide shorter ones.

            2   2
  +---+---+---+---+---+
  |   |   |   |   |   | 2
  +---+---+---+---+---+
  |   |   |   |   |   | 3
  +---+---+---+---+---+
  |   |   |   |   |   |
  +---+---+---+---+---+
  |   |   |   |   |   |
  +---+---+---+---+---+
  |   |   |   |   |   | 2
  +---+---+---+---+---+


Solution for 2027-01-11

            3
  +---+---+---+---+
  | 3 | 2 | 1 | 4 |
  +---+---+---+---+
  | 4 | 1 | 2 | 3 |
  +---+---+---+---+
3 | 1 | 3 | 4 | 2 |
  +---+---+---+---+
  | 2 | 4 | 3 | 1 |
  +---+---+---+---+
                4

== 2027-01-13 ==
Skyline 6 by 6, medium, needs no guesses (seed 2027011300)

Put a tower of each height from 1 to 6 in every row and column. A clue on the
edge says how many towers are visible from there. Taller ones hide shorter ones.

        3
  +---+---+---+---+---+---+
  |   | 3 |   |   |   |   | 2
  +---+---+---+---+---+---+
  |   |   |   |   |   |   |
  +---+---+---+---+---+---+
  |   |   |   |   |   |   | 2
  +---+---+---+---+---+---+
  | 4 |   |   |   |   |   | 4
  +---+---+---+---+---+---+
  |   |   |   |   |   |   |
  +---+---+---+---+---+---+
  |   |   |   |   |   |   |
  +---+---+---+---+---+---+
        4       3       3

Solution for 2027-01-12

            2   2
  +---+---+---+---+---+
  | 5 | 2 | 1 | 3 | 4 | 2
  +---+---+---+---+---+
  | 3 | 4 | 5 | 2 | 1 | 3
  +---+---+---+---+---+
  | 1 | 3 | 4 | 5 | 2 |
  +---+---+---+---+---+
  | 2 | 1 | 3 | 4 | 5 |
  +---+---+---+---+---+
  | 4 | 5 | 2 | 1 | 3 | 2
  +---+---+---+---+---+


