== 2027-01-11 ==
Skyline 4 by 4, easy, needs no guesses (seed 2027011100)

Put a tower of each height from 1 to 4 in every row and column. A clue on the
edge says how many towers are visible from there. Taller ones hide shorter ones.

            3
  +---+---+---+---+
  |   |   |   |   |
  +---+---+---+---+
  |   |   |   |   |
  +---+---+---+---+
3 |   |   |   |   |
  +---+---+---+---+
  |   |   |   |   |
  +---+---+---+---+
                4

== 2027-01-12 ==
Skyline 5 by 5, hard, needs no guesses (seed 2027011200)

Put a tower of each height from 1 to 5 in every row and column. A clue on the
edge says how many towers are visible from there. Taller ones hide shorter ones.

            4
  +---+---+---+---+---+
  |   |   |   |   |   |
  +---+---+---+---+---+
  |   |   |   |   |   | 4
  +---+---+---+---+---+
2 |   |   |   |   |   |
  +---+---+---+---+---+
  |   |   |   |   |   | 4
  +---+---+---+---+---+
  |   |   |   |   |   |
  +---+---+---+---+---+
    3

Solution for 2027-01-11

            3
  +---+---+---+---+
  | 3 | 2 | 1 | 4 |
  +---+---+---+---+
  | 4 | 1 | 2 | 3 |
  +---+---+---+---+
3 | 1 | 3 | 4 | 2 |
  +---+---+---+---+
  | 2 | 4 | 3 | 1 |
  +---+---+---+---+
                4

== 2027-01-15 ==
Skyline 6 by 6, expert, needs guesses (seed 2027011500)

Put a tower of each height from 1 to 6 in every row and column. A clue on the
edge says how many towers are visible from there. Taller ones hide shorter ones.

        3       5
  +---+---+---+---+---+---+
  |   |   |   |   |   |   |
  +---+---+---+---+---+---+
2 |   |   |   |   |   |   |
  +---+---+---+---+---+---+
  |   |   |   |   |   |   |
  +---+---+---+---+---+---+
4 |   |   | 1 |   |   |   |
  +---+---+---+---+---+---+
  |   |   |   |   |   |   | 3
  +---+---+---+---+---+---+
  |   |   | 4 |   |   |   |
  +---+---+---+---+---+---+
        3               5

Solution for 2027-01-12

            4
  +---+---+---+---+---+
  | 1 | 3 | 2 | 4 | 5 |
  +---+---+---+---+---+
  | 5 | 4 | 3 | 1 | 2 | 4
  +---+---+---+---+---+
2 | 4 | 2 | 1 | 5 | 3 |
  +---+---+---+---+---+
  | 2 | 5 | 4 | 3 | 1 | 4
  +---+---+---+---+---+
  | 3 | 1 | 5 | 2 | 4 |
  +---+---+---+---+---+
    3

