== 2027-01-29 ==
Skyline 4 by 4, easy, needs no guesses (seed 2027012900)

Put a tower of each height from 1 to 4 in every row and column. A clue on the
edge says how many towers are visible from there. Taller ones hide shorter ones.

        4   1
  +---+---+---+---+
  |   |   |   |   |
  +---+---+---+---+
  |   |   |   |   | 2
  +---+---+---+---+
  |   |   |   |   |
  +---+---+---+---+
  |   |   |   |   |
  +---+---+---+---+


== 2027-01-30 ==
Skyline 4 by 4, medium, needs no guesses (seed 2027013001)

Put a tower of each height from 1 to 4 in every row and column. A clue on the
edge says how many towers are visible from there. Taller ones hide shorter ones.

        3   3
  +---+---+---+---+
  |   |   |   |   |
  +---+---+---+---+
  |   |   |   |   | 3
  +---+---+---+---+
  |   |   |   |   |
  +---+---+---+---+
  |   |   |   |   |
  +---+---+---+---+
                3

Solution for 2027-01-29

        4   1
  +---+---+---+---+
  | 3 | 1 | 4 | 2 |
  +---+---+---+---+
  | 4 | 2 | 1 | 3 | 2
  +---+---+---+---+
  | 1 | 3 | 2 | 4 |
  +---+---+---+---+
  | 2 | 4 | 3 | 1 |
  +---+---+---+---+


