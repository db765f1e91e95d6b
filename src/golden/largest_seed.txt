== 2027-05-03 ==
Skyline 6 by 6, easy, needs no guesses (seed 9223372036854775807)

Put a tower of each height from 1 to 6 in every row and column. A clue on the
edge says how many towers are visible from there. Taller ones hide shorter ones.

                4
  +---+---+---+---+---+---+
  |   |   |   |   |   |   |
  +---+---+---+---+---+---+
  |   |   |   |   |   |   | 3
  +---+---+---+---+---+---+
4 |   |   |   |   |   |   |
  +---+---+---+---+---+---+
4 |   |   |   |   |   |   |
  +---+---+---+---+---+---+
  |   |   |   |   |   |   | 6
  +---+---+---+---+---+---+
3 |   |   |   |   |   |   | 4
  +---+---+---+---+---+---+


