== 2027-04-05 ==
Skyline 5 by 5, medium, needs no guesses (seed 2027040500)

Put a tower of each height from 1 to 5 in every row and column. A clue on the
edge says how many towers are visible from there. Taller ones hide shorter ones.

    2           2
  +---+---+---+---+---+
  |   |   |   |   |   | 4
  +---+---+---+---+---+
2 |   |   |   |   |   |
  +---+---+---+---+---+
2 |   |   |   |   |   |
  +---+---+---+---+---+
  |   |   |   |   |   |
  +---+---+---+---+---+
  |   |   |   |   |   |
  +---+---+---+---+---+
                3

Solution for 2027-04-02

            2   5       4
  +---+---+---+---+---+---+---+
  | 4 | 7 | 6 | 1 | 2 | 3 | 5 |
  +---+---+---+---+---+---+---+
4 | 1 | 3 | 5 | 2 | 7 | 4 | 6 |
  +---+---+---+---+---+---+---+
5 | 3 | 1 | 2 | 4 | 5 | 6 | 7 |
  +---+---+---+---+---+---+---+
1 | 7 | 6 | 4 | 3 | 1 | 5 | 2 | 4
  +---+---+---+---+---+---+---+
  | 2 | 5 | 7 | 6 | 4 | 1 | 3 | 4
  +---+---+---+---+---+---+---+
  | 5 | 4 | 3 | 7 | 6 | 2 | 1 | 4
  +---+---+---+---+---+---+---+
  | 6 | 2 | 1 | 5 | 3 | 7 | 4 |
  +---+---+---+---+---+---+---+
        5   3

