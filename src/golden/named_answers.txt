== 2027-03-01 ==
Skyline 4 by 4, medium, needs no guesses (seed 7)

Put a tower of each height from 1 to 4 in every row and column. A clue on the
edge says how many towers are visible from there. Taller ones hide shorter ones.

            3
  +---+---+---+---+
  |   |   |   |   |
  +---+---+---+---+
3 |   |   |   |   |
  +---+---+---+---+
3 |   |   |   |   |
  +---+---+---+---+
  |   |   |   |   |
  +---+---+---+---+
        3

Solution

            3
  +---+---+---+---+
  | 3 | 4 | 2 | 1 |
  +---+---+---+---+
3 | 2 | 1 | 3 | 4 |
  +---+---+---+---+
3 | 1 | 3 | 4 | 2 |
  +---+---+---+---+
  | 4 | 2 | 1 | 3 |
  +---+---+---+---+
        3

Explanation

Mark every height in each empty cell, and cross them out as follows. r2c3 is the
cell in row 2 and column 3. Orderings read from the left, or from the top.

  1. Row 2 shows 3 from the left.
     So r2c1 isn't 3 or 4; r2c2 isn't 4.
  2. Row 3 shows 3 from the left.
     So r3c1 isn't 3 or 4; r3c2 isn't 4.
  3. Column 2 shows 3 from the bottom.
     So r4c2 isn't 3 or 4.
  4. Column 3 shows 3 from the top.
     So r1c3 isn't 3 or 4; r2c3 isn't 4.
  5. Row 2 has only one place left for its 4.
     So r2c4 is 4.
  6. Column 2 has only one place left for its 4.
     So r1c2 is 4.
  7. Column 4 already has its 4.
     So r1c4, r3c4 and r4c4 aren't 4.
  8. Row 1 already has its 4.
     So r1c1 isn't 4.
  9. Row 3 has only one place left for its 4.
     So r3c3 is 4.
 10. Column 1 has only one place left for its 4.
     So r4c1 is 4.
 11. Column 1 has only one place left for its 3.
     So r1c1 is 3.
 12. Column 3 already has its 4.
     So r4c3 isn't 4.
 13. Row 1 already has its 3.
     So r1c4 isn't 3.
 14. Row 2 shows 3 from the left, and has 3 orderings left: 1324, 2134 and 2314.
     So r2c2 isn't 2.
 15. Column 2 shows 3 from the bottom, and has 2 orderings left: 4132 and 4312.
     So r4c2 is 2; r3c2 isn't 2.
 16. Row 4 already has its 2.
     So r4c3 and r4c4 aren't 2.
 17. Row 3 shows 3 from the left, and has 2 orderings left: 1342 and 2341.
     So r3c2 is 3; r3c4 isn't 3.
 18. Column 4 has only one place left for its 3.
     So r4c4 is 3.
 19. Row 4 already has its 3.
     So r4c3 is 1.
 20. Column 2 already has its 3.
     So r2c2 is 1.
 21. Column 3 already has its 1.
     So r1c3 is 2; r2c3 isn't 1.
 22. Column 3 already has its 2.
     So r2c3 is 3.
 23. Row 1 already has its 2.
     So r1c4 is 1.
 24. Row 2 already has its 1.
     So r2c1 is 2.
 25. Column 1 already has its 2.
     So r3c1 is 1.
 26. Column 4 already has its 1.
     So r3c4 is 2.

== 2027-03-02 ==
Skyline 5 by 5, easy, needs no guesses (seed 0)

Put a tower of each height from 1 to 5 in every row and column. A clue on the
edge says how many towers are visible from there. Taller ones hide shorter ones.

            4
  +---+---+---+---+---+
  | 1 |   |   |   |   |
  +---+---+---+---+---+
2 |   |   |   |   |   |
  +---+---+---+---+---+
  |   |   |   |   |   |
  +---+---+---+---+---+
  |   |   |   |   |   | 3
  +---+---+---+---+---+
4 |   |   |   |   |   |
  +---+---+---+---+---+


Solution

            4
  +---+---+---+---+---+
  | 1 | 5 | 2 | 3 | 4 |
  +---+---+---+---+---+
2 | 4 | 1 | 3 | 5 | 2 |
  +---+---+---+---+---+
  | 5 | 2 | 4 | 1 | 3 |
  +---+---+---+---+---+
  | 3 | 4 | 5 | 2 | 1 | 3
  +---+---+---+---+---+
4 | 2 | 3 | 1 | 4 | 5 |
  +---+---+---+---+---+


Explanation

Mark every height in each empty cell, and cross them out as follows. r2c3 is the
cell in row 2 and column 3. Orderings read from the left, or from the top.

  1. Row 2 shows 2 from the left.
     So r2c1 isn't 5; r2c2 isn't 4.
  2. Row 4 shows 3 from the right.
     So r4c4 isn't 5; r4c5 isn't 4 or 5.
  3. Row 5 shows 4 from the left.
     So r5c1 isn't 3, 4 or 5; r5c2 isn't 4 or 5; r5c3 isn't 5.
  4. Column 3 shows 4 from the top.
     So r1c3 isn't 3, 4 or 5; r2c3 isn't 4 or 5; r3c3 isn't 5.
  5. Row 1 already has its 1.
     So r1c3 is 2; r1c2, r1c4 and r1c5 aren't 1.
  6. Row 1 already has its 2.
     So r1c2, r1c4 and r1c5 aren't 2.
  7. Column 1 already has its 1.
     So r5c1 is 2; r2c1, r3c1 and r4c1 aren't 1.
  8. Column 1 already has its 2.
     So r2c1, r3c1 and r4c1 aren't 2.
  9. Column 3 already has its 2.
     So r2c3, r3c3, r4c3 and r5c3 aren't 2.
 10. Column 3 has only one place left for its 5.
     So r4c3 is 5.
 11. Row 4 already has its 5.
     So r4c1 and r4c2 aren't 5.
 12. Row 5 already has its 2.
     So r5c2, r5c4 and r5c5 aren't 2.
 13. Column 1 has only one place left for its 5.
     So r3c1 is 5.
 14. Row 3 already has its 5.
     So r3c2, r3c4 and r3c5 aren't 5.
 15. Column 3 shows 4 from the top, and has 1 ordering left: 23451.
     So r2c3 is 3; r3c3 is 4; r5c3 is 1.
 16. Row 2 already has its 3.
     So r2c1 is 4; r2c2, r2c4 and r2c5 aren't 3.
 17. Row 2 already has its 4.
     So r2c4 and r2c5 aren't 4.
 18. Row 3 already has its 4.
     So r3c2, r3c4 and r3c5 aren't 4.
 19. Row 5 already has its 1.
     So r5c2 is 3; r5c4 and r5c5 aren't 1.
 20. Row 5 already has its 3.
     So r5c4 and r5c5 aren't 3.
 21. Column 1 already has its 4.
     So r4c1 is 3.
 22. Column 2 already has its 3.
     So r1c2, r3c2 and r4c2 aren't 3.
 23. Row 4 already has its 3.
     So r4c4 and r4c5 aren't 3.
 24. Row 5 shows 4 from the left, and has 1 ordering left: 23145.
     So r5c4 is 4; r5c5 is 5.
 25. Column 5 already has its 5.
     So r1c5 and r2c5 aren't 5.
 26. Column 5 has only one place left for its 4.
     So r1c5 is 4.
 27. Column 5 has only one place left for its 3.
     So r3c5 is 3.
 28. Row 1 already has its 4.
     So r1c2 is 5; r1c4 isn't 4.
 29. Row 1 already has its 5.
     So r1c4 is 3.
 30. Row 3 already has its 3.
     So r3c4 isn't 3.
 31. Column 2 already has its 5.
     So r2c2 isn't 5.
 32. Column 2 has only one place left for its 4.
     So r4c2 is 4.
 33. Column 4 already has its 4.
     So r4c4 isn't 4.
 34. Column 4 has only one place left for its 5.
     So r2c4 is 5.
 35. Row 4 shows 3 from the right, and has 1 ordering left: 34521.
     So r4c4 is 2; r4c5 is 1.
 36. Column 4 already has its 2.
     So r3c4 is 1.
 37. Column 5 already has its 1.
     So r2c5 is 2.
 38. Row 2 already has its 2.
     So r2c2 is 1.
 39. Row 3 already has its 1.
     So r3c2 is 2.

