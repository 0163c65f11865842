CROSS-NUMBER

Put one digit in each white square, so that every clue is true.
No entry begins with zero, and only one filling works.
Medium: you never need to list more than 12 candidates at a time.

+-----+-----+-----+
|1    |2    |#####|
|     |     |#####|
+-----+-----+-----+
|3    |     |4    |
|     |     |     |
+-----+-----+-----+
|#####|5    |     |
|#####|     |     |
+-----+-----+-----+

Across
  1. A multiple of 5 Across
  3. Its digits add up to 22
  5. Its digits add up to 2

Down
  1. Its digits multiply to 63
  2. A square
  4. A multiple of 13

KEY (size 3, medium, seed 3)

+-----+-----+-----+
|1    |2    |#####|
|  9  |  9  |#####|
+-----+-----+-----+
|3    |     |4    |
|  7  |  6  |  9  |
+-----+-----+-----+
|#####|5    |     |
|#####|  1  |  1  |
+-----+-----+-----+

Across
  1. A multiple of 5 Across = 99
  3. Its digits add up to 22 = 769
  5. Its digits add up to 2 = 11

Down
  1. Its digits multiply to 63 = 97
  2. A square = 961
  4. A multiple of 13 = 91

Order of attack
  1. 5 Across: Its digits add up to 2.
     Candidates: 11 20
  2. 4 Down: A multiple of 13.
     Candidates: 13 26 39 52 65 78 91
     The last digit must be 0 or 1, because of 5 Across.
     Answer: 91
  3. 5 Across: Go back to its list.
     Candidates: 11 20
     The last digit must be 1, because of 4 Down.
     Answer: 11
  4. 1 Down: Its digits multiply to 63.
     Candidates: 79 97
  5. 3 Across: Its digits add up to 22, like __9.
     Candidates: 499 589 679 769 859 949
     The first digit must be 7 or 9, because of 1 Down.
     Keep: 769 949
  6. 1 Across: A multiple of 5 Across.
     Candidates: 11 22 33 44 55 66 77 88 99
     The first digit must be 7 or 9, because of 1 Down.
     Keep: 77 99
  7. 2 Down: A square, like __1.
     Candidates: 121 361 441 841 961
     The first digit must be 7 or 9, because of 1 Across.
     Answer: 961
  8. 1 Across: Go back to its list.
     Candidates: 77 99
     The last digit must be 9, because of 2 Down.
     Answer: 99
  9. 3 Across: Go back to its list.
     Candidates: 769 949
     The second digit must be 6, because of 2 Down.
     Answer: 769
