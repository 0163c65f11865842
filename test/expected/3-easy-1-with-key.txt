CROSS-NUMBER

Put one digit in each white square, so that every clue is true.
No entry begins with zero, and only one filling works.
Easy: you never need to list more than 6 candidates at a time.

+-----+-----+-----+
|#####|1    |2    |
|#####|     |     |
+-----+-----+-----+
|3    |     |     |
|     |     |     |
+-----+-----+-----+
|4    |     |#####|
|     |     |#####|
+-----+-----+-----+

Across
  1. A power of 2
  3. A square
  4. 1 Down divided by 3

Down
  1. Six times 3 Down
  2. A palindrome
  3. A square

KEY (size 3, easy, seed 1)

+-----+-----+-----+
|#####|1    |2    |
|#####|  1  |  6  |
+-----+-----+-----+
|3    |     |     |
|  2  |  5  |  6  |
+-----+-----+-----+
|4    |     |#####|
|  5  |  0  |#####|
+-----+-----+-----+

Across
  1. A power of 2 = 16
  3. A square = 256
  4. 1 Down divided by 3 = 50

Down
  1. Six times 3 Down = 150
  2. A palindrome = 66
  3. A square = 25

Order of attack
  1. 1 Across: A power of 2.
     Candidates: 16 32 64
  2. 3 Down: A square.
     Candidates: 16 25 36 49 64 81
  3. 1 Down: Six times 3 Down.
     Candidates: 150 216 294 384 486
     The first digit must be 1, 3 or 6, because of 1 Across.
     Keep: 150 384
  4. 4 Across: 1 Down divided by 3.
     Candidates: 50
     Answer: 50
  5. 1 Down: Go back to its list.
     Candidates: 150 384
     The last digit must be 0, because of 4 Across.
     Answer: 150
  6. 1 Across: Go back to its list.
     Candidates: 16 32 64
     The first digit must be 1, because of 1 Down.
     Answer: 16
  7. 2 Down: A palindrome, like 6_.
     Candidates: 66
     Answer: 66
  8. 3 Across: A square, like _56.
     Candidates: 256
     Answer: 256
