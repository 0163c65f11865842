KEY (size 3, medium, seed 2, junior sheet: medium)

+-----+-----+-----+
|#####|1    |2    |
|#####|  6  |  4  |
+-----+-----+-----+
|3    |     |     |
|  2  |  5  |  2  |
+-----+-----+-----+
|4    |     |#####|
|  8  |  9  |#####|
+-----+-----+-----+

Across
  1. A cube = 64
  3. Nine times 3 Down = 252
  4. Its digits add up to 17 = 89

Down
  1. Its digits add up to 20 = 659
  2. 3 Across divided by 6 = 42
  3. Its digits add up to 10 = 28

Order of attack
  1. 1 Across: A cube.
     Candidates: 27 64
  2. 4 Across: Its digits add up to 17.
     Candidates: 89 98
  3. 3 Down: Its digits add up to 10.
     Candidates: 19 28 37 46 55 64 73 82 91
     The last digit must be 8 or 9, because of 4 Across.
     Keep: 19 28
  4. 3 Across: Nine times 3 Down.
     Candidates: 171 252
  5. 2 Down: 3 Across divided by 6.
     Candidates: 42
     Answer: 42
  6. 3 Across: Go back to its list.
     Candidates: 171 252
     The last digit must be 2, because of 2 Down.
     Answer: 252
  7. 1 Down: Its digits add up to 20, like _5_.
     Candidates: 659 758 857 956
     The first digit must be 2 or 6, because of 1 Across.
     Answer: 659
  8. 4 Across: Go back to its list.
     Candidates: 89 98
     The last digit must be 9, because of 1 Down.
     Answer: 89
