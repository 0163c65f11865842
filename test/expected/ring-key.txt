KEY (size 3, easy, seed 9)

+-----+-----+-----+
|1    |     |2    |
|  2  |  4  |  3  |
+-----+-----+-----+
|     |#####|     |
|  5  |#####|  6  |
+-----+-----+-----+
|3    |     |     |
|  6  |  2  |  1  |
+-----+-----+-----+

Across
  1. A power of 3 = 243
  3. A multiple of 69 = 621

Down
  1. A power of 2 = 256
  2. A square = 361

Order of attack
  1. 1 Across: A power of 3.
     Candidates: 243 729
  2. 1 Down: A power of 2.
     Candidates: 128 256 512
     The first digit must be 2 or 7, because of 1 Across.
     Answer: 256
  3. 1 Across: Go back to its list.
     Candidates: 243 729
     The first digit must be 2, because of 1 Down.
     Answer: 243
  4. 3 Across: A multiple of 69, like 6__.
     Candidates: 621 690
  5. 2 Down: A square, like 3__.
     Candidates: 324 361
     The last digit must be 0 or 1, because of 3 Across.
     Answer: 361
  6. 3 Across: Go back to its list.
     Candidates: 621 690
     The last digit must be 1, because of 2 Down.
     Answer: 621
