KEY (size 4, easy, seed 7)

+-----+-----+-----+-----+
|1    |     |2    |#####|
|  2  |  0  |  5  |#####|
+-----+-----+-----+-----+
|     |#####|3    |4    |
|  4  |#####|  5  |  3  |
+-----+-----+-----+-----+
|5    |6    |#####|     |
|  3  |  6  |#####|  1  |
+-----+-----+-----+-----+
|#####|7    |     |     |
|#####|  4  |  4  |  8  |
+-----+-----+-----+-----+

Across
  1. Its digits add up to 7 = 205
  3. A prime = 53
  5. A square = 36
  7. Seven times 6 Down = 448

Down
  1. A power of 3 = 243
  2. 5 Across plus 19 = 55
  4. Six times 3 Across = 318
  6. A cube = 64

Order of attack
  1. 1 Down: A power of 3.
     Candidates: 243 729
  2. 5 Across: A square.
     Candidates: 16 25 36 49 64 81
     The first digit must be 3 or 9, because of 1 Down.
     Answer: 36
  3. 2 Down: 5 Across plus 19.
     Candidates: 55
     Answer: 55
  4. 6 Down: A cube, like 6_.
     Candidates: 64
     Answer: 64
  5. 7 Across: Seven times 6 Down, like 4__.
     Candidates: 448
     Answer: 448
  6. 1 Down: Go back to its list.
     Candidates: 243 729
     The last digit must be 3, because of 5 Across.
     Answer: 243
  7. 1 Across: Its digits add up to 7, like 2_5.
     Candidates: 205
     Answer: 205
  8. 3 Across: A prime, like 5_.
     Candidates: 53 59
  9. 4 Down: Six times 3 Across, like __8.
     Candidates: 318
     Answer: 318
