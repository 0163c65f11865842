CROSS-NUMBER

Put one digit in each white square, so that every clue is true.
No entry begins with zero, and only one filling works.
Easy: you never need to list more than 6 candidates at a time.

+-----+-----+-----+-----+
|1    |     |2    |#####|
|     |     |     |#####|
+-----+-----+-----+-----+
|     |#####|3    |4    |
|     |#####|     |     |
+-----+-----+-----+-----+
|5    |6    |#####|     |
|     |     |#####|     |
+-----+-----+-----+-----+
|#####|7    |     |     |
|#####|     |     |     |
+-----+-----+-----+-----+

Across
  1. Its digits add up to 7
  3. A prime
  5. A square
  7. Seven times 6 Down

Down
  1. A power of 3
  2. 5 Across plus 19
  4. Six times 3 Across
  6. A cube
