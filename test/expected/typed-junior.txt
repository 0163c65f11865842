CROSS-NUMBER

Put one digit in each white square, so that every clue is true.
No entry begins with zero, and only one filling works.
Medium: you never need to list more than 12 candidates at a time.

+-----+-----+-----+-----+
|1    |#####|2    |     |
|     |#####|     |     |
+-----+-----+-----+-----+
|3    |4    |     |#####|
|     |     |     |#####|
+-----+-----+-----+-----+
|#####|5    |     |6    |
|#####|     |     |     |
+-----+-----+-----+-----+
|7    |     |#####|     |
|     |     |#####|     |
+-----+-----+-----+-----+

Across
  2. A cube
  3. Its digits add up to 9
  5. Three times 6 Down
  7. A palindrome

Down
  1. A square
  2. Its digits add up to 8
  4. Six times 7 Across
  6. Its digits add up to 16
