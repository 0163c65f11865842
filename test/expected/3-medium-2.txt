CROSS-NUMBER

Put one digit in each white square, so that every clue is true.
No entry begins with zero, and only one filling works.
Medium: you never need to list more than 12 candidates at a time.

+-----+-----+-----+
|#####|1    |2    |
|#####|     |     |
+-----+-----+-----+
|3    |     |     |
|     |     |     |
+-----+-----+-----+
|4    |     |#####|
|     |     |#####|
+-----+-----+-----+

Across
  1. A cube
  3. Nine times 3 Down
  4. A Fibonacci number

Down
  1. Its digits add up to 20
  2. 3 Across divided by 6
  3. A triangular number
