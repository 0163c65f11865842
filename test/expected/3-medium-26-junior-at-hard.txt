CROSS-NUMBER

Put one digit in each white square, so that every clue is true.
No entry begins with zero, and only one filling works.
Hard: you never need to list more than 24 candidates at a time.

+-----+-----+-----+
|#####|1    |2    |
|#####|     |     |
+-----+-----+-----+
|3    |     |     |
|     |     |     |
+-----+-----+-----+
|4    |     |#####|
|     |     |#####|
+-----+-----+-----+

Across
  1. 4 Across written backward
  3. Its digits add up to 24
  4. A square

Down
  1. Its digits add up to 18
  2. A factor of 3 Across
  3. Its digits add up to 10
