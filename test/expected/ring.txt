CROSS-NUMBER

Put one digit in each white square, so that every clue is true.
No entry begins with zero, and only one filling works.
Easy: you never need to list more than 6 candidates at a time.

+-----+-----+-----+
|1    |     |2    |
|     |     |     |
+-----+-----+-----+
|     |#####|     |
|     |#####|     |
+-----+-----+-----+
|3    |     |     |
|     |     |     |
+-----+-----+-----+

Across
  1. A power of 3
  3. A multiple of 69

Down
  1. A power of 2
  2. A square
