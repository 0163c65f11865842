CROSS-NUMBER

Put one digit in each white square, so that every clue is true.
No entry begins with zero, and only one filling works.
Easy: you never need to list more than 6 candidates at a time.

+-----+-----+-----+
|1    |     |2    |
|     |     |     |
+-----+-----+-----+
|     |#####|     |
|     |#####|     |
+-----+-----+-----+
|     |#####|#####|
|     |#####|#####|
+-----+-----+-----+

Across
  1. 2 Down plus 100

Down
  1. A cube
  2. A Fibonacci number
