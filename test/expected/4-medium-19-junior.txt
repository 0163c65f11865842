CROSS-NUMBER

Put one digit in each white square, so that every clue is true.
No entry begins with zero, and only one filling works.
Easy: you never need to list more than 6 candidates at a time.

+-----+-----+-----+-----+
|1    |2    |#####|3    |
|     |     |#####|     |
+-----+-----+-----+-----+
|4    |     |5    |     |
|     |     |     |     |
+-----+-----+-----+-----+
|6    |     |     |     |
|     |     |     |     |
+-----+-----+-----+-----+
|     |#####|7    |     |
|     |#####|     |     |
+-----+-----+-----+-----+

Across
  1. Its digits multiply to 15
  4. Its digits add up to 18
  6. Its digits add up to 12
  7. A square

Down
  1. The digits of 6 Across, rearranged
  2. Seven times 1 Across
  3. Its digits multiply to 25
  5. Eight times 7 Across
