CROSS-NUMBER

Put one digit in each white square, so that every clue is true.
No entry begins with zero, and only one filling works.
Hard: you never need to list more than 24 candidates at a time.

+-----+-----+-----+-----+-----+
|1    |     |2    |3    |#####|
|     |     |     |     |#####|
+-----+-----+-----+-----+-----+
|     |#####|4    |     |5    |
|     |#####|     |     |     |
+-----+-----+-----+-----+-----+
|6    |7    |#####|8    |     |
|     |     |#####|     |     |
+-----+-----+-----+-----+-----+
|9    |     |10   |#####|     |
|     |     |     |#####|     |
+-----+-----+-----+-----+-----+
|#####|11   |     |     |     |
|#####|     |     |     |     |
+-----+-----+-----+-----+-----+

Across
  1. A palindrome
  4. Its digits multiply to 14
  6. Its digits add up to 10
  8. Twice 10 Down
  9. A multiple of 32
 11. 1 Down written backward

Down
  1. A multiple of 65
  2. Its digits add up to 3
  3. 2 Down times 10 Down
  5. Its digits add up to 19
  7. A palindrome
 10. A square
