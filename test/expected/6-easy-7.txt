CROSS-NUMBER

Put one digit in each white square, so that every clue is true.
No entry begins with zero, and only one filling works.
Easy: you never need to list more than 6 candidates at a time.

+-----+-----+-----+-----+-----+-----+
|1    |2    |     |#####|3    |4    |
|     |     |     |#####|     |     |
+-----+-----+-----+-----+-----+-----+
|5    |     |#####|6    |     |     |
|     |     |#####|     |     |     |
+-----+-----+-----+-----+-----+-----+
|7    |     |8    |     |#####|#####|
|     |     |     |     |#####|#####|
+-----+-----+-----+-----+-----+-----+
|#####|#####|9    |     |10   |11   |
|#####|#####|     |     |     |     |
+-----+-----+-----+-----+-----+-----+
|12   |13   |     |#####|14   |     |
|     |     |     |#####|     |     |
+-----+-----+-----+-----+-----+-----+
|15   |     |#####|16   |     |     |
|     |     |#####|     |     |     |
+-----+-----+-----+-----+-----+-----+

Across
  1. 12 Across minus 10 Down
  3. A cube
  5. 13 Down written backward
  6. A palindrome
  7. Its digits add up to 22
  9. A square
 12. Its digits add up to 15
 14. The digit sum of 4 Down
 15. 1 Down divided by 4
 16. Six times 3 Across

Down
  1. A power of 2
  2. 8 Down minus 8
  3. A prime
  4. A square
  6. 6 Across plus 3 Down
  8. A square
 10. A palindrome
 11. A palindrome
 12. 15 Across plus 3 Down
 13. A multiple of 13
