22 clues across, and a key of over 100 steps.

..#..#..
..#..#..
..#..#..
#..#..#.
.#..#..#
..#..#..
..#..#..
..#..#..

Across
  1. 16 Down plus 8 Across
  3. A multiple of 15 Across
  5. The digits of 14 Down, rearranged
  7. A multiple of 10
  8. 28 Across minus 30 Across
  9. A multiple of 5
 10. Its digits add up to 10
 11. The digits of 32 Across, rearranged
 12. A multiple of 5
 13. 9 Across plus 5 Across
 15. A prime
 18. A palindrome
 20. A factor of 5 Down
 22. A factor of 16 Down
 24. A multiple of 23
 26. A factor of 25 Down
 28. A multiple of 2
 29. The digit product of 12 Across
 30. Its digits add up to 5
 31. The digits of 10 Across, rearranged
 32. The digits of 11 Across, rearranged
 33. A multiple of 4

Down
  1. Its digits add up to 13
  2. Its digits add up to 23
  3. A palindrome
  4. 2 Down minus 11 Across
  5. 31 Across plus 624
  6. A multiple of 33 Across
 14. A prime
 16. 12 Across minus 10 Across
 17. Its digits add up to 18
 19. A palindrome
 21. Its digits add up to 10
 23. 3 Down minus 11
 25. 33 Across times 26 Across
 27. A multiple of 5 Across
