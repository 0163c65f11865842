Too loosely tied for the search to finish.

....#...
....#...
....#...
....####
####....
...#....
...#....
...#....

Across
1. A prime
5. Its digits add up to 15
8. A prime
9. A prime
10. Its digits add up to 15
11. Its digits add up to 15
12. The digits of 16 Down, rearranged
13. The digits of 1 Across, rearranged
17. The digits of 18 Down, rearranged
20. The digits of 4 Down, rearranged
21. The digits of 19 Down, rearranged
22. Its digits add up to 15
23. A prime
24. Its digits add up to 15

Down
1. The digits of 1 Across, rearranged
2. The digits of 13 Down, rearranged
3. The digits of 16 Down, rearranged
4. The digits of 10 Across, rearranged
5. The digits of 17 Across, rearranged
6. The digits of 18 Down, rearranged
7. A prime
13. The digits of 3 Down, rearranged
14. The digits of 13 Across, rearranged
15. The digits of 20 Across, rearranged
16. The digits of 13 Down, rearranged
17. The digits of 7 Down, rearranged
18. The digits of 9 Across, rearranged
19. The digits of 5 Across, rearranged
