KEY (size 4, medium, seed 19, junior sheet: easy)

+-----+-----+-----+-----+
|1    |2    |#####|3    |
|  5  |  3  |#####|  5  |
+-----+-----+-----+-----+
|4    |     |5    |     |
|  4  |  7  |  6  |  1  |
+-----+-----+-----+-----+
|6    |     |     |     |
|  2  |  1  |  4  |  5  |
+-----+-----+-----+-----+
|     |#####|7    |     |
|  1  |#####|  8  |  1  |
+-----+-----+-----+-----+

Across
  1. Its digits multiply to 15 = 53
  4. Its digits add up to 18 = 4761
  6. Its digits add up to 12 = 2145
  7. A square = 81

Down
  1. The digits of 6 Across, rearranged = 5421
  2. Seven times 1 Across = 371
  3. Its digits multiply to 25 = 5151
  5. Eight times 7 Across = 648

Order of attack
  1. 1 Across: Its digits multiply to 15.
     Candidates: 35 53
  2. 2 Down: Seven times 1 Across.
     Candidates: 245 371
     The first digit must be 3 or 5, because of 1 Across.
     Answer: 371
  3. 7 Across: A square.
     Candidates: 16 25 36 49 64 81
  4. 5 Down: Eight times 7 Across.
     Candidates: 128 200 288 392 512 648
     The last digit can't be 0, because of 7 Across.
     Keep: 128 288 392 512 648
  5. 7 Across: Go back to its list. Use the clue to 5 Down, "Eight times 7 Across".
     Candidates: 16 25 36 49 64 81
     The clue leaves 16, 36, 49, 64 and 81.
     The first digit must be 2 or 8, because of 5 Down.
     Answer: 81
  6. 5 Down: Go back to its list. Eight times 7 Across.
     Candidates: 128 288 392 512 648
     The clue leaves 648.
     Answer: 648
  7. 3 Down: Its digits multiply to 25, like ___1.
     Candidates: 1551 5151 5511
  8. 4 Across: Its digits add up to 18, like _76_.
     Candidates: 1764 2763 3762 4761 5760
     The last digit must be 1 or 5, because of 3 Down.
     Answer: 4761
  9. 3 Down: Go back to its list.
     Candidates: 1551 5151 5511
     The second digit must be 1, because of 4 Across.
     Answer: 5151
 10. 6 Across: Its digits add up to 12, like _145.
     Candidates: 2145
     Answer: 2145
 11. 1 Down: The digits of 6 Across, rearranged, like _42_.
     Candidates: 1425 5421
     The first digit must be 3 or 5, because of 1 Across.
     Answer: 5421
