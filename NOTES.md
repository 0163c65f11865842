# Notes

## Open questions about the spec
- **What does "clues that only settle things where entries cross" forbid?** It's read here as: if the
  entries didn't cross, all the clues together would leave every entry at least two answers.
- **What counts as listing a candidate?** Here, writing down a number that fits a clue and the digits
  already in the grid, even if a crossing strikes it out in the same step. Numbers that the reader
  passes over on the way, such as the non-primes of the form 3_7, aren't counted.
- **What do the grades allow?** The spec gives no numbers. Easy allows 6 candidates, medium 12 and
  hard 24.

## Rules that must always hold
1. Every clue is exactly true of the answers in the key.
2. No entry begins with zero.
3. Only one filling works, so a contestant who satisfies every clue is never marked wrong.
4. At least one entry can be started without knowing any other.
5. The key's order of attack works from an empty grid to a full one, with no guess, and no step lists
   more candidates than the grade allows.
6. The clues give no answer away: nothing is settled without the crossings.
