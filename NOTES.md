# Notes

## Open questions about the spec
- **What does "clues that only settle things where entries cross" forbid?** It's read here as: if the
  entries didn't cross, all the clues together would leave every entry at least two answers. They
  may still settle a single digit, as when a digit sum has to begin with 1, and do in a third or more
  of puzzles. Should that be forbidden too? It would leave fewer clues to choose from.
- **What counts as listing a candidate?** Here, writing down a number that fits a clue and the digits
  already in the grid, even if a crossing strikes it out in the same step. For squares, primes,
  multiples and the like, only digits at the two ends of the entry shorten the list, so the squares
  like `_2_` count as all 22. Numbers that are tested and don't fit the clue, such as the non-primes
  like `3_7`, aren't counted. A clue that joins three entries also counts the pairs to be tried.
  This is most generous with triangular numbers. Few readers can skip to those like `__45`, and there
  are 96 of four digits to run through. About one medium or hard puzzle in seven has a step that's
  within its limit only by such a skip. Should last digits stop counting as help for them?
- **What do the grades allow?** The spec gives no numbers. Easy allows 6 candidates, medium 12 and
  hard 24.
- **Does the key have to print on A4?** The spec names no paper. Its picture is one long page: at
  size 5 about one and a half sheets, and at size 8 up to three and a half. Printing cuts it anywhere,
  and the steps run all the way down the left column first. The alternative is a file for each sheet.

## Rules that must always hold
1. Every clue is exactly true of the answers in the key.
2. No entry begins with zero.
3. Only one filling works, so a contestant who satisfies every clue is never marked wrong.
4. At least one entry can be started without knowing any other.
5. The key's order of attack works from an empty grid to a full one, with no guess, and no step lists
   more candidates than the grade allows.
6. The clues give no answer away: no entry is settled without the crossings.

## Other rules that a user would notice
- A grid looks the same upside down, is all in one piece, and has some blocks, up to a third of it.
  Of any two neighboring squares in an entry, at least one is crossed.
- No two answers in a puzzle are the same, and none has two zeros. The reader never needs to know that.
- At least one clue mentions another entry, and no two clues relate the same pair of entries.
- A number counts as a multiple, a factor and a rearrangement of itself. The filling is unique even on
  that wide reading, and no answer relies on it.
- Easy puzzles leave out triangular and Fibonacci numbers, digit products, rearrangements, and squares,
  roots, multiples and factors of other entries. Only hard ones multiply two entries.
- A prime has at most three digits, or two in an easy puzzle.
- The key may use a clue backward, to narrow an entry that the clue mentions.
- The key stops once every square is known, so a clue may go unused and serve as a check. That
  happens in about one puzzle in four.
- The grid in the puzzle's picture shrinks if a long column of clues needs the room.
- `--svg` and `--key-svg` replace existing files. They're refused if they name the same one, or the one
  that standard output or standard error is sent to. If they meet through a link to a file that doesn't
  exist yet, the puzzle is saved before the refusal.
- The puzzle's picture is saved first, then the key's, and then the text is printed. A failure stops
  there and undoes nothing, so a new puzzle may be left beside an older key.
