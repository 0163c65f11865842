# Notes

## Open questions about the spec
- **Should a slip in a clue turn a grid's first row into an underline?** Take a typed grid whose first row
  is `...`, straight under a title and with a blank line below it. It's read as a row if the whole file
  then reads. But with a slip in a clue, the rule makes it an underline, and the file is refused for a
  missing row. For now the rule is followed, since a row that's really missing looks the same.
- **Should an underline hide a whole puzzle above it?** If a file has two puzzles with no KEY line between
  them, and the second has an underlined title, the first is ignored "with all above it", and the second
  is printed without a warning.

## Rules that must always hold
1. Every clue is exactly true of the answers in the key.
2. No entry begins with zero.
3. Only one filling works, so a contestant who satisfies every clue is never marked wrong.
4. At least one entry can be started without knowing any other.
5. The key's order of attack works from an empty grid to a full one, with no guess, and no step lists
   more candidates than the grade allows: 6 for easy, 12 for medium and 24 for hard.
6. The clues give no answer away: no entry is settled without the crossings, though a single digit
   may be.
7. Every step of the key's picture is whole, on one sheet, and in order: down a sheet's left column,
   then its right, and then on to the next sheet.
8. A picture that can't be saved leaves both files as they were. The run then exits with 1, names that
   file, and prints nothing on standard output.
9. A puzzle from a file is printed only if it keeps all of these rules.
10. The reason that's given for refusing a puzzle is true, and is the first that applies. A refusal
    prints nothing on standard output, and makes or changes no picture.
11. An unedited puzzle comes back from a file with the same text, grade and steps as its seed gave.
12. A junior sheet is printed only if it keeps all of these rules, with its own clues.
13. No junior sheet or key mentions triangular or Fibonacci numbers.
14. A junior sheet has the same grid and answers as the seniors' sheet.
15. The size, first grade and seed on a key, with `--junior` if it says "junior sheet", print that very
    key again.
16. A seed keeps its puzzle and its steps from one version of the program to the next.
17. No printed puzzle calls an answer a rearrangement of an equal answer.

## Other rules that a user would notice
- To list a candidate is to write down a number that fits a clue and the digits already in the grid,
  even if a crossing strikes it out in the same step. Numbers that are tested and don't fit the clue,
  such as the non-primes like `3_7`, aren't counted. A clue that joins three entries also counts the
  pairs to be tried.
- For squares, primes, multiples and the like, only digits at the two ends of the entry shorten a new
  list, so the squares like `_2_` count as all 22.
- For "A triangular number", only the unbroken run of known digits at the start shortens a new list,
  and the step's pattern shows only those. So `1_11` lists all 18 like `1___`, and the other digits
  then strike candidates out, as any crossing does. A list that was started another way may still be
  narrowed by that clue, by testing each of its candidates.
- The filling is unique even if a number counts as a multiple, a factor and a rearrangement of itself.
- The key may use a clue backward, to narrow an entry that the clue mentions.
- The key stops once every square is known, so a clue may go unused and serve as a check. That
  happens in about one puzzle in four.
- The grid in the puzzle's picture shrinks if a long column of clues needs the room.
- In the key's picture, no clue or grid is split between sheets or columns, no heading is parted from
  what it heads, and no sheet is empty. Each sheet has a blank border of 36 pixels or more, and gives
  the grade, the size, the seed or "from a file", and its place, as in "Sheet 2 of 3".
- The key's clues move to its second sheet, all together, if they don't fit under the grid.
- `--svg` and `--key-svg` replace existing files. They're refused if they name the same one, or the one
  that standard output or standard error is sent to. If they meet through a link to a file that doesn't
  exist yet, the puzzle is saved before the refusal. A named pipe is refused.
- The text is printed after the pictures are saved, and they stay if printing fails.

### Junior sheets
- A junior sheet has the lowest grade that can finish it, and never a higher one than `--grade`. With
  `--from`, that's hard by default, so the juniors' grade can be higher than the seniors'.
- A junior key's picture gives its seed and two grades on a line under the title, and not beside it.
  A file's junior key gives only the junior sheet's grade.
- A fresh seed is always one that has a junior sheet. Any others that were drawn aren't reported.
- A sheet whose grade drops keeps its other clues, so an easy one may have a digit product, say.

### The maker's tastes, which don't bind a puzzle from a file
- A grid looks the same upside down, is all in one piece, and has some blocks, up to a third of it.
  Of any two neighboring squares in an entry, at least one is crossed.
- No two answers in a puzzle are the same, and none has two zeros. The reader never needs to know that.
- At least one clue mentions another entry, and no two clues relate the same pair of entries.
- Easy puzzles leave out triangular and Fibonacci numbers, digit products, rearrangements, and squares,
  roots, multiples and factors of other entries. Only hard ones multiply two entries.
- A prime has at most three digits, or two in an easy puzzle.
- No answer relies on being a multiple, a factor or a rearrangement of itself.

### Reading a file
- The grid is the first whole square of rows before the clues. If there's no such square, the fault is
  looked for from the first line that's like a grid's.
- If the grid and clues can't be read that way, and the file has an underline above its key, it's read
  again from below the last one. Any fault is the one that's found then.
- An underline needs words above it: a line with a letter or a digit, in any script, that isn't a row
  with one wrong mark, like `.x.`. More words may come between the underline and the grid.
- In a grid of boxes, each row keeps its two lines, and a block has `#` on both. The labels may be
  wrong or missing, but a digit on a square's lower line is refused.
- An entry that's too long is reported at the line where it starts.
- Down may come before Across, and a heading with no entries may be left out.
- Clues are printed in the maker's words, so "4 Across divided by 2" becomes "Half of 4 Across".
- The first bad line is reported before any entry that lacks a clue.
- An entry is settled without the crossings if the clues, and the number of digits that each entry has,
  leave it just one answer, however long that would take a reader to see.
