# Notes

## Rules that must always hold
Every puzzle that's printed keeps the first seven, whether it comes from a seed or a file, or was reworded
for juniors.

1. Every clue is exactly true of the answers in the key.
2. No entry begins with zero.
3. Only one filling works, so a contestant who satisfies every clue is never marked wrong.
4. At least one entry can be started without knowing any other.
5. The key's order of attack works from an empty grid to a full one, with no guess, and no step lists
   more candidates than the grade allows: 6 for easy, 12 for medium and 24 for hard.
6. The clues give no answer away: no entry is settled without the crossings, though a single digit
   may be.
7. No clue calls an answer a rearrangement of an equal answer.
8. A junior sheet has the same grid and answers as the seniors' sheet, and neither it nor its key
   mentions triangular or Fibonacci numbers.
9. Every step of the key's picture is whole, on one sheet, and in order: down a sheet's left column,
   then its right, and then on to the next sheet.
10. If a puzzle is refused, or a picture can't be saved, neither picture's file is made or changed, and
    nothing is printed on standard output. README.md gives the few ways in which a save falls short of this.
11. The reason that's given for refusing a puzzle is true, and is the first that applies. A picture that
    can't be saved is named, and the run exits with 1.
12. A seed keeps its puzzle and its steps from one version of the program to the next. The size, first
    grade and seed on a key, with `--junior` if it says "junior sheet", print that very key again.
13. An unedited puzzle comes back from a file with the same text, grade and steps as its seed gave.

## Other rules that a user would notice

### The order of attack
- A candidate counts toward the grade's limit even if a crossing strikes it out in the same step.
- For squares, primes, multiples and the like, only digits at the two ends of the entry shorten a new
  list, so the squares like `_2_` count as all 22.
- A new list of triangular numbers has only the known digits at the start in its pattern. So `1_11` lists
  all 18 like `1___`, and the other digits then strike candidates out, as any crossing does. That clue can
  also narrow a list that was started another way.
- The key may use a clue backward, to narrow an entry that the clue mentions.
- The key stops once every square is known, so a clue may go unused and serve as a check. That
  happens in about one puzzle in four.

### The pictures
- The grid in the puzzle's picture shrinks if a long column of clues needs the room.
- In the key's picture, no clue or grid is split between sheets or columns. The clues move to the second
  sheet, all together, if they don't fit under the grid.
- Each sheet of the key gives the grade, the size, the seed or "from a file", and its place, as in
  "Sheet 2 of 3". A heading with two grades goes on a line under the title, and not beside it.
- `--svg` and `--key-svg` replace existing files. They're refused if they name the same one, or the one
  that standard output or standard error is sent to. If they meet through a link to a file that doesn't
  exist yet, the puzzle is saved before the refusal. A named pipe is refused.
- The text is printed after the pictures are saved, and they stay if printing fails.

### The maker's tastes, which don't bind a puzzle from a file
- A grid looks the same upside down, is all in one piece, and has some blocks, up to a third of it.
  Of any two neighboring squares in an entry, at least one is crossed.
- No two answers in a puzzle are the same, so none relies on being a multiple or a factor of itself, and
  none has two zeros. The reader never needs to know that.
- At least one clue mentions another entry, and no two clues relate the same pair of entries.
- Easy puzzles leave out triangular and Fibonacci numbers, digit products, rearrangements, and squares,
  roots, multiples and factors of other entries. Only hard ones multiply two entries. A junior sheet goes
  by the seniors' grade in this, even if its own is lower.
- A prime has at most three digits, or two in an easy puzzle.

### Reading a file
- The grid is the first whole square of rows before the clues. If there's no such square, the fault is
  looked for from the first line that's like a grid's.
- If the grid and clues can't be read that way, and the file has an underline above its key, it's read
  again from below the last one. Any fault is the one that's found then.
- An underline needs words above it: a line with a letter or a digit, in any script, that isn't a row
  with one wrong mark, like `.x.`. More words may come between the underline and the grid.
- In a grid of boxes, each row keeps its two lines, and a block has `#` on both. The labels may be
  wrong or missing, but a digit on a square's lower line is refused.
- An entry that's too long is reported at the line where it starts.
- Down may come before Across, and a heading with no entries may be left out.
- Clues are printed in the maker's words, so "4 Across divided by 2" becomes "Half of 4 Across".
- The first bad line is reported before any entry that lacks a clue.
- An entry is settled without the crossings if the clues, and the number of digits that each entry has,
  leave it just one answer, however long that would take a reader to see.
