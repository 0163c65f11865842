# Reviews

## 2027-01-09, of fab3adb (after `--junior`)

Two bugs were found. No false clue, wrong answer, overlong list or panic was.

### Bugs, worst first

**1. When a junior sheet's grade drops, its key names a different puzzle.**
- Input: `-n 4 -g medium -s 19 --junior -k`. The key is headed `KEY (size 4, easy, seed 19)`, and each
  sheet of its picture says `Easy, size 4, seed 19`. 1 Across is 53.
- Then, to reprint it or to print the seniors' sheet, give what the key says: `-n 4 -g easy -s 19 -k`,
  with or without `--junior`.
- Right: what a key says of its origin leads back to its puzzle, as on every other seed's key. README.md
  says that a seed makes the same puzzle again, given the same size and grade, and the ticket has the
  organizer print the seniors' sheet from the seed afterward, and mark both from one grid.
- Seen: exit 0 and no warning, with another grid, in which 1 Across is 375. Its key has the very same
  heading. The grade that made the junior puzzle is printed nowhere.
- The grade dropped for 33 of the 338 medium and hard seeds that had a junior sheet. The ticket does ask
  for the lower grade on the sheet, and for headings as today, so a cure has to keep to both or ask the owner.

**2. A title's underline is taken for a row of a typed grid, if it's just as wide.**
- Input: `--from` with README.md's example under a title:

      Cup
      ###

      ...
      .#.
      .##

      Across
      1. 2 Down plus 100

      Down
      1. A cube
      2. A Fibonacci number

- Right: the puzzle is printed, as it is with `####` under the title. README.md says that lines above the
  grid are ignored, and NOTES.md that a title may have a line of dots or `#` under it.
- Seen: exit 2, with `line 6: the grid has to be square, and already has its 3 rows`, though the grid is
  square. The same goes for `...`, and for `Round` and `#####` above a grid of size 5. NOTES.md's "first
  whole square of rows" describes this, but doesn't keep either promise.

### Known gaps, for the owner to decide
- **Many puzzles have no junior sheet.** 142 of 480 medium and hard seeds were refused, as is
  `-n 3 -g hard -s 26 --junior`. Someone who has already printed the seniors' sheet is left to edit by
  hand, which the ticket set out to avoid. This is the open question in NOTES.md.
- **A file's junior sheet can be harder than the seniors', without a warning.** Save `-n 3 -s 26`, which
  is medium, and give it to `--from FILE --junior`. The juniors' sheet is hard, though the seed with
  `--junior` is refused. That happened for 7 of 180 medium puzzles. The ticket speaks only of lower grades.
- **A puzzle's picture can end up beside another puzzle's key, with exit 0.** Two runs of size 3 that
  started together, and saved to the same two names, left such a pair in 155 of 300 tries. So does a
  later run with `--svg` alone. The puzzle's picture has nothing on it that says which key is its own.

### What was tried
- 720 seeds, over every size and grade, against a checker written for this review: the clues, the
  crossings, the lengths of the lists, the lowest grade, the trip through `--from`, and the junior sheet.
- 3,600 edits of those puzzles, and about 8,100 files on random lopsided grids, with both pictures.
  The checker agreed with every puzzle that was accepted, and with the entries in every `can't finish it`.
  None was `too hard to check`, or took over ten seconds. The other refusals weren't checked afresh.
- A file cut at every byte, 3,000 damaged files, a byte order mark, Windows line ends, tabs, titles
  that look like grids, two puzzles in one file, two million title lines, and the program piped into itself.
- The largest and smallest seeds, hard and dangling links, closed outputs, and a key's file keeping its
  permissions. The puzzle and the first two key sheets of a junior puzzle of size 8 were looked at in Chromium.

## 2027-01-09, of 0ca8e1e (a second look)

No new bug was found. The code hasn't changed since the review above, so its two bugs stand.

### Known gaps, for the owner to decide
NOTES.md describes the first three, so they aren't counted as bugs.
- **An easy step can hide far more work than its six candidates.** Step 8 of `-n 4 -g easy -s 60 -k` is
  `A multiple of 19, like __29`, and lists five. A reader who doesn't know modular arithmetic tests up
  to 90 numbers to find them, on a sheet that says "you never need to list more than 6". Of 1,490 easy
  seeds, 5 had a step like that, and 22 had a milder one, such as `A multiple of 19, like __6`.
- **Under an underlined title, a slip in the grid is blamed on the wrong line, for a false reason.** Put
  `Round one` and `#########` above README.md's example, and shorten its second row to `.#`. It exits
  with 2 and `line 2: the grid has to be from 3 to 8 squares wide`, which is the underline. Without the
  underline, it names the short row. A grid of boxes fares the same. Rule 10 has the reason be true.
- **A file is accepted, without a warning, when its only filling needs a number to be its own
  rearrangement or factor.** In README.md's grid, give 1 Across `The digits of 1 Down, rearranged`,
  1 Down `A power of 3` and 2 Down `A power of 2`. The key has 243 for both 1 Across and 1 Down, so a
  contestant who takes "rearranged" to mean another order finds no filling. Only NOTES.md gives the wide
  reading, and the maker never relies on it.
- **A no-break space inside a clue gets it refused,** as it might be when pasted from a web page. With
  one in `A cube`, the line looks right, but `isn't one of the wordings for a clue`.

### What was tried
- 4,470 seeds of up to nine figures, over every size and grade. All came back unchanged through `--from`,
  and none took over four seconds. None had equal answers, two zeros in an answer, a lopsided grid or a
  clue that's above its grade. 892 were also run on 765ab86, from before `--junior`, with the same text.
- Every sentence of the key, replayed by a checker written for this review, for the 3,705 of those
  puzzles that `--from --junior` accepted, and for 1,200 heavily edited files. All 119,888 steps were
  true, kept to their limit, and between them wrote in every digit.
- About 30,000 edits of size 8 that sought the longest key. None panicked or was `too hard to check`.
  The longest had 119 steps and nine sheets. Chromium printed nine pages, and the first and last looked right.
- 5,784 loosely tied files of size 8 that sought the slowest search. 32 were `too hard to check`, and
  the slowest took 7.4 seconds on a busy machine.
- 300 fresh junior seeds, four at a time. Each was different, made its junior sheet again, and gave the
  seniors the same answers.
- Pictures sent to open descriptors, to `>(command)`, to a name of 255 bytes or one that isn't UTF-8, and
  past a limit on file size. No key went astray, and a failed save changed no file. A trifle against
  rule 8: `--svg /dev/stdout --key-svg /dev/full` prints the puzzle's picture before it exits with 1.
- Files in UTF-16, with old Mac line ends, with form feeds, in Markdown, or with numbers past 64 bits. Each
  was read rightly, or refused with exit 2. Permissions weren't tried, since the review ran as root.
