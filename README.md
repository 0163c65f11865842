# crossnumber

Makes crosswords whose answers are numbers, for math contests. The clues are like "A square", "Twice
4 Across" and "The digit sum of 7 Down". None gives its answer away, so the reader lists candidates
and narrows them where entries cross. The key shows the filled grid and an order of attack, with the
candidates that each step lists and why it strikes some out.

## Running it

    stet release -o out/crossnumber

    out/crossnumber
    out/crossnumber --size 4 --grade easy --seed 7 --key
    out/crossnumber --size 6 --grade hard --svg puzzle.svg --key-svg key.svg

| Option | What it does |
|-|-|
| `-n`, `--size N` | Squares along each side, from 3 to 8. The default is 5. Entries have 2 to 4 digits. |
| `-g`, `--grade NAME` | `easy`, `medium` (the default) or `hard`. A step lists at most 6, 12 or 24 candidates. |
| `-s`, `--seed N` | Makes the same puzzle again, given the same size and grade. |
| `-k`, `--key` | Prints the key after the puzzle. |
| `--svg FILE` | Saves the puzzle as a picture, the size of an A4 page. |
| `--key-svg FILE` | Saves the key as one picture of as many A4 sheets as it needs, one below another. |

The puzzle is always printed as text. Without `--seed`, a fresh seed is reported on standard error.
Keep it from contestants, since it leads to the key. The largest puzzles take two or three seconds,
and now and then ten.

To print a picture, open it in a browser. Both ask for A4 paper with no margin added, so the puzzle
takes one page, and the key one for each of its numbered sheets.

The exit code is 2 for a bad option, and 1 if a file, the text or a fresh seed can't be written.
A pipe that's closed early gives 141.

If either picture can't be saved, as when its folder is missing or can't be written, its name is a
folder's or the disk is full, neither file is made or changed, and no puzzle is printed. Both are
written in full under hidden names, and then renamed one after the other. So these can still part a
pair, and after any of them you should save both again:
- A power cut, a kill or a failing disk between the two renames.
- A key's file that can be written but not renamed over, such as one that's mounted by itself.
- Two runs that save to the same names at once, or a run that saves just one of the pictures.

## How sure it is

A search proposes each puzzle, and src/puzzle.stet works through it as a reader would before anything
is printed.

**Proved,** of every puzzle that gets past that check (src/reasoning.stet defines the terms):
- Only one filling works. Any filling in which every clue is true and no entry begins with zero has
  the key's answers, because no step can strike out a number that might be right.
- The order of attack goes from an empty grid to a full one. For each white square, some step leaves
  only candidates that have the key's digit there.
- It has no guess. A step uses only a printed clue and what earlier steps have shown. A new list has
  exactly the numbers that fit its clue and its pattern, such as `3__`, and a pattern has only digits
  that are already known. A candidate is struck out just if the clue or a crossing rules it out.
- No step's list of candidates is longer than the chosen grade allows, and a clue that joins three
  entries never has the reader try more pairs than that. A new list of triangular numbers is
  never shortened by a digit that comes after a blank.

**Checked on every puzzle,** with a proof that the check is right and can't be skipped:
- Every entry has a clue, every clue is true, and no entry begins with zero.
- The first step uses a clue that mentions no other entry.
- Without the crossings, the clues leave every entry at least two answers.

**Also proved:**
- The heights of the parts on the puzzle's page, and on each sheet of the key, add up to no more than
  an A4 page holds. That the puzzle's squares stay at least 32 pixels wide, and that no one part of the
  key is too tall for a sheet, are checked as they're drawn.
- The key's layout (src/sheets.stet) puts each step whole in one column of one sheet, in order, and
  leaves no sheet empty. That the parts are drawn there, within their heights, is only tested.
- The key's text is made only with `--key`, and its picture only with `--key-svg`.

**Checked on every puzzle, by code that's only tested:**
- A medium or hard puzzle can't be finished by such steps with the shorter lists of the grade below.

**Where the proofs stop.** They're about the puzzle in memory. They take the grid's entries and the
meaning of each clue as the program has them, and say nothing of what's printed. So these are **only
tested:**
- That the words of each clue say what the program means by it. The arithmetic of primes, digit sums
  and so on is tested on every number up to 9999.
- The numbering of the grid, against a plain version on random patterns of blocks.
- That the text shows the puzzle that was checked, and that the key's explanations are true. An
  independent contestant (src/contestant.tests) reads the printed page, finds all its fillings, and
  redoes each step of the key, checking every sentence.
- That the pictures show the same as the text, that each sheet of the key says which it is, and that
  no heading is parted from what it heads. src/transcript.tests copies them out a sheet at a time, by
  where their shapes land.
- That no words in a picture overlap or reach the border of 36 pixels, in a font as wide as DejaVu
  Sans. The pictures ask for Helvetica or Arial, which are narrower.
- That Chromium prints one A4 page for each sheet (test/print.sh, which is skipped without Chromium).
- That each output goes where it should, and that the puzzle's own text and picture show no answer.
- That a picture that can't be saved leaves both files as they were.
- The smaller rules in NOTES.md, and that a middle digit doesn't shorten a list of squares and the like.
- That the search ends, and proposes only puzzles that pass. It tries new grids until one works.
