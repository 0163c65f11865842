# crossnumber

This program makes crosswords whose answers are numbers, for people who run math contests. The clues
are like "A square", "Twice 4 Across" and "The digit sum of 7 Down". None gives its answer away, so the
reader lists candidates and narrows them where entries cross. Only one filling works. The key shows the
filled grid and an order of attack, with the candidates that each step lists and why it strikes some out.

It can also check a puzzle that you've edited or typed yourself, and reword one for juniors.

## Making a puzzle and its key

Build the program once, from the top of this project:

    stet release -o out/crossnumber

Then ask it for a small, easy puzzle, with its key:

    out/crossnumber --size 3 --grade easy --seed 1 --key

It prints this:

    CROSS-NUMBER

    Put one digit in each white square, so that every clue is true.
    No entry begins with zero, and only one filling works.
    Easy: you never need to list more than 6 candidates at a time.

    +-----+-----+-----+
    |#####|1    |2    |
    |#####|     |     |
    +-----+-----+-----+
    |3    |     |     |
    |     |     |     |
    +-----+-----+-----+
    |4    |     |#####|
    |     |     |#####|
    +-----+-----+-----+

    Across
      1. A power of 2
      3. A square
      4. 1 Down divided by 3

    Down
      1. Six times 3 Down
      2. A palindrome
      3. A square

    KEY (size 3, easy, seed 1)

    +-----+-----+-----+
    |#####|1    |2    |
    |#####|  1  |  6  |
    +-----+-----+-----+
    |3    |     |     |
    |  2  |  5  |  6  |
    +-----+-----+-----+
    |4    |     |#####|
    |  5  |  0  |#####|
    +-----+-----+-----+

    Across
      1. A power of 2 = 16
      3. A square = 256
      4. 1 Down divided by 3 = 50

    Down
      1. Six times 3 Down = 150
      2. A palindrome = 66
      3. A square = 25

    Order of attack
      1. 1 Across: A power of 2.
         Candidates: 16 32 64
      2. 3 Down: A square.
         Candidates: 16 25 36 49 64 81
      3. 1 Down: Six times 3 Down.
         Candidates: 150 216 294 384 486
         The first digit must be 1, 3 or 6, because of 1 Across.
         Keep: 150 384
      4. 4 Across: 1 Down divided by 3.
         Candidates: 50
         Answer: 50
      5. 1 Down: Go back to its list.
         Candidates: 150 384
         The last digit must be 0, because of 4 Across.
         Answer: 150
      6. 1 Across: Go back to its list.
         Candidates: 16 32 64
         The first digit must be 1, because of 1 Down.
         Answer: 16
      7. 2 Down: A palindrome, like 6_.
         Candidates: 66
         Answer: 66
      8. 3 Across: A square, like _56.
         Candidates: 256
         Answer: 256

Leave out `--key` to get just the puzzle. Leave out `--seed` to get a new puzzle, and the program reports
its fresh seed on standard error. Write that down, since it's the only way to get the key later, and keep
it from the contestants. The largest puzzles take two or three seconds, and now and then ten.

| Option | What it does |
|-|-|
| `-n`, `--size N` | Squares along each side, from 3 to 8. The default is 5. Entries have 2 to 4 digits. |
| `-g`, `--grade NAME` | `easy`, `medium` (the default) or `hard`. A step lists at most 6, 12 or 24 candidates. |
| `-s`, `--seed N` | Makes the same puzzle again, given the same size and grade. |
| `--from FILE` | Checks and prints a puzzle that you've edited or typed, as described below. |
| `--junior` | Gives digit sums in place of triangular and Fibonacci clues, with the same answers. See below. |
| `-k`, `--key` | Prints the key after the puzzle. |
| `--svg FILE` | Saves the puzzle as a picture, the size of an A4 page. |
| `--key-svg FILE` | Saves the key as one picture of as many A4 sheets as it needs, one below another. |

The exit code is 2 for a bad option, and 1 if a file, the text or a fresh seed can't be written.
A pipe that's closed early gives 141.

## Printing on paper

The puzzle is always printed as text, and you can save it and its key as pictures too:

    out/crossnumber --size 6 --grade hard --svg puzzle.svg --key-svg key.svg

To print a picture, open it in a browser. Both ask for A4 paper with no margin added, so the puzzle
takes one page, and the key one for each of its numbered sheets.

If either picture can't be saved, as when its folder is missing or can't be written, its name is a
folder's or the disk is full, neither file is made or changed, and no puzzle is printed. Both are
written in full under hidden names, and then renamed one after the other. So these can still part a
pair, and after any of them you should save both again:
- A power cut, a kill or a failing disk between the two renames.
- A key's file that can be written but not renamed over, such as one that's mounted by itself.
- Two runs that save to the same names at once, or a run that saves just one of the pictures.

## Checking your own puzzle

Save a puzzle's text, edit it, and give it to `--from`. If it keeps the rules, it's printed like a made
one, at the lowest grade whose lists can finish it, and its key says "from a file" in place of a seed.
`--grade` is then the highest grade that you accept, and is `hard` by default.

The file is plain text, in ASCII or UTF-8. You can also type one afresh, with `.` for a white square
and `#` for a block:

    ...
    .#.
    .##

    Across
    1. 2 Down plus 100

    Down
    1. A cube
    2. A Fibonacci number

Save that as round1.txt, and `out/crossnumber --from round1.txt --key` prints it as an easy puzzle, with
its key. A file is read by these rules:

- Lines above the grid are ignored, and so is everything from a later line that begins with KEY. Blank
  lines, extra spaces, capitals and Windows line ends don't matter. A no-break space counts as a space.
- A title may have a line of only `#` or only dots straight under it, if a blank line parts that from the
  grid. The underline is ignored, with all above it. **Without the blank line,** it may be taken for a row
  of the grid, or be blamed for a slip in the grid.
- The grid is square, 3 to 8 a side, and is numbered afresh. It has some entry, entries have 2 to 4
  digits, and every white square is in one. It needn't be symmetric.
- Each entry has one clue, in any order, and any clue may be used at any grade.

These are the wordings. X and Y are entries such as `4 Across`, B is from 2 to 9, and N from 0 to 9999.
A clue can't mention its own entry, a missing one, or the same one twice.

| A clue that mentions | Wordings |
|-|-|
| no other entry | `A square`, `A cube`, `A prime`, `A triangular number`, `A Fibonacci number`, `A palindrome`, `A power of B`, `A multiple of N`, `Its digits add up to N`, `Its digits multiply to N` |
| one | `Twice X`, `Three times X` and so on to `Nine times X`, `Half of X`, `X divided by B`, `X plus N`, `X minus N`, `The digit sum of X`, `The digit product of X`, `The square of X`, `The square root of X`, `A multiple of X`, `A factor of X` |
| one of equal length | `X written backward`, `The digits of X, rearranged` |
| two | `X plus Y`, `X minus Y`, `X times Y` |

Any other file exits with 2, and names the line, or the entry that lacks a clue. So does `--from` with
`--size` or `--seed`, or with a picture that would be saved over FILE. A file that can't be read exits
with 1. A puzzle that breaks a rule exits with 3, and gives the first of these that applies:

| Reason | What it names |
|-|-|
| `no filling works` | |
| `more than one filling works: 1 Across can be 225 or 275` | One entry, and two answers that it has in fillings that work. |
| `the clues give away 7 Across` | The first entry that's settled without the crossings. |
| `lists of 6 can't finish it: 3 Across, 4 Down` | Each entry with an open square when no step gets further. |
| `1 Across is the same as 1 Down, not rearranged` | The first entry, Across before Down, whose clue calls it a rearrangement of an equal answer. |

The other reasons, and the key's lists, count a number as its own rearrangement. A number may be its own
multiple or factor, or itself written backward. So no second filling works, however a contestant takes
those words.

It may instead exit with 3 and `too hard to check`, once its searches have looked at 1,000,000,000
numbers. That count is the same on every machine, though the time isn't, and test/tangled.txt has taken
up to 12 seconds to reach it. Of over 30,000 puzzles with one or two clues swapped, none reached it, and
nearly all took under a tenth of a second. An unedited puzzle needs next to no searching.

A refusal prints nothing on standard output, and makes or changes no picture.

## A junior sheet

`--junior` takes the puzzle that the other options give, and turns each `A triangular number` and
`A Fibonacci number` into `Its digits add up to N`. The grid, the answers and the other clues stay, so
one filled grid marks both sheets. The key has an order of attack for the new clues, and the grade is the
lowest that can finish them, up to `--grade`. A puzzle with neither kind of clue comes out unchanged.

**Not every puzzle has a junior sheet.** A digit sum can allow a second filling, give an answer away, or
need longer lists than `--grade` allows. That goes for about one medium or hard seed in three at size 5,
and two in three at size 8. The run then exits with 3, prints and saves nothing, and gives one of the
reasons above:

    crossnumber: no junior sheet: once reworded, the clues give away 4 Across

So make the juniors' sheet first. Without `--seed` or `--from`, fresh seeds are tried until one has a junior
sheet, which takes about three times as long at size 8. Only that seed is reported, and it gives the
seniors' sheet when you leave out `--junior`. To keep a puzzle that's refused, edit its clues and use
`--from`.

If any clue of a seed's puzzle was reworded, the key gives the grade that made the puzzle, and then the
junior sheet's own. So does each sheet of its picture.

    KEY (size 4, medium, seed 19, junior sheet: easy)

`-n 4 -g medium -s 19 --junior -k` prints that key again, and without `--junior` it prints the seniors'.
A file's junior key gives only the junior sheet's grade.

With `--from`, the file is first checked as it's written, except that `not rearranged` comes last of all.
`--grade` is `hard` by default there, so the juniors' grade can come out higher than the seniors'. Give
`--grade` to rule that out.

## Known limits

- A short list can take many tests to find. The grade counts the candidates that fit, so "A multiple of
  19, like `__29`" lists five numbers, though a reader may try 90 to find them.
- A picture that's sent to standard output is printed even if the other goes to a device that then fails,
  as in `--svg /dev/stdout --key-svg /dev/full`. The run still exits with 1.
- A slip in a clue can be reported as a missing row. That happens if a typed grid's first row is all dots or
  all `#`, comes straight under a title, and has a blank line below it. The row is then taken for the
  title's underline. Put the blank line above the row instead.
- If a file has two puzzles with no KEY line between them, and the second has an underlined title, the
  first is ignored, and the second is printed without a warning. Keep one puzzle in each file.

## How sure it is

Whether a puzzle comes from a seed, a file or a rewording for juniors, src/puzzle.stet works through it
as a reader would before anything is printed. The rules of the puzzle rest on proofs about that check.
Turning text into a puzzle, and a puzzle into text and pictures, is mostly only tested.

Every puzzle is checked to have a true clue for each entry, no entry that begins with zero, and a first
step whose clue mentions no other entry. It's also checked that without the crossings, the clues leave
every entry at least two answers, and that no clue calls an answer a rearrangement of an equal one. It's
proved that these checks are right, and that no puzzle is printed or drawn without them.

Of any puzzle that passes, it's proved that only one filling works, and that the order of attack leads
from an empty grid to the key's digit in every white square, with no guess. A step uses only a printed
clue and what earlier steps have shown. A new list has exactly the numbers that fit its clue and its
pattern, such as `3__`, and a pattern has only digits that are already known. For triangular numbers, it
has none after a blank. A candidate is struck out just if the clue or a crossing rules it out. No list is
longer than the grade allows, and a clue that joins three entries never has the reader try more pairs than
that. Numbers that the reader tests and finds not to fit the clue aren't counted. src/reasoning.stet
defines these terms.

Once a grid and clues have been read from a file, it's proved that an accepted puzzle has just that grid
and those clues, at no higher grade than you allow. It's also proved that `no filling works` is true when
it's said, that no second filling works if an entry is given away or the lists can't finish, and that an
entry that's given away has no other answer without the crossings. For `not rearranged`, it's proved that
the two entries are equal, and that theirs is the first such clue. The rest of a refusal is checked each
time, with a proof that the check can't be skipped: that each of two named answers is in a filling that
works, that some filling works if a later reason is given, and that no entry is given away before the one
that's named, or at all if the lists can't finish.

A rewording for juniors is proved to keep the seniors' grid and answers, to turn each triangular or
Fibonacci clue into its answer's digit sum, and to leave the other clues alone. A puzzle with neither kind
comes back unchanged, and the puzzle that's printed or drawn with `--junior` has neither. If there's no
junior sheet, the reason is as sure as a file's, and is never `no filling works`.

That a good file or junior sheet is accepted, at the lowest grade that can finish it, is only tested. The
proofs don't rule out a needless `can't finish it` or `too hard to check`, or say which entries are left
unfinished, so tests compare the verdicts with finding every filling, and with trying every step over and
over. Likewise, each medium or hard puzzle is checked to be too much for the lists of the grade below, but
by code that's only tested. So is the search that makes a puzzle: nothing proves that it ends or proposes
only puzzles that pass, or that a fresh seed with a junior sheet is ever found.

The proofs are about the puzzle in memory, and take the grid's entries and the meaning of each clue as the
program has them. So it's only tested that a grid is numbered as a crossword is, that the words of a clue
say what the program means by it, and that the arithmetic of primes, digit sums and so on is right, which
is tried on every number up to 9999. It's only tested, too, that a file is read as it's written, with its
title ignored, and that an unedited puzzle comes back as it was. To test that the text shows the puzzle
that was checked, an independent contestant (src/contestant.tests) reads the printed page, finds all its
fillings, and redoes each step of the key, checking every sentence.

For the pictures, it's proved that the heights of the parts on each page add up to no more than A4 holds,
and that the key's layout puts each step whole in one column of one sheet, in order, with no sheet empty.
That the puzzle's squares stay at least 32 pixels wide, and that no one part of the key is too tall for a
sheet, are checked as they're drawn. What's drawn is only tested. src/transcript.tests copies the pictures
out by where their shapes land, and finds that they show the same as the text, that each sheet says which
it is, and that no heading is parted from what it heads. No words overlap or reach the border of 36 pixels
in those tests, even in a font as wide as DejaVu Sans, though the pictures ask for Helvetica or Arial,
which are narrower. Where Chromium is installed, test/print.sh sees that it prints one A4 page for each sheet.

Of the command itself, it's proved that the key's text is made only with `--key`, and its picture only with
`--key-svg`. The rest is only tested: that it passes on the size, grade and seed that you give, that
`--junior` rewords that puzzle at no higher grade than `--grade`, that a key's heading prints it again,
that each output goes where it should, that the puzzle's own text and picture show no answer, and that a
picture that can't be saved leaves both files as they were. So are the smaller rules in NOTES.md.

To run the proofs and the tests yourself, use `stet prove --thorough` and `stet test --thorough --scripts`.
