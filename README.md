# crossnumber

Makes crosswords whose answers are numbers, for math contests. The clues are like "A square", "Twice
4 Across" and "The digit sum of 7 Down". None gives its answer away, so the reader lists candidates
and narrows them where entries cross. The key shows the filled grid and an order of attack, with the
candidates that each step lists and why it strikes some out.

## Running it

    stet release -o out/crossnumber

    out/crossnumber
    out/crossnumber --size 4 --grade easy --seed 7 --key
    out/crossnumber --size 6 --grade hard --svg puzzle.svg --key-svg key.svg
    out/crossnumber --from round1.txt --key
    out/crossnumber --size 5 --grade hard --seed 10 --junior

| Option | What it does |
|-|-|
| `-n`, `--size N` | Squares along each side, from 3 to 8. The default is 5. Entries have 2 to 4 digits. |
| `-g`, `--grade NAME` | `easy`, `medium` (the default) or `hard`. A step lists at most 6, 12 or 24 candidates. |
| `-s`, `--seed N` | Makes the same puzzle again, given the same size and grade. |
| `--from FILE` | Checks and prints a puzzle that you've edited or typed, as described below. |
| `--junior` | Gives digit sums in place of triangular and Fibonacci clues, with the same answers. See below. |
| `-k`, `--key` | Prints the key after the puzzle. |
| `--svg FILE` | Saves the puzzle as a picture, the size of an A4 page. |
| `--key-svg FILE` | Saves the key as one picture of as many A4 sheets as it needs, one below another. |

The puzzle is always printed as text. Without `--seed` or `--from`, a fresh seed is reported on standard error.
Keep it from contestants, since it leads to the key. The largest puzzles take two or three seconds,
and now and then ten.

To print a picture, open it in a browser. Both ask for A4 paper with no margin added, so the puzzle
takes one page, and the key one for each of its numbered sheets.

The exit code is 2 for a bad option, and 1 if a file, the text or a fresh seed can't be written.
A pipe that's closed early gives 141.

If either picture can't be saved, as when its folder is missing or can't be written, its name is a
folder's or the disk is full, neither file is made or changed, and no puzzle is printed. Both are
written in full under hidden names, and then renamed one after the other. So these can still part a
pair, and after any of them you should save both again:
- A power cut, a kill or a failing disk between the two renames.
- A key's file that can be written but not renamed over, such as one that's mounted by itself.
- Two runs that save to the same names at once, or a run that saves just one of the pictures.

## Checking your own puzzle

Save a puzzle's text, edit it, and give it to `--from`. If it keeps the rules, it's printed like a made
one, at the lowest grade whose lists can finish it, and its key says "from a file" in place of a seed.
`--grade` is then the highest grade that you accept, and is `hard` by default.

The file is plain text, in ASCII or UTF-8. You can also type one afresh, with `.` for a white square
and `#` for a block:

    ...
    .#.
    .##

    Across
    1. 2 Down plus 100

    Down
    1. A cube
    2. A Fibonacci number

- Lines above the grid are ignored, and so is everything from a later line that begins with KEY. Blank
  lines, extra spaces, capitals and Windows line ends don't matter. A no-break space counts as a space.
- A title may have a line of only `#` or only dots straight under it, if a blank line parts that from the
  grid. The underline is ignored, with all above it. **Without the blank line,** it may be taken for a row
  of the grid, or be blamed for a slip in the grid.
- The grid is square, 3 to 8 a side, and is numbered afresh. It has some entry, entries have 2 to 4
  digits, and every white square is in one. It needn't be symmetric.
- Each entry has one clue, in any order, and any clue may be used at any grade.

These are the wordings. X and Y are entries such as `4 Across`, B is from 2 to 9, and N from 0 to 9999.
A clue can't mention its own entry, a missing one, or the same one twice.

| A clue that mentions | Wordings |
|-|-|
| no other entry | `A square`, `A cube`, `A prime`, `A triangular number`, `A Fibonacci number`, `A palindrome`, `A power of B`, `A multiple of N`, `Its digits add up to N`, `Its digits multiply to N` |
| one | `Twice X`, `Three times X` and so on to `Nine times X`, `Half of X`, `X divided by B`, `X plus N`, `X minus N`, `The digit sum of X`, `The digit product of X`, `The square of X`, `The square root of X`, `A multiple of X`, `A factor of X` |
| one of equal length | `X written backward`, `The digits of X, rearranged` |
| two | `X plus Y`, `X minus Y`, `X times Y` |

Any other file exits with 2, and names the line, or the entry that lacks a clue. So does `--from` with
`--size` or `--seed`, or with a picture that would be saved over FILE. A file that can't be read exits
with 1. A puzzle that breaks a rule exits with 3, and gives the first of these that applies:

| Reason | What it names |
|-|-|
| `no filling works` | |
| `more than one filling works: 1 Across can be 225 or 275` | One entry, and two answers that it has in fillings that work. |
| `the clues give away 7 Across` | The first entry that's settled without the crossings. |
| `lists of 6 can't finish it: 3 Across, 4 Down` | Each entry with an open square when no step gets further. |
| `1 Across is the same as 1 Down, not rearranged` | The first entry, Across before Down, whose clue calls it a rearrangement of an equal answer. |

The other reasons, and the key's lists, count a number as its own rearrangement. A number may be its own
multiple or factor, or itself written backward.

It may instead exit with 3 and `too hard to check`, once its searches have looked at 1,000,000,000
numbers. That count is the same on every machine, and reaching it has taken up to 12 seconds on
test/tangled.txt. Of over 30,000 puzzles with one or two clues swapped, none reached it, and nearly all took
under a tenth of a second. An unedited puzzle needs next to no searching.

A refusal prints nothing on standard output, and makes or changes no picture.

## A junior sheet

`--junior` takes the puzzle that the other options give, and turns each `A triangular number` and
`A Fibonacci number` into `Its digits add up to N`. The grid, the answers and the other clues stay, so
one filled grid marks both sheets. The key has an order of attack for the new clues, and the grade is the
lowest that can finish them, up to `--grade`. A puzzle with neither kind of clue comes out unchanged.

**Not every puzzle has a junior sheet.** A digit sum can allow a second filling, give an answer away, or
need longer lists than `--grade` allows. That goes for about one medium or hard seed in three at size 5,
and two in three at size 8. The run then exits with 3, prints and saves nothing, and gives one of the
reasons above:

    crossnumber: no junior sheet: once reworded, the clues give away 4 Across

So make the juniors' sheet first. Without `--seed` or `--from`, fresh seeds are tried until one has a junior
sheet, which takes about three times as long at size 8. Only that seed is reported, and it gives the
seniors' sheet when you leave out `--junior`. To keep a puzzle that's refused, edit its clues and use
`--from`.

If any clue of a seed's puzzle was reworded, the key gives the grade that made the puzzle, and then the
junior sheet's own. So does each sheet of its picture.

    KEY (size 4, medium, seed 19, junior sheet: easy)

`-n 4 -g medium -s 19 --junior -k` prints that key again, and without `--junior` it prints the seniors'.

With `--from`, the file is first checked as it's written, except that `not rearranged` comes last of all.
`--grade` is `hard` by default there, so the juniors' grade can come out higher than the seniors'. Give
`--grade` to rule that out.

## Known limits

- A short list can take many tests to find. The grade counts the candidates that fit, so "A multiple of
  19, like `__29`" lists five numbers, though a reader may try 90 to find them.
- A picture that's sent to standard output is printed even if the other goes to a device that then fails,
  as in `--svg /dev/stdout --key-svg /dev/full`. The run still exits with 1.
- A slip in a clue can be reported as a missing row. That happens if a typed grid's first row is all dots or
  all `#`, comes straight under a title, and has a blank line below it. The row is then taken for the
  title's underline. Put the blank line above the row instead.
- If a file has two puzzles with no KEY line between them, and the second has an underlined title, the
  first is ignored, and the second is printed without a warning. Keep one puzzle in each file.

## How sure it is

A search proposes each puzzle, or it's read from a file. Either way, src/puzzle.stet works through it
as a reader would before anything is printed. It does so again for a junior sheet's new clues.

**Proved,** of every puzzle that gets past that check (src/reasoning.stet defines the terms):
- Only one filling works. Any filling in which every clue is true and no entry begins with zero has
  the key's answers, because no step can strike out a number that might be right.
- The order of attack goes from an empty grid to a full one. For each white square, some step leaves
  only candidates that have the key's digit there.
- It has no guess. A step uses only a printed clue and what earlier steps have shown. A new list has
  exactly the numbers that fit its clue and its pattern, such as `3__`, and a pattern has only digits
  that are already known. A candidate is struck out just if the clue or a crossing rules it out.
- No step's list of candidates is longer than the puzzle's grade allows, and a clue that joins three
  entries never has the reader try more pairs than that. Numbers that the reader tests and finds not
  to fit the clue aren't counted.
- A new list of triangular numbers is never shortened by a digit that comes after a blank.

**Checked on every puzzle,** with a proof that the check is right and can't be skipped:
- Every entry has a clue, every clue is true, and no entry begins with zero.
- The first step uses a clue that mentions no other entry.
- Without the crossings, the clues leave every entry at least two answers.
- No clue that's printed or drawn calls an answer a rearrangement of an equal one.

**Proved,** of a grid and clues that have been read from a file (src/vetting.stet):
- If they're accepted, the puzzle has just that grid and those clues, and no higher grade than you allow.
- If it says `no filling works`, none does.
- If it says `the clues give away` or `can't finish it`, no second filling works.
- An entry that's said to be given away has no other answer that fits the clues without the crossings.
- If it says `not rearranged`, the two entries are equal in the only filling, and that's the first such clue.

**Checked on every refusal,** with a proof that the check can't be skipped:
- For `more than one filling works`, each of the two answers is in a filling that works.
- For `the clues give away`, some filling works, and no earlier entry is given away.
- For `can't finish it`, some filling works, and no entry is given away.

**Proved,** of the rewording for juniors (src/junior.stet):
- The result has the seniors' grid and answers. Each triangular or Fibonacci clue has become its answer's
  digit sum, and the others are as they were. A puzzle that has neither comes back unchanged.
- With `--junior`, the puzzle that's printed or drawn has no triangular or Fibonacci clue.
- If there's no junior sheet, what's said above of a file's refusal holds for the new clues. The
  reason is never `no filling works`.

**Also proved:**
- The heights of the parts on the puzzle's page, and on each sheet of the key, add up to no more than
  an A4 page holds. That the puzzle's squares stay at least 32 pixels wide, and that no one part of the
  key is too tall for a sheet, are checked as they're drawn.
- The key's layout (src/sheets.stet) puts each step whole in one column of one sheet, in order, and
  leaves no sheet empty. That the parts are drawn there, within their heights, is only tested.
- The key's text is made only with `--key`, and its picture only with `--key-svg`.

**Checked on every puzzle, by code that's only tested:**
- A medium or hard puzzle can't be finished by such steps with the shorter lists of the grade below.

**Where the proofs stop.** They're about the puzzle in memory. They take the grid's entries and the
meaning of each clue as the program has them, and say nothing of what's printed. So these are **only
tested:**
- That the words of each clue say what the program means by it. The arithmetic of primes, digit sums
  and so on is tested on every number up to 9999.
- That a file is read as it's written, that a title's underline is ignored, and that an unedited puzzle
  comes back as it was.
- That a good file or junior sheet is accepted, at the lowest grade that can finish it. The proofs
  don't rule out a needless `can't finish it` or `too hard to check`, or say which entries are left
  unfinished. src/editor.tests and src/junior.tests compare verdicts with finding every filling, and
  with trying every step over and over.
- That the command passes on the size, grade and seed that you give, that `--junior` rewords the puzzle
  that they make, and that a junior sheet's grade is no higher than `--grade`.
- That the size, first grade and seed on a key, with `--junior` if it says "junior sheet", print it again.
- The numbering of the grid, against a plain version on random patterns of blocks.
- That the text shows the puzzle that was checked, and that the key's explanations are true. An
  independent contestant (src/contestant.tests) reads the printed page, finds all its fillings, and
  redoes each step of the key, checking every sentence.
- That the pictures show the same as the text, that each sheet of the key says which it is, and that
  no heading is parted from what it heads. src/transcript.tests copies them out a sheet at a time, by
  where their shapes land.
- That no words in a picture overlap or reach the border of 36 pixels, in a font as wide as DejaVu
  Sans. The pictures ask for Helvetica or Arial, which are narrower.
- That Chromium prints one A4 page for each sheet (test/print.sh, which is skipped without Chromium).
- That each output goes where it should, and that the puzzle's own text and picture show no answer.
- That a picture that can't be saved leaves both files as they were.
- The smaller rules in NOTES.md, and that a middle digit doesn't shorten a list of squares and the like.
- That the search ends, and proposes only puzzles that pass. It tries new grids until one works.
  The same goes for finding a fresh seed that has a junior sheet.
