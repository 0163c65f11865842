// Reads a puzzle's text, as it was printed, edited or typed afresh. Nothing is solved here.
//
// A file has a title, a grid, the clues and a key, and only the grid and the clues are read.
// Nothing marks the end of the title, so it takes three rules to skip every kind:
// 1. A title of plain words has no line that's like a grid's, so `grid_top` starts at the first
//    line that is.
// 2. A title in a box, or with an underline of another width than the grid's, has such lines. But
//    they make no square, so `grid_top` goes on to the first that does.
// 3. An underline that's as wide as the grid passes for its first row. And if the grid has a slip,
//    there may be no square at all, so any underline would get the blame. In both cases the file
//    fails to read, and `read` tries again from below `last_underline`.
import ./clue_reader { BadClue }
import ./clues { Clue }
import ./grid { Direction, Entry, Grid }
import ./grid_reader { BadLine, Line }

// A grid, and one clue for each of its entries, in their order.
pub data Proposal { shape: Grid, clues: List<Clue> }

pub data MissingClue { entry: Entry }

const no_break_space = "\u{a0}"

// Fails with a BadLine or a MissingClue.
pub fn read(text: Str) -> Proposal {
  lines = lines_of(text)

  // A grid's first row can look just like an underline, so a file that reads as it is has none.
  read_lines(lines) catch fault {
    // It isn't known where the grid is, but a heading below something like one is past the title.
    heading = find_from(lines, find_from(lines, 0, line => line.is_like_grid()), is_heading)
    underline = last_underline(lines[..key_start(lines, heading)]) else fail fault
    read_lines(lines[underline + 1..])
  }
}

fn lines_of(text: Str) -> List<Line> {
  var lines = List<Line>()
  for at, line in text.replace(no_break_space, " ").lines() {
    if not line.is_blank() {
      lines.push(Line { number: at + 1, text: line.trim().lower_ascii() })
    }
  }

  lines
}

fn read_lines(lines: [Line]) -> Proposal {
  top = grid_top(lines)
  (shape, line_count) = grid_reader.read(lines[top..])
  below_grid = top + line_count
  given = read_clues(lines[below_grid..key_start(lines, below_grid)], shape)
  clues = shape.entries.map(entry => given.get(entry) else fail MissingClue { entry })
  Proposal { shape, clues }
}

// Returns where the first square of rows starts, before the clues. If there's none, it returns the
// first line that's like a grid's, so that the fault is looked for from there.
fn grid_top(lines: [Line]) -> Int {
  first = lines.find_where(line => line.is_like_grid()) else {
    number = (lines.first_where(is_heading) else lines.last())?.number else 1
    fail BadLine { number, reason: "there's no grid above here" }
  }

  for top in first..find_from(lines, first, is_heading) {
    if lines[top].is_like_grid() and grid_reader.starts_with_square(lines[top..]) { return top }
  }

  first
}

// An underline is a line of only # or only dots that's straight under words, with a blank line
// somewhere between it and the top of a grid below.
fn last_underline(lines: [Line]) -> Int? {
  for at in reverse 1..lines.size {
    if not lines[at].has_only('#') and not lines[at].has_only('.') { continue }
    if has_blank_between(lines, at - 1, at) or not has_words(lines[at - 1]) { continue }
    top = find_from(lines, at + 1, line => line.is_like_grid() or line.is_mistyped_row())
    if top < lines.size and has_blank_between(lines, at, top) { return at }
  }

  none
}

// Blank lines are left out of `lines`, so they show only as gaps in the numbering.
fn has_blank_between(lines: [Line], upper: Int, lower: Int) -> Bool {
  lines[lower].number - lines[upper].number > lower - upper
}

// Any byte that isn't ASCII is taken to be part of a letter.
fn has_words(line: Line) -> Bool {
  not line.is_mistyped_row()
    and line.text.bytes.any(byte => byte.is_letter() or byte.is_digit() or byte > 127)
}

// Returns where the key starts, or the end if there's no key. A title may begin with KEY too, so
// the caller gives a position that's past the title.
fn key_start(lines: [Line], past_title: Int) -> Int {
  find_from(lines, past_title, line => line.text.starts_with("key"))
}

// Returns the position of the first wanted line from `start` on, or the end if there's none.
fn find_from(lines: [Line], start: Int, is_wanted: fn(Line) -> Bool) -> Int {
  offset = lines[start..].find_where(is_wanted) else return lines.size
  start + offset
}

fn is_heading(line: Line) -> Bool { Direction.from_name(line.text) is not none }

fn read_clues(lines: [Line], shape: Grid) -> Map<Entry, Clue> {
  var given = Map<Entry, Clue>(), heading: Direction? = none
  for line in lines {
    if is_heading(line) {
      heading = Direction.from_name(line.text)
      continue
    }

    direction = heading else fail line.fault("expected Across or Down")
    clue = read_clue(line.text, direction, shape) catch e { fail line.fault(e.reason) }
    if given.has(clue.entry) { fail line.fault("{clue.entry.name()} already has a clue") }
    given[clue.entry] = clue
  }

  given
}

fn read_clue(text: Str, direction: Direction, shape: Grid) -> Clue {
  words = clue_reader.words_of(text)
  if not (words is [label, ".", ..] and clue_reader.is_figure(label)) {
    fail BadClue { reason: "expected a label and a clue, as in \"1. A square\"" }
  }

  clue_reader.read(clue_reader.entry_at(words[0], direction, shape), words[2..], shape)
}
