// Reads a puzzle's text, as it was printed, edited or typed afresh. Nothing is solved here.
import ./clue_reader { BadClue }
import ./clues { Clue }
import ./grid { Direction, Entry, Grid }
import ./grid_reader { BadLine, Line }

// A grid, and one clue for each of its entries, in their order.
pub data Proposal { shape: Grid, clues: List<Clue> }

pub data MissingClue { entry: Entry }

const no_break_space = "\u{a0}"

// Fails with a BadLine or a MissingClue.
pub fn read(text: Str) -> Proposal {
  var lines = List<Line>()
  for at, line in text.replace(no_break_space, " ").lines() {
    if not line.is_blank() {
      lines.push(Line { number: at + 1, text: line.trim().lower_ascii() })
    }
  }

  // A grid's first row can look just like an underline, so a file that reads as it is has none.
  read_lines(lines) catch fault {
    underline = grid_reader.last_underline(above_key(lines)) else fail fault
    read_lines(lines[underline + 1..])
  }
}

// A title may begin with KEY too, so the key is only looked for below a grid and a heading.
fn above_key(lines: [Line]) -> [Line] {
  var has_grid = false, has_heading = false
  for at, line in lines {
    if has_heading and starts_key(line) { return lines[..at] }
    if has_grid and is_heading(line) { has_heading = true }
    if line.is_like_grid() { has_grid = true }
  }

  lines
}

fn read_lines(lines: [Line]) -> Proposal {
  top = lines.find_where(line => line.is_like_grid()) else {
    number = (lines.first_where(is_heading) else lines.last())?.number else 1
    fail BadLine { number, reason: "there's no grid above here" }
  }

  rest = lines[top..]
  (shape, end) = grid_reader.read(rest, rest.find_where(is_heading) else rest.size)
  given = read_clues(rest[end..], shape)
  clues = shape.entries.map(entry => given.get(entry) else fail MissingClue { entry })
  Proposal { shape, clues }
}

fn is_heading(line: Line) -> Bool { Direction.from_name(line.text) is not none }
fn starts_key(line: Line) -> Bool { line.text.starts_with("key") }

fn read_clues(lines: [Line], shape: Grid) -> Map<Entry, Clue> {
  var given = Map<Entry, Clue>(), heading: Direction? = none
  for line in lines {
    if starts_key(line) { break }
    if is_heading(line) {
      heading = Direction.from_name(line.text)
      continue
    }

    direction = heading else fail line.fault("expected Across or Down")
    clue = read_clue(line.text, direction, shape) catch e { fail line.fault(e.reason) }
    if given.has(clue.entry) { fail line.fault("{clue.entry.name()} already has a clue") }
    given[clue.entry] = clue
  }

  given
}

fn read_clue(text: Str, direction: Direction, shape: Grid) -> Clue {
  words = clue_reader.words_of(text)
  if not (words is [label, ".", ..] and clue_reader.is_figure(label)) {
    fail BadClue { reason: "expected a label and a clue, as in \"1. A square\"" }
  }

  clue_reader.read(clue_reader.entry_at(words[0], direction, shape), words[2..], shape)
}
