// Reads a grid back from the boxes that it's printed as, or from rows of . and #.
import ./grid { Direction, Grid, Side, Square }

// A line of a file that isn't blank.
pub data Line { number: Int, text: Text }

pub data BadLine { number: Int, reason: Text }

pub fn Line.fault(self, take reason: Text) -> BadLine { BadLine { number: @number, reason } }

// Spaces mean nothing in a grid.
fn Line.marks(self) -> Text { @text.words().list().join("") }

pub fn Line.is_like_grid(self) -> Bool { @is_typed_row() or @is_like_boxes() }

fn Line.is_typed_row(self) -> Bool { @marks().trim_chars(white_or_block).is_empty() }
fn Line.is_like_boxes(self) -> Bool { @marks().starts_with("+-") or @marks().starts_with("|") }

const white_or_block = ascii_set(".#")

// As in .x., which has just one wrong mark.
fn Line.is_mistyped_row(self) -> Bool {
  marks = @marks().char_list()
  Side.of(marks.size) is not none and marks.count(mark => mark is not '.' | '#') == 1
}

// Any byte that isn't ASCII is taken to be part of a letter.
fn Line.has_words(self) -> Bool {
  not @is_mistyped_row()
    and @text.bytes.any(byte => byte.is_letter() or byte.is_digit() or byte > 127)
}

// Finds a line of only # or only dots that's straight under words, with a blank line somewhere
// between it and the top of a grid below.
pub fn last_underline(lines: [Line]) -> Int? {
  for at in reverse 1..lines.size {
    (above, line) = (lines[at - 1], lines[at])
    if not is_run_of(line.marks(), '#') and not is_run_of(line.marks(), '.') { continue }
    if above.number != line.number - 1 or not above.has_words() { continue }
    below = lines[at + 1..]
    top = below.find_where(next => next.is_like_grid() or next.is_mistyped_row()) else continue
    if below[top].number > line.number + 1 + top { return at }
  }

  none
}

// One row of squares, and the line where it starts.
type Row { line: Line, whites: List<Bool> }

// The rows of a square grid, and the position of the line after them.
type Drawn { rows: List<Row>, end: Int }

// Returns the first whole grid that starts among the first `start_count` lines, and the position of
// the line after it. A title may be underlined with # or dots, so it needn't start at the first.
pub fn read(lines: [Line], start_count: Int) -> (Grid, Int) {
  require 0 < start_count <= lines.size

  drawn = first_drawn(lines, start_count)
  if lines.get(drawn.end) is some(next) and next.is_like_grid() {
    fail next.fault("the grid has to be square, and already has its {drawn.rows.size} rows")
  }

  (numbered(drawn.rows), drawn.end)
}

fn first_drawn(lines: [Line], start_count: Int) -> Drawn {
  drawn_at(lines, 0) catch fault {
    for start in 1..start_count {
      if lines[start].is_like_grid() {
        return drawn_at(lines, start) catch _ { continue }
      }
    }

    fail fault
  }
}

fn drawn_at(lines: [Line], start: Int) -> Drawn {
  top = lines[start]
  is_typed = top.is_typed_row()
  width = if is_typed { top.marks().size } else { rule_width(top) }
  side = Side.of(width) else fail top.fault("the grid has to be from 3 to 8 squares wide")
  var rows = List<Row>(), at = if is_typed { start } else { start + 1 }
  while rows.size < side {
    line_count = if is_typed { 1 } else { 3 }
    if at + line_count > lines.size {
      fail lines[lines.size - 1].fault("the file ends before the grid does")
    }

    rows.push(if is_typed { typed_row(lines[at], side) } else { boxed_row(lines[at..], side) })
    at += line_count
  }

  Drawn { rows, end: at }
}

fn typed_row(line: Line, side: Side) -> Row {
  if not line.is_typed_row() or line.marks().size != side {
    fail line.fault("expected a row of {side} squares, each . or #")
  }

  Row { line, whites: line.marks().bytes.map(mark => mark == '.') }
}

// A row of boxes has a line for labels, a line for digits, and a rule under them.
fn boxed_row(lines: [Line], side: Side) -> Row {
  [upper, lower, rule, ..] = lines else panic("the caller counted the lines")
  whites = box_colors(upper, side, inside => inside.bytes.all(mark => mark.is_digit()))
  if box_colors(lower, side, inside => inside.is_empty()) != whites {
    fail lower.fault("a block needs ##### on both of its lines")
  }

  if rule_width(rule) != side {
    fail rule.fault("expected a rule that's {side} squares wide")
  }

  Row { line: upper, whites }
}

// Says of each box on the line whether it's white.
fn box_colors(line: Line, side: Side, is_white: fn(Str) -> Bool) -> List<Bool> {
  boxes = parts_between(line, '|') else []
  if boxes.size != side { fail line.fault("expected a row of {side} boxes") }
  if not boxes.all(inside => is_white(inside) or is_run_of(inside, '#')) {
    fail line.fault("a box may hold only a label on its upper line, or else #####")
  }

  boxes.map(inside => is_white(inside))
}

fn rule_width(line: Line) -> Int {
  if parts_between(line, '+') is some(edges) and edges.all(edge => is_run_of(edge, '-')) {
    return edges.size
  }

  fail line.fault("expected a rule, like +-----+-----+-----+")
}

// Returns none unless the line starts and ends with the divider.
fn parts_between(line: Line, divider: Ascii) -> List<Text>? {
  parts = line.marks().split(divider).map(part => "{part}")
  if parts is ["", _, .., ""] { copy parts[1..parts.size - 1] } else { none }
}

fn is_run_of(text: Str, mark: u8) -> Bool {
  not text.is_empty() and text.bytes.all(byte => byte == mark)
}

fn numbered(rows: [Row]) -> Grid {
  for at, row in rows {
    for column in 0..rows.size {
      for direction in Direction.all {
        if run_length(rows, at, column, direction) > grid.max_length {
          fail row.line.fault("an entry {direction.name} from here has more than 4 digits")
        }
      }
    }
  }

  shape = Grid.of(rows.size, square => is_white(rows, square)) else panic("no run is too long")
  for at, row in rows {
    for column, white in row.whites {
      if white and not shape.is_white(grid.square_at(at, column)) {
        fail row.line.fault("the white square in column {column + 1} is in no entry")
      }
    }
  }

  if shape.entries.is_empty() { fail rows[0].line.fault("the grid has no entry") }
  shape
}

fn is_white(rows: [Row], square: Square) -> Bool {
  rows[grid.row_of(square)].whites[grid.column_of(square)]
}

// Counts the white squares from this one to the next block or the edge.
fn run_length(rows: [Row], row: Int, column: Int, direction: Direction) -> Int {
  onward = match direction {
    :across => copy rows[row].whites[column..]
    :down => rows[row..].map(below => below.whites[column])
  }

  onward.find(false) else onward.size
}
