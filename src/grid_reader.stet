// Reads a grid back from the boxes that it's printed as, or from rows of . and #. Finding where
// it starts, below a title, is left to puzzle_file.stet.
import ./grid { Direction, Grid, Side, Square }

// A line of a file that isn't blank.
pub data Line { number: Int, text: Text }

pub data BadLine { number: Int, reason: Text }

pub fn Line.fault(self, take reason: Text) -> BadLine { BadLine { number: @number, reason } }

// Spaces mean nothing in a grid.
fn Line.marks(self) -> Text { @text.words().list().join("") }

pub fn Line.is_like_grid(self) -> Bool { @is_typed_row() or @is_like_boxes() }

fn Line.is_typed_row(self) -> Bool { @marks().trim_chars(white_or_block).is_empty() }
fn Line.is_like_boxes(self) -> Bool { @marks().starts_with("+-") or @marks().starts_with("|") }

const white_or_block = ascii_set(".#")

// As in .x., which has just one wrong mark.
pub fn Line.is_mistyped_row(self) -> Bool {
  marks = @marks().char_list()
  Side.of(marks.size) is not none and marks.count(mark => mark is not '.' | '#') == 1
}

pub fn Line.has_only(self, mark: u8) -> Bool { is_run_of(@marks(), mark) }

// One row of squares, and the line where it starts.
type Row { line: Line, whites: List<Bool> }

// The rows of a square grid, and the position of the line after them.
type Drawn { rows: List<Row>, end: Int }

// Says whether the lines begin with as many good rows as the first is wide.
pub fn starts_with_square(lines: [Line]) -> Bool {
  _ = read_rows(lines) catch _ { return false }
  true
}

// Returns the grid that starts at the first line, and how many lines it takes.
pub fn read(lines: [Line]) -> (Grid, Int) {
  drawn = read_rows(lines)
  if lines.get(drawn.end) is some(next) and next.is_like_grid() {
    fail next.fault("the grid has to be square, and already has its {drawn.rows.size} rows")
  }

  (numbered(drawn.rows), drawn.end)
}

fn read_rows(lines: [Line]) -> Drawn {
  require lines.size > 0

  top = lines[0]
  is_typed = top.is_typed_row()
  width = if is_typed { top.marks().size } else { rule_width(top) }
  side = Side.of(width) else fail top.fault("the grid has to be from 3 to 8 squares wide")
  var rows = List<Row>(), at = if is_typed { 0 } else { 1 }
  while rows.size < side {
    line_count = if is_typed { 1 } else { 3 }
    if at + line_count > lines.size {
      fail lines[lines.size - 1].fault("the file ends before the grid does")
    }

    rows.push(if is_typed { typed_row(lines[at], side) } else { boxed_row(lines[at..], side) })
    at += line_count
  }

  Drawn { rows, end: at }
}

fn typed_row(line: Line, side: Side) -> Row {
  if not line.is_typed_row() or line.marks().size != side {
    fail line.fault("expected a row of {side} squares, each . or #")
  }

  Row { line, whites: line.marks().bytes.map(mark => mark == '.') }
}

// A row of boxes has a line for labels, a line for digits, and a rule under them.
fn boxed_row(lines: [Line], side: Side) -> Row {
  [upper, lower, rule, ..] = lines else panic("the caller counted the lines")
  whites = box_colors(upper, side, inside => inside.bytes.all(mark => mark.is_digit()))
  if box_colors(lower, side, inside => inside.is_empty()) != whites {
    fail lower.fault("a block needs ##### on both of its lines")
  }

  if rule_width(rule) != side {
    fail rule.fault("expected a rule that's {side} squares wide")
  }

  Row { line: upper, whites }
}

// Says of each box on the line whether it's white.
fn box_colors(line: Line, side: Side, is_white: fn(Str) -> Bool) -> List<Bool> {
  boxes = parts_between(line, '|') else []
  if boxes.size != side { fail line.fault("expected a row of {side} boxes") }
  if not boxes.all(inside => is_white(inside) or is_run_of(inside, '#')) {
    fail line.fault("a box may hold only a label on its upper line, or else #####")
  }

  boxes.map(inside => is_white(inside))
}

fn rule_width(line: Line) -> Int {
  if parts_between(line, '+') is some(edges) and edges.all(edge => is_run_of(edge, '-')) {
    return edges.size
  }

  fail line.fault("expected a rule, like +-----+-----+-----+")
}

// Returns none unless the line starts and ends with the divider.
fn parts_between(line: Line, divider: Ascii) -> List<Text>? {
  parts = line.marks().split(divider).map(part => "{part}")
  if parts is ["", _, .., ""] { copy parts[1..parts.size - 1] } else { none }
}

fn is_run_of(text: Str, mark: u8) -> Bool {
  not text.is_empty() and text.bytes.all(byte => byte == mark)
}

fn numbered(rows: [Row]) -> Grid {
  for at, row in rows {
    for column in 0..rows.size {
      for direction in Direction.all {
        if run_length(rows, at, column, direction) > grid.max_length {
          fail row.line.fault("an entry {direction.name} from here has more than 4 digits")
        }
      }
    }
  }

  shape = Grid.of(rows.size, square => is_white(rows, square)) else panic("no run is too long")
  for at, row in rows {
    for column, white in row.whites {
      if white and not shape.is_white(grid.square_at(at, column)) {
        fail row.line.fault("the white square in column {column + 1} is in no entry")
      }
    }
  }

  if shape.entries.is_empty() { fail rows[0].line.fault("the grid has no entry") }
  shape
}

fn is_white(rows: [Row], square: Square) -> Bool {
  rows[grid.row_of(square)].whites[grid.column_of(square)]
}

// Counts the white squares from this one to the next block or the edge.
fn run_length(rows: [Row], row: Int, column: Int, direction: Direction) -> Int {
  onward = match direction {
    :across => copy rows[row].whites[column..]
    :down => rows[row..].map(below => below.whites[column])
  }

  onward.find(false) else onward.size
}
