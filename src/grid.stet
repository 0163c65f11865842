// The shape of a puzzle: its blocks, its numbered entries, and the digits that fill them.
import ./numbers { Digit, Number }

pub const max_side = 8
pub const square_count = max_side * max_side
pub const max_length = 4

pub type Side = Int where 3 <= it <= max_side
pub type Length = Int where 2 <= it <= max_length

// Squares are counted in reading order on the largest grid, and smaller ones use its top left.
pub type Square = Int where 0 <= it < square_count

// A digit for each square. Those outside the entries mean nothing.
pub type Filling = [Digit; square_count]

pub fn square_at(row: Int, column: Int) -> Square {
  require 0 <= row < max_side, 0 <= column < max_side

  row * max_side + column
}

pub fn row_of(square: Square) -> Int { square / max_side }
pub fn column_of(square: Square) -> Int { square % max_side }

pub table Direction | title: Str | stride: Int {
  across            | "Across"   | 1
  down              | "Down"     | max_side
}

pub data Entry { label: Int, direction: Direction, first: Square, length: Length }
  where first + (length - 1) * direction.stride < square_count

pub fn Entry.name(self) -> Text { "{@label} {@direction.title}" }

// Places are counted from 0, at the entry's first digit.
pub fn Entry.square(self, place: Int) -> Square {
  require 0 <= place < @length

  @first + place * @direction.stride
}

pub fn Entry.squares(self) -> List<Square> { List.filled_by(@length, place => @square(place)) }

pub fn Entry.covers(self, square: Square) -> Bool {
  for place in 0..@length {
    if @square(place) == square { return true }
  }

  false
}

pub fn Entry.crosses(self, other: Entry) -> Bool {
  @direction != other.direction and @squares().any(square => other.covers(square))
}

// The entry's numbers are those in `lowest()..=highest()`, since none begins with zero.
pub fn Entry.lowest(self) -> Number {
  claim result == 10.power(@length - 1)

  match @length {
    2 => 10
    3 => 100
    else => 1000
  }
}

pub fn Entry.highest(self) -> Number { 10 * @lowest() - 1 }

// Returns the digit that `number` would put at a place in this entry.
pub fn Entry.digit(self, number: Number, place: Int) -> Digit {
  require 0 <= place < @length

  match @length - place {
    1 => number % 10
    2 => number / 10 % 10
    3 => number / 100 % 10
    else => number / 1000
  }
}

pub fn Entry.read(self, filling: Filling) -> Number {
  claim every place in 0..@length { @digit(result, place) == filling[@square(place)] }

  var number = 10 * filling[@square(0)] + filling[@square(1)]
  if @length > 2 { number = 10 * number + filling[@square(2)] }
  if @length > 3 { number = 10 * number + filling[@square(3)] }
  number
}

// The entries across come first, and then those down, each in the order of their labels.
pub type Grid { pub readonly side: Side, pub readonly entries: List<Entry> }

// Numbers every run of two or more white squares, as a crossword does. Returns none if a run is too
// long for an entry.
pub fn Grid.of(side: Side, is_white: fn(Square) -> Bool) -> Grid? {
  var entries = List<Entry>(), label = 1
  for row in 0..side {
    for column in 0..side {
      count_before = entries.size
      for direction in Direction.all {
        first = square_at(row, column)
        offset = if direction is :across { column } else { row }
        if offset > 0 and is_white(first - direction.stride) { continue }

        var run = 0
        while offset + run < side and is_white(first + run * direction.stride) { run += 1 }
        if run > 1 {
          entries.push(Entry { label, direction, first, length: try Length.of(run) })
        }
      }

      if entries.size > count_before { label += 1 }
    }
  }

  Grid { side, entries: entries.sorted_by(entry => Int(entry.direction)) }
}

pub fn Grid.is_white(self, square: Square) -> Bool { @entries.any(entry => entry.covers(square)) }

pub fn Grid.label_at(self, square: Square) -> Int? {
  @entries.first_where(entry => entry.first == square)?.label
}

// Returns the entry that crosses `entry` at one of its squares.
pub fn Grid.crossing(self, entry: Entry, square: Square) -> Entry? {
  @entries.first_where(other => other.direction != entry.direction and other.covers(square))
}
