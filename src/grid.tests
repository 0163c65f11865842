import random
import ./helpers { entry_named, filling_of, grid_of }

const rows: [Str; 4] = [
  "12#3",
  "4567",
  "#809",
  "21##",
]

test "entries are numbered and read as in a crossword" {
  answers = grid_of(rows).entries.map(entry => "{entry.name()} {entry.read(filling_of(rows))}")
  expect answers.join(", ")
    == "1 Across 12, 4 Across 4567, 6 Across 809, 7 Across 21, "
      + "1 Down 14, 2 Down 2581, 3 Down 379, 5 Down 60"
}

test "a number's digits are those in its squares" {
  filling = filling_of(rows)
  for entry in grid_of(rows).entries {
    for place, square in entry.squares() {
      expect entry.digit(entry.read(filling), place) == filling[square]
    }
  }
}

test "crossings, labels and blocks" {
  shape = grid_of(rows)
  bottom = entry_named(shape, "7 Across")
  expect shape.crossing(bottom, square_at(3, 0)) is none
  expect shape.crossing(bottom, square_at(3, 1)) == entry_named(shape, "2 Down")
  expect shape.entries.filter(entry => entry.crosses(bottom)) == [entry_named(shape, "2 Down")]
  expect shape.label_at(square_at(1, 2)) == 5 and shape.label_at(square_at(1, 1)) is none
  expect shape.is_white(square_at(0, 3)) and not shape.is_white(square_at(0, 2))
}

test "a run of five is refused" { expect Grid.of(5, square => row_of(square) == 0) is none }

// An entry's label, direction, row, column and length.
type Numbered = (Int, Text, Int, Int, Int)

fn plain_numbering(side: Int, whites: Set<(Int, Int)>) -> List<Numbered> {
  var across = List<Numbered>(), down = List<Numbered>()
  var label = 1
  for row in 0..side {
    for column in 0..side {
      var width = 0, height = 0
      while whites.has((row, column + width)) { width += 1 }
      while whites.has((row + height, column)) { height += 1 }
      starts_across = width > 1 and not whites.has((row, column - 1))
      starts_down = height > 1 and not whites.has((row - 1, column))
      if starts_across { across.push((label, "Across", row, column, width)) }
      if starts_down { down.push((label, "Down", row, column, height)) }
      if starts_across or starts_down { label += 1 }
    }
  }

  across + down
}

test "any pattern of blocks is numbered as a crossword is" (side: Side, seed: Int) {
  var rng = random.new(seed), whites = Set<(Int, Int)>()
  for row in 0..side {
    for column in 0..side {
      if rng.chance(0.55) { whites.add((row, column)) }
    }
  }

  expected = plain_numbering(side, whites)
  found = Grid.of(side, square => whites.has((row_of(square), column_of(square))))
  expect (found is none) == expected.any(entry => entry.4 > 4)
  shape = found else return
  expect expected == shape.entries.map(
    entry => (
      entry.label,
      "{entry.direction.title}",
      row_of(entry.first),
      column_of(entry.first),
      Int(entry.length),
    )
  )
}
