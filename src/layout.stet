// Scatters blocks until they make a grid that's worth filling.
import random
import ./grid { Entry, Grid, Side, Square }

const block_chance = 0.26

// The grid looks the same upside down, as a crossword's does.
pub fn draw(side: Side, edit rng: random.Rng) -> Grid {
  last = grid.square_at(side - 1, side - 1)
  loop {
    var is_white = [false; grid.square_count]
    for square in 0..=last / 2 {
      if grid.column_of(square) >= side or rng.chance(block_chance) { continue }
      is_white[square] = true
      is_white[last - square] = true
    }

    if Grid.of(side, square => is_white[square]) is some(shape) and is_handsome(shape) {
      return shape
    }
  }
}

fn is_handsome(shape: Grid) -> Bool {
  long_count = shape.entries.count(entry => entry.length > 2)
  shape.entries.size >= 4
    and 3 * long_count >= shape.entries.size
    and shape.entries.all(entry => is_well_crossed(shape, entry))
    and is_connected(shape)
    and is_evenly_spread(shape)
}

// Of any two neighboring squares in the entry, at least one is crossed.
fn is_well_crossed(shape: Grid, entry: Entry) -> Bool {
  for place in 1..entry.length {
    if shape.crossing(entry, entry.square(place - 1)) is none
        and shape.crossing(entry, entry.square(place)) is none {
      return false
    }
  }

  true
}

fn is_connected(shape: Grid) -> Bool {
  var reached: List<Entry> = copy shape.entries.first_items(1), done = 0
  while done < reached.size {
    for entry in shape.entries {
      if entry.crosses(reached[done]) { reached.push_unique(entry) }
    }

    done += 1
  }

  reached.size == shape.entries.size
}

// There are some blocks, but they take a third of the grid at most, and never a whole row, a whole
// column or a 2 by 2 patch.
fn is_evenly_spread(shape: Grid) -> Bool {
  var blocks = List<Square>()
  for row in 0..shape.side {
    for column in 0..shape.side {
      square = grid.square_at(row, column)
      if not shape.is_white(square) { blocks.push(square) }
    }
  }

  0 < 3 * blocks.size <= shape.side * shape.side and blocks.all(block => {
    row = grid.row_of(block)
    column = grid.column_of(block)
    in_row = blocks.count(other => grid.row_of(other) == row)
    in_column = blocks.count(other => grid.column_of(other) == column)
    in_patch = blocks.count(
      other => 0 <= grid.row_of(other) - row <= 1 and 0 <= grid.column_of(other) - column <= 1
    )
    in_row < shape.side and in_column < shape.side and in_patch < 4
  })
}
