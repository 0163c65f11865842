import ./helpers { grid_of }

test "a grid of any size looks the same upside down, and every entry is crossed" {
  side: Side = each(3..9)
  var rng = random.new(each(0..5))
  shape = draw(side, edit rng)
  for row in 0..side {
    for column in 0..side {
      expect shape.is_white(grid.square_at(row, column))
        == shape.is_white(grid.square_at(side - 1 - row, side - 1 - column))
    }
  }

  expect shape.entries.all(entry => shape.entries.any(other => other.crosses(entry)))
}

test "poor grids are passed over" {
  expect is_handsome(grid_of(["000#", "0000", "0000", "#000"]))
  expect not is_handsome(grid_of(["0000", "0##0", "0##0", "0000"]))
  expect not is_handsome(grid_of(["0000", "0000", "0000", "0000"]))
  expect not is_connected(grid_of(["0000#", "000#0", "00#00", "0#000", "#0000"]))
  expect not is_evenly_spread(grid_of(["0000", "0000", "0000", "####"]))
  expect not is_evenly_spread(grid_of(["00##", "00##", "0000", "0000"]))
}

fn neighbors(cell: (Int, Int)) -> List<(Int, Int)> {
  (row, column) = cell
  [(row, column - 1), (row, column + 1), (row - 1, column), (row + 1, column)]
}

// This goes by the white squares alone, and not by the entries that `is_handsome` looks at.
test "a grid is in one piece, well crossed and a third blocks at most" (side: Side, seed: Int) {
  set_time_limit(120s)
  var rng = random.new(seed), whites = List<(Int, Int)>()
  shape = draw(side, edit rng)
  for row in 0..side {
    for column in 0..side {
      if shape.is_white(grid.square_at(row, column)) { whites.push((row, column)) }
    }
  }

  expect 2 * side * side <= 3 * whites.size < 3 * side * side

  crossed = whites.filter(cell => {
    neighbors(cell).chunks(2).all(pair => pair.any(other => whites.has(other)))
  })

  for cell in whites.filter(cell => not crossed.has(cell)) {
    expect neighbors(cell).all(other => crossed.has(other) or not whites.has(other))
  }

  var reached: List<(Int, Int)> = [whites[0]]
  for _ in whites {
    reached =
      whites.filter(cell => reached.has(cell) or neighbors(cell).any(near => reached.has(near)))
  }

  expect reached == whites
}
