import ./helpers { grid_of }

test "a grid of any size looks the same upside down, and every entry is crossed" {
  side: Side = each(3..9)
  var rng = random.new(each(0..5))
  shape = draw(side, edit rng)
  for row in 0..side {
    for column in 0..side {
      expect shape.is_white(grid.square_at(row, column))
        == shape.is_white(grid.square_at(side - 1 - row, side - 1 - column))
    }
  }

  expect shape.entries.all(entry => shape.entries.any(other => other.crosses(entry)))
}

test "poor grids are passed over" {
  expect is_handsome(grid_of(["000#", "0000", "0000", "#000"]))
  expect not is_handsome(grid_of(["0000", "0##0", "0##0", "0000"]))
  expect not is_handsome(grid_of(["0000", "0000", "0000", "0000"]))
  expect not is_connected(grid_of(["0000#", "000#0", "00#00", "0#000", "#0000"]))
  expect not is_evenly_spread(grid_of(["0000", "0000", "0000", "####"]))
  expect not is_evenly_spread(grid_of(["00##", "00##", "0000", "0000"]))
}
