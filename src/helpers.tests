// Builds grids and fillings from pictures, which have # for a block and a digit in other squares.
import ./grid { Entry, Filling, Grid }

pub fn grid_of(rows: [Str]) -> Grid {
  Grid.of(rows.size, square => rows[grid.row_of(square)][grid.column_of(square)] != '#')
    else panic("a run is too long")
}

pub fn filling_of(rows: [Str]) -> Filling {
  var filling: Filling = [0; grid.square_count]
  for row, line in rows {
    for column, byte in line.bytes {
      if byte != '#' { filling[grid.square_at(row, column)] = Int(byte) - 48 }
    }
  }

  filling
}

pub fn entry_named(shape: Grid, name: Str) -> Entry {
  shape.entries.first_where(entry => entry.name() == name) else panic("there's no such entry")
}
