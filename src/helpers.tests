// What the tests of several modules share. Grids and fillings are built from rows, which have # for
// a block and a digit in other squares.
import ./attack
import ./clues { Clue }
import ./decoy_search
import ./grid { Entry, Filling, Grid }
import ./puzzle { Puzzle }
import ./worksheet { Move, Worksheet }

pub fn grid_of(rows: [Str]) -> Grid {
  Grid.of(rows.size, square => rows[grid.row_of(square)][grid.column_of(square)] != '#')
    else panic("a run is too long")
}

pub fn filling_of(rows: [Str]) -> Filling {
  var filling: Filling = [0; grid.square_count]
  for row, line in rows {
    for column, byte in line.bytes {
      if byte != '#' { filling[grid.square_at(row, column)] = Int(byte) - 48 }
    }
  }

  filling
}

pub fn entry_named(shape: Grid, name: Str) -> Entry {
  shape.entries.first_where(entry => entry.name() == name) else panic("there's no such entry")
}

// A puzzle that's small enough to solve by hand, whose only filling is `ring_rows`.
pub const ring_rows: [Str; 3] = ["243", "5#6", "621"]

pub fn ring_clues() -> List<Clue> {
  shape = grid_of(ring_rows)
  top = entry_named(shape, "1 Across")
  [
    Clue { entry: top, rule: :alone(:power_of(3)) },
    Clue { entry: entry_named(shape, "3 Across"), rule: :alone(:multiple_of(69)) },
    Clue { entry: entry_named(shape, "1 Down"), rule: :alone(:power_of(2)) },
    Clue { entry: entry_named(shape, "2 Down"), rule: :alone(:square) },
  ]
}

pub fn ring_puzzle() -> Puzzle {
  moves = attack.explore(ring_clues(), 6).steps.map(step => step.move)
  found = decoy_search.find_quickly(ring_clues(), filling_of(ring_rows)) else []
  Puzzle.checked(grid_of(ring_rows), :easy, ring_clues(), filling_of(ring_rows), moves, found)
}

// Returns the entries that no steps with lists up to `limit` can settle. It tries every move again
// and again, in case the search for an attack overlooks one.
pub fn left_open(clues: [Clue], limit: Int) -> List<Entry> {
  entries = clues.map(clue => clue.entry)
  var worksheet = Worksheet.new(entries), has_moved = true
  while has_moved {
    has_moved = false
    for entry in entries {
      for move in [Move { entry, clue: none }] + clues.map(clue => Move { entry, clue }) {
        step = worksheet.consider(move, limit) else continue
        if step.starts_list or step.kept.size < step.listed.size { has_moved = true }
        worksheet.record(step)
      }
    }
  }

  entries.filter(entry => entry.squares().any(square => worksheet.options(square) > 1))
}
