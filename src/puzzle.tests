import ./decoy_search
import ./helpers { filling_of, grid_of, ring_clues, ring_rows }

fn moves_for(clues: [Clue]) -> List<Move> { attack.explore(clues, 24).steps.map(step => step.move) }

fn check(clues: [Clue], moves: [Move], rows: [Str] = ring_rows, grade: Grade = :easy) -> Int {
  found = decoy_search.find_quickly(clues, filling_of(rows)) else []
  Puzzle.checked(grid_of(rows), grade, clues, filling_of(rows), moves, found).steps.size
}

test "a sound puzzle is accepted" { expect check(ring_clues(), moves_for(ring_clues())) == 6 }

test "a wrong solution is refused" {
  moves = moves_for(ring_clues())
  expect check(ring_clues(), moves, ["243", "5#6", "631"]) fails Flaw.false_clue
  expect check(ring_clues(), moves, ["081", "6#0", "400"]) fails Flaw.leading_zero
}

test "a missing clue is refused" {
  expect check(ring_clues()[1..], []) fails Flaw.clues_dont_match_entries
}

test "a second filling, or an attack that stops short, is refused" {
  var loose = ring_clues()
  loose[1].rule = :alone(:multiple_of(3))
  expect check(loose, moves_for(loose), grade: :hard) fails Flaw.unsolved
  expect check(ring_clues(), moves_for(ring_clues())[..5]) fails Flaw.unsolved

  // These moves would fill the grid, but by a clue that the reader doesn't have.
  expect check(loose, moves_for(ring_clues())) fails Flaw.unfair_move
}

test "a list that's too long for the grade is refused" {
  clues = ring_clues()
  all_squares_first = [Move { entry: clues[3].entry, clue: clues[3] }] + moves_for(clues)
  expect check(clues, all_squares_first, grade: :hard) == 7
  expect check(clues, all_squares_first, grade: :medium) fails Flaw.unfair_move
}

test "a clue that gives its answer away is refused" {
  var clues = ring_clues()
  clues[1].rule = :alone(:multiple_of(621))
  expect check(clues, moves_for(clues)) fails Flaw.gives_answer_away
}

test "an attack with no first step is refused" {
  expect check(ring_clues(), []) fails Flaw.no_opening
}

test "decoys count only if they fit the clues, and vary every entry" {
  solution = filling_of(ring_rows)
  found =
    decoy_search.find_quickly(ring_clues(), solution) else panic("the ring needs its crossings")
  expect vary_every_entry(found, ring_clues(), solution)
  expect not vary_every_entry(found[1..], ring_clues(), solution)

  var stricter = ring_clues()
  stricter[1].rule = :alone(:multiple_of(621))
  expect not vary_every_entry(found, stricter, solution)
}

test "a clue that mentions an entry outside the grid is refused" {
  var clues = ring_clues()
  stray = grid.Entry { ..clues[0].entry, label: 9 }
  clues[1].rule = :linked(:plus(378), stray)
  expect check(clues, []) fails Flaw.clues_dont_match_entries
}
