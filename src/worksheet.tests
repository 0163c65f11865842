import ./helpers { entry_named, grid_of }

fn named(name: Str) -> Entry { entry_named(grid_of(["000", "0#0", "000"]), name) }

fn by_own_clue(name: Str, rule: clues.Rule) -> Move {
  Move { entry: named(name), clue: Clue { entry: named(name), rule } }
}

fn Worksheet.play(edit self, move: Move, limit: Size = 24) -> Step {
  step = @consider(move, limit) else panic("the move was refused")
  @record(step)
  step
}

test "a list is made only if it's within the limit" {
  move = by_own_clue("1 Across", :alone(:cube))
  expect Worksheet.new([]).consider(move, 5)?.listed == [125, 216, 343, 512, 729]
  expect Worksheet.new([]).consider(move, 4) is none
}

test "candidates that a crossing strikes out still count against the limit" {
  var worksheet = Worksheet.new([])
  _ = worksheet.play(by_own_clue("1 Across", :alone(:power_of(3))))
  move = by_own_clue("1 Down", :alone(:cube))
  expect worksheet.consider(move, 4) is none

  step = worksheet.play(move, 5)
  expect step.listed == [125, 216, 343, 512, 729] and step.kept == [216, 729]
}

test "a crossing writes a digit in, which shortens later lists" {
  var worksheet = Worksheet.new([])
  _ = worksheet.play(by_own_clue("1 Across", :alone(:power_of(3))))
  expect worksheet.play(by_own_clue("1 Down", :alone(:power_of(2)))).kept == [256]
  expect worksheet.is_settled(named("1 Down")) and not worksheet.is_settled(named("1 Across"))
  expect worksheet.options(grid.square_at(0, 1)) == 2

  step = worksheet.play(Move { entry: named("1 Across"), clue: none })
  expect not step.starts_list and step.listed == [243, 729] and step.kept == [243]
  expect worksheet.play(by_own_clue("2 Down", :alone(:square))).listed == [324, 361]
}

test "a clue that mentions another entry waits for its list, and works both ways" {
  clue = Clue { entry: named("3 Across"), rule: :linked(:times(2), named("1 Across")) }
  forward = Move { entry: named("3 Across"), clue }
  var worksheet = Worksheet.new([])
  expect worksheet.consider(forward, 24) is none

  _ = worksheet.play(by_own_clue("1 Across", :alone(:cube)))
  expect worksheet.play(forward).listed == [250, 432, 686]
  expect worksheet.play(Move { entry: named("1 Across"), clue }).kept == [125, 216, 343]
  expect worksheet.consider(Move { entry: named("1 Down"), clue }, 24) is none
}

test "the pairs that a sum needs count against the limit" {
  var worksheet = Worksheet.new([])
  _ = worksheet.play(by_own_clue("1 Across", :alone(:power_of(3))))
  _ = worksheet.play(by_own_clue("3 Across", :alone(:power_of(2))))
  move = by_own_clue("2 Down", :combined(:sum, named("1 Across"), named("3 Across")))
  expect worksheet.consider(move, 6)?.listed == [371, 499, 755, 857, 985]
  expect worksheet.consider(move, 5) is none
}

test "no candidate begins with zero" {
  step = Worksheet.new([]).consider(by_own_clue("1 Across", :alone(:digits_add_to(2))), 6)
  expect step?.listed == [101, 110, 200]
}

test "a middle digit shortens a list of digit sums, but not a list of squares" {
  shape = grid_of(["#0#", "000", "#0#"])
  (across, down) = (shape.entries[0], shape.entries[1])
  var worksheet = Worksheet.new([])
  _ = worksheet.play(Move {
    entry: down,
    clue: Clue { entry: down, rule: :alone(:multiple_of(525)) },
  })

  squares = Move { entry: across, clue: Clue { entry: across, rule: :alone(:square) } }
  expect worksheet.consider(squares, 21) is none
  expect worksheet.consider(squares, 22)?.kept == [121, 225, 324, 529, 625, 729]

  sums = Move { entry: across, clue: Clue { entry: across, rule: :alone(:digits_add_to(4)) } }
  expect worksheet.consider(sums, 2)?.listed == [121, 220]
}

// Writes digits in 1 Across, as in "1_11", by settling the entries that cross it.
fn worksheet_with(digits: Str) -> (Worksheet, Move) {
  shape = grid_of(["0000", "0000", "####", "####"])
  var worksheet = Worksheet.new(shape.entries)
  for place, byte in digits.bytes {
    digit = byte.to_digit(10) else continue
    down = entry_named(shape, "{place + 1} Down")
    step = worksheet.play(Move { entry: down, clue: none }, 90)
    worksheet.record(Step { ..step, kept: step.kept.filter(number => number / 10 == digit) })
  }

  across = entry_named(shape, "1 Across")
  (worksheet, Move { entry: across, clue: Clue { entry: across, rule: :alone(:triangular) } })
}

test "last digits don't shorten a list of triangular numbers" {
  (worksheet, move) = worksheet_with("__31")
  expect worksheet.consider(move, 95) is none
  expect worksheet.consider(move, 96)?.kept == [1431]
}

test "the triangular numbers like 1_11 count as all 18 like 1___" {
  (worksheet, move) = worksheet_with("1_11")
  expect worksheet.consider(move, 12) is none

  step = worksheet.consider(move, 24) else panic("hard allows 18")
  expect step.pattern == [1, none, none, none]
  expect step.listed.size == 18 and step.kept == [1711]
}

test "no candidate puts a zero at the start of a crossing entry" {
  worksheet = Worksheet.new([named("2 Down")])
  step = worksheet.consider(by_own_clue("1 Across", :alone(:digits_add_to(2))), 6)
  expect step?.kept == [101]
}
