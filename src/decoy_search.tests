import ./helpers { filling_of, ring_clues, ring_rows }

fn need_crossings(clues: [Clue], filling: Filling) -> Bool {
  find_quickly(clues, filling) is not none
}

test "clues that each have several answers need the crossings" {
  expect need_crossings(ring_clues(), filling_of(ring_rows))
}

test "a clue with just one answer gives it away" {
  var clues = ring_clues()
  clues[1].rule = :alone(:multiple_of(621))
  expect not need_crossings(clues, filling_of(ring_rows))
}

test "a chain of clues may leave two answers, or pin down one" {
  var clues = ring_clues()

  // 1 Across is 243 or 729, and 1 Down follows it.
  clues[2].rule = :linked(:plus(13), clues[0].entry)
  expect need_crossings(clues, filling_of(ring_rows))

  // But 729 + 378 has four digits, so this settles both entries, though they don't cross.
  clues[1].rule = :linked(:plus(378), clues[0].entry)
  expect not need_crossings(clues, filling_of(ring_rows))
}

test "an entry is given away if all its partner's answers lead to the same number" {
  rows = ["125", "0##", "###"]
  [top, side] = helpers.grid_of(rows).entries else panic("there are two entries")
  product = Clue { entry: side, rule: :linked(:digit_product, top) }
  expect need_crossings([Clue { entry: top, rule: :alone(:cube) }, product], filling_of(rows))
  expect not need_crossings(
    [Clue { entry: top, rule: :alone(:digits_multiply_to(10)) }, product],
    filling_of(rows),
  )
}
