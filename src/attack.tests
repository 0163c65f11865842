import ./helpers { ring_clues }

fn outline(attack: Attack) -> Text {
  attack.steps.map(step => "{step.move.entry.name()} {step.kept}").join("; ")
}

test "the shortest lists are taken first, and steps that lead nowhere are dropped" {
  found = explore(ring_clues(), 6)
  expect found.solves(ring_clues())
  expect outline(found)
    == "1 Across [243, 729]; 1 Down [256]; 1 Across [243]; "
      + "3 Across [621, 690]; 2 Down [361]; 3 Across [621]"

  shorter = follow(ring_clues(), essential_moves(found, ring_clues(), 6), 6)
    else panic("a move was refused")
  expect shorter.steps.size == 6
}

test "a limit that's too low leaves the reader stuck" {
  expect explore(ring_clues(), 1).steps.is_empty()
  expect outline(explore(ring_clues(), 2)) == "1 Across [243, 729]"
  expect not explore(ring_clues(), 2).solves(ring_clues())
}

test "clues with two fillings aren't solved under any limit" {
  var clues = ring_clues()
  clues[1].rule = :alone(:multiple_of(3))
  expect not explore(clues, 1000).solves(clues)
}

test "a detour is left out" {
  clues = ring_clues()
  direct = explore(clues, 24).steps.map(step => step.move)
  detour = [Move { entry: clues[3].entry, clue: clues[3] }] + direct
  long = follow(clues, detour, 24) else panic("a move was refused")
  expect essential_moves(long, clues, 24).size == direct.size
}
