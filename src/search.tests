import ./clues { Clue, Rule }
import ./helpers { grid_of, ring_clues, ring_rows }
import ./ties { OutOfBudget }

// Returns each solution's answers, with the ring's 3 Across given another clue.
fn solve(
  rule: Rule,
  wanted: Int,
  has_crossings: Bool = true,
  limit: Int = 10_000_000,
) -> List<Text> {
  var clues = ring_clues(), budget = Budget { left: limit }
  clues[1].rule = rule
  entries = grid_of(ring_rows).entries
  var all = clues.map(clue => Tie.clue(clue))
  if has_crossings { all += ties.crossings(entries) }
  solutions(all, full_lists(entries), wanted, edit budget)
    .map(lists => "{entries.flat_map(entry => lists[entry])}")
}

test "a puzzle with one filling has one solution" {
  expect solve(:alone(:multiple_of(69)), 2) == ["[243, 621, 256, 361]"]
}

test "every solution is found once, until there are enough" {
  expect solve(:alone(:multiple_of(3)), 99).size == 6
  expect solve(:alone(:multiple_of(3)), 2).size == 2
  expect solve(:alone(:multiple_of(12)), 99) == ["[243, 624, 256, 324]", "[243, 684, 256, 324]"]
}

test "there's none if a clue has no answer, or the crossings rule its answers out" {
  expect solve(:alone(each(:multiple_of(0), :digits_add_to(28), :multiple_of(100))), 2) == []
}

test "without the crossings, each clue's answers go with all the others'" {
  expect solve(:alone(:multiple_of(621)), 999, has_crossings: false).size == 2 * 3 * 22
}

test "a search stops when its budget runs out" {
  expect solve(:alone(:multiple_of(69)), 2, limit: 3000) fails OutOfBudget {}
}

test "a fault that only guessing finds isn't found again for each way to fill the rest" {
  (open, shut) = ("00#00#00"[..], "########"[..])
  entries = grid_of([open, open, shut, open, open, shut, shut, shut]).entries
  [a, b, c] = entries[21..] else panic("there are 24 entries")

  // A number plus itself is never a prime, though each clue by itself leaves plenty of numbers.
  clues = entries[..21].map(entry => Clue { entry, rule: :alone(:square) }) + [
    Clue { entry: a, rule: :alone(:prime) },
    Clue { entry: b, rule: :combined(:difference, a, c) },
    Clue { entry: c, rule: :linked(:plus(0), b) },
  ]

  var budget = Budget { left: 10_000_000 }
  expect solutions(clues.map(clue => Tie.clue(clue)), full_lists(entries), 1, edit budget) == []
}
