import random
import ./clues { Operation, Rule }
import ./grid { Length }
import ./helpers { entry_named, grid_of, ring_rows }

fn entry_of(label: Int, length: Length) -> Entry {
  Entry { label, direction: :across, first: 8 * label, length }
}

// Keeps each number with which the clue holds for some choice from the other lists.
fn plain_sift(clue: Clue, entry: Entry, lists: Lists) -> List<Number> {
  others = clue.entries().filter(other => other != entry)
  lists[entry].filter(
    number => lists[others[0]].any(
      a => lists[others[others.size - 1]].any(b => clue.holds(asked => if asked == entry {
        number
      } else if asked == others[0] {
        a
      } else {
        b
      }))
    )
  )
}

// Few numbers fit a clue by chance, so each list also gets some that fit the lists before it.
fn lists_for(clue: Clue, edit rng: random.Rng) -> Lists {
  var lists = Map<Entry, List<Number>>()
  for entry in clue.entries().reversed() {
    lists[entry] = List.filled_by(
      1 + rng.below(4),
      _ => entry.lowest() + rng.below(rng.choice([30, 9 * entry.lowest()]) else 1),
    )
  }

  for entry in clue.entries() {
    var wide = copy lists
    wide[entry] = numbers.span(entry.lowest(), entry.highest())
    lists[entry] += plain_sift(clue, entry, wide).first_items(rng.below(3))
  }

  lists
}

fn expect_plain_sifting(clue: Clue, seed: Int) {
  var rng = random.new(seed), budget = Budget { left: 1_000_000 }
  lists = lists_for(clue, edit rng)
  for entry in clue.entries() {
    expect Tie.clue(clue).sift(entry, lists, edit budget) == plain_sift(clue, entry, lists)
  }
}

test "a link keeps just the numbers that some pair makes it true of" {
  link = each(
    Link.times(7),
    :divided_by(3),
    :plus(0),
    :plus(95),
    :minus(12),
    :digit_sum,
    :digit_product,
    :reversed,
    :rearranged,
    :squared,
    :square_root,
    :multiple,
    :factor,
  )

  rule = Rule.linked(link, entry_of(2, each(2, 3, 4)))
  expect_plain_sifting(Clue { entry: entry_of(1, each(2, 3, 4)), rule }, each(1, 2))
}

test "a clue that joins three entries keeps just the numbers that some pair makes it true of" (
  operation: Operation,
  lengths: [Length; 3],
  seed: Int,
) {
  rule = Rule.combined(operation, entry_of(2, lengths[1]), entry_of(3, lengths[2]))
  expect_plain_sifting(Clue { entry: entry_of(1, lengths[0]), rule }, seed)
}

test "a crossing keeps the numbers that agree with the other list in their square" {
  shape = grid_of(ring_rows)
  (top, side) = (entry_named(shape, "1 Across"), entry_named(shape, "2 Down"))
  found = crossings(shape.entries)
  tie = found.first_where(tie => tie.entries() == [top, side]) else panic("they cross")
  lists: Lists = Map.of_pairs([(top, [243, 729, 343]), (side, [361, 484])])
  var budget = Budget { left: 10 }
  expect found.size == 4
  expect tie.sift(top, lists, edit budget) == [243, 343]
  expect tie.sift(side, lists, edit budget) == [361]
  expect tie.sift(side, lists, edit budget) fails OutOfBudget {}
}
