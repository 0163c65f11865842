// Makes a puzzle: draws a grid, fills it, and chooses a clue for each entry.
//
// It starts from the clues that it likes best. Then it swaps one at a time and solves the puzzle
// again, keeping the swaps that get the reader further or make for better reading.
import random
import ./attack { Attack }
import ./catalog { Offer }
import ./clues { Clue }
import ./decoy_search
import ./fill
import ./grades { Grade }
import ./grid { Filling, Grid, Side }
import ./layout
import ./puzzle { Puzzle }

const swaps_per_entry = 40

// The same arguments always give the same puzzle.
pub fn make(side: Side, grade: Grade, seed: Int) -> Puzzle {
  // No step lists more candidates than the chosen grade allows.
  claim result.grade == grade
  claim every step in result.steps { step.listed.size <= grade.limit }

  var rng = random.new(seed)
  loop {
    shape = layout.draw(side, edit rng)
    solution = fill.fill(shape, grade, edit rng)
    clues = choose_clues(shape, solution, grade, edit rng) else continue
    moves = attack.essential_moves(attack.explore(clues, grade.limit), clues, grade.limit)
    found = decoy_search.find_quickly(clues, solution) else panic("a sound draft has decoys")
    return Puzzle.checked(shape, grade, clues, solution, moves, found) catch flaw {
      panic("the setter only proposes puzzles that keep the rules: {flaw.name}")
    }
  }
}

// One clue for each entry, and how well they work together. A lower cost is better.
type Draft { picks: List<Offer>, cost: Int, is_sound: Bool, open_entries: List<Int> }

// Returns none if this filling doesn't readily yield a puzzle, since another is cheap to make.
fn choose_clues(shape: Grid, solution: Filling, grade: Grade, edit rng: random.Rng) -> List<Clue>? {
  menus = shape.entries.map(entry => catalog.offers(entry, shape.entries, solution, grade))
  var first_picks = List<Offer>()
  for menu in menus { first_picks.push(try pick(menu, edit rng)) }

  var current =
    judge(first_picks, solution, grade, Int.max_value()) else panic("it has no budget to exceed")
  var best: Draft? = none
  for swap_count in 0..swaps_per_entry * menus.size {
    if best is none and 2 * swap_count > swaps_per_entry * menus.size { break }

    // Most of the effort goes where the reader is stuck, if they are.
    stuck_at = if rng.chance(0.8) { rng.choice(current.open_entries) } else { none }
    at = stuck_at else rng.below(menus.size)
    var picks = copy current.picks
    picks[at] = pick(menus[at], edit rng) else panic("each menu gave a first pick")
    if picks == current.picks { continue }

    // Putting up with a slightly worse draft gets the search out of a rut.
    current = judge(picks, solution, grade, current.cost + rng.below(3)) else continue
    if current.is_sound and current.cost < (best?.cost else Int.max_value()) { best = current }
  }

  best?.picks.map(offer => offer.clue)
}

// Picks a kind and then a clue of that kind, so that kinds with many clues don't crowd out the
// rest.
fn pick(menu: [Offer], edit rng: random.Rng) -> Offer? {
  weights = menu.map(offer => {
    alike = menu.count(other => other.kind == offer.kind)
    1.0 / F64(alike * (offer.kind.dullness + 2))
  })

  menu[try rng.weighted(weights)]
}

// What each fault adds to a draft's cost, beside the dullness of its clues.
const repeated_kind_cost = 2
const idle_clue_cost = 7
const open_digit_cost = 4
const broken_rule_cost = 40

// Returns none as soon as the cost is known to be over `budget`, to save the slower tests.
fn judge(take picks: List<Offer>, solution: Filling, grade: Grade, budget: Int) -> Draft? {
  clues = picks.map(offer => offer.clue)
  var cost = style_cost(picks), broken_count = echo_count(clues)
  if clues.all(clue => clue.rule is :alone(_)) { broken_count += 1 }
  if cost + broken_rule_cost * broken_count > budget { return none }

  found = attack.explore(clues, grade.limit)
  cost += idle_clue_cost * clues.count(clue => not found.steps.any(step => step.move.clue == clue))
  var open_entries = List<Int>()
  for at, clue in clues {
    if not found.worksheet.is_settled(clue.entry) { open_entries.push(at) }
    cost += open_digit_cost
      * clue.entry.squares().sum(square => found.worksheet.options(square) - 1)
  }

  // An unsolved draft counts as a broken rule, and so does one that belongs in an easier grade.
  if not open_entries.is_empty() { broken_count += 1 }
  if cost + broken_rule_cost * broken_count > budget { return none }
  if open_entries.is_empty() and is_too_easy(clues, grade) { broken_count += 1 }
  if decoy_search.find_quickly(clues, solution) is none { broken_count += 2 }

  cost += broken_rule_cost * broken_count
  if cost > budget { return none }
  Draft { picks, cost, is_sound: broken_count == 0, open_entries }
}

fn style_cost(picks: [Offer]) -> Int {
  var cost = 0
  for at, offer in picks {
    repeats = picks[..at].count(earlier => earlier.kind == offer.kind)
    cost += offer.kind.dullness + repeated_kind_cost * repeats
  }

  cost
}

// Counts the pairs of clues that relate the same two entries, as "twice" and "half of" would.
fn echo_count(clues: [Clue]) -> Int {
  var count = 0
  for at, clue in clues {
    entries = clue.entries()
    count += clues[..at].count(earlier => earlier.entries().count(entry => entries.has(entry)) > 1)
  }

  count
}

fn is_too_easy(clues: [Clue], grade: Grade) -> Bool {
  grades.next_easier(grade) is some(easier) and attack.explore(clues, easier.limit).solves(clues)
}
