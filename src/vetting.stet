// Decides whether a grid and clues that came from outside make a puzzle, and if not, why not.
import ./attack
import ./clues { Clue }
import ./decoys { Decoy }
import ./filling_search
import ./grades { Grade }
import ./grid { Entry, Filling, Grid }
import ./puzzle { Puzzle, works_apart }
import ./refusals { Refusal, has_decoy, is_first_given_away }
import ./search
import ./ties { Answers, Budget, OutOfBudget, Tie }

// How many numbers the searches may look at, in all. README.md gives this too.
const search_limit = 1_000_000_000

// Every entry that's mentioned has a clue of its own.
fn is_complete(clues: [Clue]) -> Bool {
  clues.all(clue => clue.entries().all(entry => clues.any(own => own.entry == entry)))
}

// Returns the puzzle at the lowest grade that can finish it, or fails with the first Refusal that
// applies. Each entry has to have one clue, in order.
pub fn vet(shape: Grid, clues: [Clue], highest: Grade, limit: Int = search_limit) -> Puzzle {
  require is_complete(clues)
  claim if succeeds {
    result.shape == shape and result.clues == clues and result.grade.limit <= highest.limit
  }

  claim if fails Refusal(refusal) { refusal.is_true_of(clues) }

  grade = Grade.all.first_where(
    lower => not lower.is_at_least(highest) and attack.explore(clues, lower.limit).solves(clues)
  ) else highest
  reached = attack.explore(clues, grade.limit)

  // Neither search has work to do on a puzzle that the setter made, so that's never too hard. The
  // reader has filled the grid, and the setter found its decoys in the same way.
  var budget = Budget { left: limit }
  (solution, found) = {
    lists = filling_search.lists_left(clues, reached)
    filling = filling_search.only_filling(clues, lists, edit budget)
    (filling, decoys.find(clues, filling) else search_for_decoys(clues, filling, edit budget))
  } catch OutOfBudget(_) {
    fail Refusal.too_hard
  }

  if not puzzle.vary_every_entry(found, clues, solution) { panic("every entry was given a decoy") }

  open = shape.entries.filter(entry => not reached.sheet.is_settled(entry))
  if not open.is_empty() { fail Refusal.unfinished(highest, open) }

  moves = attack.essential_moves(reached, clues, grade.limit)
  Puzzle.checked(shape, grade, clues, solution, moves, found) catch flaw {
    panic("every rule has been tested: {flaw.name}")
  }
}

// Fails if a clue calls an answer a rearrangement of an equal one. Every other refusal comes first,
// even a junior sheet's, so this is apart from `vet`.
pub fn check_rearrangements(made: Puzzle) {
  claim succeeds == puzzle.rearrange_truly(made.clues, made.solution)
  claim if fails Refusal(refusal) { refusal.is_true_of(made.clues) }

  for clue in made.clues {
    :linked(:rearranged, other) = clue.rule else continue
    if clue.entry.read(made.solution) == other.read(made.solution) {
      fail Refusal.not_rearranged(clue.entry, other)
    }
  }
}

// Unlike `decoys.find`, this overlooks none, so it can tell which entry is given away.
fn search_for_decoys(clues: [Clue], solution: Filling, edit budget: Budget) -> List<Decoy> {
  claim if fails Refusal(refusal) {
    refusal is :given_away(entry) and is_first_given_away(entry, clues, solution)
  }

  var found = List<Decoy>()
  for at, clue in clues {
    invariant every decoy in found { works_apart(decoy, clues) }
    invariant every earlier in clues[..at] { has_decoy(earlier.entry, clues, solution) }

    entry = clue.entry
    if found.any(decoy => decoy.answer(entry) != entry.read(solution)) { continue }
    decoy = decoy_for(entry, clues, solution, edit budget) else fail Refusal.given_away(entry)
    if not puzzle.fools_every_clue(decoy, clues) or decoy.answer(entry) == entry.read(solution) {
      panic("the search only finds decoys that work")
    }

    found.push(decoy)
  }

  found
}

// Only the entries that clues connect with this one need other answers.
fn decoy_for(entry: Entry, clues: [Clue], solution: Filling, edit budget: Budget) -> Decoy? {
  claim if succeeds and result is none { not has_decoy(entry, clues, solution) }

  reached = connected(entry, clues)
  group = clues.filter(clue => reached.has(clue.entry))
  var lists = search.full_lists(group.map(clue => clue.entry))
  prove every decoy: Decoy {
    if works_apart(decoy, clues) { Answers.apart(decoy).are_in(lists) }
  }

  lists[entry].retain(number => number != entry.read(solution))
  group_ties = group.map(clue => Tie.clue(clue))
  prove every decoy: Decoy {
    if works_apart(decoy, clues) and decoy.answer(entry) != entry.read(solution) {
      search.solve(:apart(decoy), group_ties, lists)
    }
  }

  [solved, ..] = search.solutions(group_ties, lists, 1, edit budget) else return none
  Decoy.of(clues, other => if solved.get(other) is some([number]) {
    number
  } else {
    other.read(solution)
  })
}

fn connected(entry: Entry, clues: [Clue]) -> List<Entry> {
  var group: List<Entry> = [entry], at = 0
  while at < group.size {
    for clue in clues {
      if not clue.entries().has(group[at]) { continue }
      for other in clue.entries() { group.push_unique(other) }
    }

    at += 1
  }

  group
}
