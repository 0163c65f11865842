// Decides whether a grid and clues that came from outside make a puzzle, and if not, why not.
import ./attack { Attack }
import ./clues { Clue }
import ./decoys { Decoy }
import ./grades { Grade }
import ./grid { Entry, Filling, Grid }
import ./numbers { Number }
import ./puzzle { Puzzle, needs_crossings, works, works_apart }
import ./search
import ./ties { Answers, Budget, Lists, OutOfBudget, Tie }

// How many numbers the searches may look at, in all. README.md gives this too.
const search_limit = 1_000_000_000

pub type Refusal =
  | no_filling
  | several_fillings(Entry, Number, Number)
  | given_away(Entry)
  | unfinished(Grade, List<Entry>)
  | too_hard
  | not_rearranged(Entry, Entry)

pub fn Refusal.reason(self) -> Text {
  match self {
    :no_filling => "no filling works"
    :several_fillings(entry, smaller, larger) =>
      "more than one filling works: {entry.name()} can be {smaller} or {larger}"
    :given_away(entry) => "the clues give away {entry.name()}"
    :unfinished(grade, open) =>
      "lists of {grade.limit} can't finish it: {open.map(entry => entry.name()).join(", ")}"
    :too_hard => "too hard to check"
    :not_rearranged(entry, other) => "{entry.name()} is the same as {other.name()}, not rearranged"
  }
}

// What each refusal says, or takes for granted by coming after the others. Which entries the
// reader's steps leave open isn't covered.
pub spec fn Refusal.is_true_of(self, clues: [Clue]) -> Bool {
  match self {
    :no_filling => every filling: Filling { not works(filling, clues) }
    :several_fillings(entry, smaller, larger) =>
      smaller < larger and can_be(entry, smaller, clues) and can_be(entry, larger, clues)
    :given_away(entry) => any solution: Filling {
      is_only_filling(solution, clues) and is_first_given_away(entry, clues, solution)
    }
    :unfinished(_, _) => any solution: Filling {
      is_only_filling(solution, clues) and needs_crossings(clues, solution)
    }
    :too_hard => true
    :not_rearranged(entry, other) => any solution: Filling {
      is_only_filling(solution, clues) and is_first_not_rearranged(entry, other, clues, solution)
    }
  }
}

spec fn can_be(entry: Entry, answer: Number, clues: [Clue]) -> Bool {
  any filling: Filling { works(filling, clues) and entry.read(filling) == answer }
}

spec fn is_only_filling(solution: Filling, clues: [Clue]) -> Bool {
  works(solution, clues) and every other: Filling {
    if works(other, clues) {
      every clue in clues { clue.entry.read(other) == clue.entry.read(solution) }
    }
  }
}

spec fn is_first_given_away(entry: Entry, clues: [Clue], solution: Filling) -> Bool {
  not has_decoy(entry, clues, solution) and any at in 0..clues.size {
    clues[at].entry == entry
      and every earlier in clues[..at] { has_decoy(earlier.entry, clues, solution) }
  }
}

spec fn is_first_not_rearranged(
  entry: Entry,
  other: Entry,
  clues: [Clue],
  solution: Filling,
) -> Bool {
  entry.read(solution) == other.read(solution) and any at in 0..clues.size {
    clues[at].entry == entry
      and clues[at].rule == :linked(:rearranged, other)
      and puzzle.rearrange_truly(clues[..at], solution)
  }
}

spec fn has_decoy(entry: Entry, clues: [Clue], solution: Filling) -> Bool {
  any decoy: Decoy {
    works_apart(decoy, clues) and decoy.answer(entry) != entry.read(solution)
  }
}

// Every entry that's mentioned has a clue of its own.
fn is_complete(clues: [Clue]) -> Bool {
  clues.all(clue => clue.entries().all(entry => clues.any(own => own.entry == entry)))
}

// Returns the puzzle at the lowest grade that can finish it, or fails with the first Refusal that
// applies. Each entry has to have one clue, in order.
pub fn vet(shape: Grid, clues: [Clue], highest: Grade, limit: Int = search_limit) -> Puzzle {
  require is_complete(clues)
  claim if succeeds {
    result.shape == shape and result.clues == clues and result.grade.limit <= highest.limit
  }

  claim if fails Refusal(refusal) { refusal.is_true_of(clues) }

  grade = Grade.all.first_where(
    lower => not lower.is_at_least(highest) and attack.explore(clues, lower.limit).solves(clues)
  ) else highest
  reached = attack.explore(clues, grade.limit)

  // Neither search has work to do on a puzzle that the setter made, so that's never too hard. The
  // reader has filled the grid, and the setter found its decoys in the same way.
  var budget = Budget { left: limit }
  (solution, found) = {
    filling = only_filling(clues, lists_left(clues, reached), edit budget)
    (filling, decoys.find(clues, filling) else search_for_decoys(clues, filling, edit budget))
  } catch OutOfBudget(_) {
    fail Refusal.too_hard
  }

  if not puzzle.vary_every_entry(found, clues, solution) { panic("every entry was given a decoy") }

  open = shape.entries.filter(entry => not reached.sheet.is_settled(entry))
  if not open.is_empty() { fail Refusal.unfinished(highest, open) }

  moves = attack.essential_moves(reached, clues, grade.limit)
  Puzzle.checked(shape, grade, clues, solution, moves, found) catch flaw {
    panic("every rule has been tested: {flaw.name}")
  }
}

// Fails if a clue calls an answer a rearrangement of an equal one. Every other refusal comes first,
// even a junior sheet's, so this is apart from `vet`.
pub fn check_rearrangements(made: Puzzle) {
  claim succeeds == puzzle.rearrange_truly(made.clues, made.solution)
  claim if fails Refusal(refusal) { refusal.is_true_of(made.clues) }

  for clue in made.clues {
    :linked(:rearranged, other) = clue.rule else continue
    if clue.entry.read(made.solution) == other.read(made.solution) {
      fail Refusal.not_rearranged(clue.entry, other)
    }
  }
}

// Returns the numbers that the reader's steps leave room for in each entry.
fn lists_left(clues: [Clue], reached: Attack) -> Lists {
  claim every filling: Filling {
    if works(filling, clues) and reached.sheet.allows(filling) {
      Answers.filled(filling).are_in(result)
    }
  }

  var lists = search.full_lists(clues.map(clue => clue.entry))
  for clue in clues {
    invariant every filling: Filling {
      if works(filling, clues) and reached.sheet.allows(filling) {
        Answers.filled(filling).are_in(lists)
      }
    }

    lists[clue.entry].retain(number => reached.sheet.has_room_for(clue.entry, number))
  }

  lists
}

fn only_filling(clues: [Clue], take lists: Lists, edit budget: Budget) -> Filling {
  proved require every filling: Filling {
    if works(filling, clues) { Answers.filled(filling).are_in(lists) }
  }

  claim if succeeds { is_only_filling(result, clues) }
  claim if fails Refusal(refusal) { refusal.is_true_of(clues) }

  entries = clues.map(clue => clue.entry)
  all_ties = clues.map(clue => Tie.clue(clue)) + ties.crossings(entries)
  match search.solutions(all_ties, lists, 2, edit budget) {
    [] => fail Refusal.no_filling
    [only] => filling_of(only, clues)
    [first, second, ..] => {
      (one, other) = (filling_of(first, clues), filling_of(second, clues))
      entry = entries.first_where(entry => entry.read(one) != entry.read(other))
        else panic("no solution is found twice")
      (a, b) = (entry.read(one), entry.read(other))
      fail Refusal.several_fillings(entry, min(a, b), max(a, b))
    }
  }
}

fn filling_of(solved: Lists, clues: [Clue]) -> Filling {
  claim works(result, clues)
  claim every clue in clues { solved.get(clue.entry) is some([_]) }

  var filling: Filling = [0; grid.square_count]
  for clue in clues {
    for place, square in clue.entry.squares() {
      filling[square] = clue.entry.digit(solved[clue.entry][0], place)
    }
  }

  // It's proved that the search overlooks nothing, but not that what it finds is right.
  if not clues.all(
    clue => solved[clue.entry].size == 1
      and clue.is_true_of(filling)
      and filling[clue.entry.first] != 0
  ) {
    panic("the search only finds fillings that work")
  }

  filling
}

// Unlike `decoys.find`, this overlooks none, so it can tell which entry is given away.
fn search_for_decoys(clues: [Clue], solution: Filling, edit budget: Budget) -> List<Decoy> {
  claim if fails Refusal(refusal) {
    refusal is :given_away(entry) and is_first_given_away(entry, clues, solution)
  }

  var found = List<Decoy>()
  for at, clue in clues {
    invariant every decoy in found { works_apart(decoy, clues) }
    invariant every earlier in clues[..at] { has_decoy(earlier.entry, clues, solution) }

    entry = clue.entry
    if found.any(decoy => decoy.answer(entry) != entry.read(solution)) { continue }
    decoy = decoy_for(entry, clues, solution, edit budget) else fail Refusal.given_away(entry)
    if not puzzle.fools_every_clue(decoy, clues) or decoy.answer(entry) == entry.read(solution) {
      panic("the search only finds decoys that work")
    }

    found.push(decoy)
  }

  found
}

// Only the entries that clues connect with this one need other answers.
fn decoy_for(entry: Entry, clues: [Clue], solution: Filling, edit budget: Budget) -> Decoy? {
  claim if succeeds and result is none { not has_decoy(entry, clues, solution) }

  reached = connected(entry, clues)
  group = clues.filter(clue => reached.has(clue.entry))
  var lists = search.full_lists(group.map(clue => clue.entry))
  prove every decoy: Decoy {
    if works_apart(decoy, clues) { Answers.apart(decoy).are_in(lists) }
  }

  lists[entry].retain(number => number != entry.read(solution))
  group_ties = group.map(clue => Tie.clue(clue))
  prove every decoy: Decoy {
    if works_apart(decoy, clues) and decoy.answer(entry) != entry.read(solution) {
      search.solve(:apart(decoy), group_ties, lists)
    }
  }

  [solved, ..] = search.solutions(group_ties, lists, 1, edit budget) else return none
  Decoy.of(clues, other => if solved.get(other) is some([number]) {
    number
  } else {
    other.read(solution)
  })
}

fn connected(entry: Entry, clues: [Clue]) -> List<Entry> {
  var group: List<Entry> = [entry], at = 0
  while at < group.size {
    for clue in clues {
      if not clue.entries().has(group[at]) { continue }
      for other in clue.entries() { group.push_unique(other) }
    }

    at += 1
  }

  group
}
