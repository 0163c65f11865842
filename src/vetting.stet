// Decides whether a grid and clues that came from outside make a puzzle, and if not, why not.
import ./attack { Attack }
import ./clues { Clue }
import ./decoys { Decoy }
import ./grades { Grade }
import ./grid { Entry, Filling, Grid }
import ./numbers { Number }
import ./puzzle { Puzzle }
import ./search
import ./ties { Budget, Lists, OutOfBudget, Tie }

// How many numbers the searches may look at, in all. README.md gives this too.
const search_limit = 1_000_000_000

pub type Refusal =
  | no_filling
  | several_fillings(Entry, Number, Number)
  | given_away(Entry)
  | unfinished(Grade, List<Entry>)
  | too_hard

pub fn Refusal.reason(self) -> Text {
  match self {
    :no_filling => "no filling works"
    :several_fillings(entry, smaller, larger) =>
      "more than one filling works: {entry.name()} can be {smaller} or {larger}"
    :given_away(entry) => "the clues give away {entry.name()}"
    :unfinished(grade, open) =>
      "lists of {grade.limit} can't finish it: {open.map(entry => entry.name()).join(", ")}"
    :too_hard => "too hard to check"
  }
}

// Returns the puzzle at the lowest grade that can finish it, or fails with the first Refusal that
// applies. Each entry has to have one clue, in order.
pub fn vet(shape: Grid, clues: [Clue], highest: Grade, limit: Int = search_limit) -> Puzzle {
  grade = Grade.all.first_where(
    lower => not lower.is_at_least(highest) and attack.explore(clues, lower.limit).solves(clues)
  ) else highest
  reached = attack.explore(clues, grade.limit)

  // Neither search has work to do on a puzzle that the setter made, so that's never too hard. The
  // reader has filled the grid, and the setter found its decoys in the same way.
  var budget = Budget { left: limit }
  (solution, found) = {
    filling = only_filling(clues, lists_left(clues, reached), edit budget)
    (filling, decoys.find(clues, filling) else search_for_decoys(clues, filling, edit budget))
  } catch OutOfBudget(_) {
    fail Refusal.too_hard
  }

  open = shape.entries.filter(entry => not reached.sheet.is_settled(entry))
  if not open.is_empty() { fail Refusal.unfinished(highest, open) }

  moves = attack.essential_moves(reached, clues, grade.limit)
  Puzzle.checked(shape, grade, clues, solution, moves, found) catch flaw {
    panic("every rule has been tested: {flaw.name}")
  }
}

// Returns the numbers that the reader's steps leave room for in each entry.
fn lists_left(clues: [Clue], reached: Attack) -> Lists {
  var lists = search.full_lists(clues.map(clue => clue.entry))
  for clue in clues {
    lists[clue.entry].retain(number => reached.sheet.has_room_for(clue.entry, number))
  }

  lists
}

fn only_filling(clues: [Clue], take lists: Lists, edit budget: Budget) -> Filling {
  entries = clues.map(clue => clue.entry)
  all_ties = clues.map(clue => Tie.clue(clue)) + ties.crossings(entries)
  match search.solutions(all_ties, lists, 2, edit budget) {
    [] => fail Refusal.no_filling
    [only] => filling_of(only, clues)
    [first, second, ..] => {
      (one, other) = (filling_of(first, clues), filling_of(second, clues))
      entry = entries.first_where(entry => entry.read(one) != entry.read(other))
        else panic("no solution is found twice")
      (a, b) = (entry.read(one), entry.read(other))
      fail Refusal.several_fillings(entry, min(a, b), max(a, b))
    }
  }
}

fn filling_of(solved: Lists, clues: [Clue]) -> Filling {
  var filling: Filling = [0; grid.square_count]
  for clue in clues {
    for place, square in clue.entry.squares() {
      filling[square] = clue.entry.digit(solved[clue.entry][0], place)
    }
  }

  filling
}

// Unlike `decoys.find`, this overlooks none, so it can tell which entry is given away.
fn search_for_decoys(clues: [Clue], solution: Filling, edit budget: Budget) -> List<Decoy> {
  var found = List<Decoy>()
  for clue in clues {
    entry = clue.entry
    if found.any(decoy => decoy.answer(entry) != entry.read(solution)) { continue }
    found.push(decoy_for(entry, clues, solution, edit budget) else fail Refusal.given_away(entry))
  }

  found
}

// Only the entries that clues connect with this one need other answers.
fn decoy_for(entry: Entry, clues: [Clue], solution: Filling, edit budget: Budget) -> Decoy? {
  group = connected(entry, clues)
  var lists = search.full_lists(group)
  lists[entry].retain(number => number != entry.read(solution))
  group_ties = clues.filter(clue => group.has(clue.entry)).map(clue => Tie.clue(clue))
  [solved] = search.solutions(group_ties, lists, 1, edit budget) else return none
  Decoy.of(clues, other => if solved.get(other) is some([number]) {
    number
  } else {
    other.read(solution)
  })
}

fn connected(entry: Entry, clues: [Clue]) -> List<Entry> {
  var group: List<Entry> = [entry], at = 0
  while at < group.size {
    for clue in clues {
      if not clue.entries().has(group[at]) { continue }
      for other in clue.entries() { group.push_unique(other) }
    }

    at += 1
  }

  group
}
