// Decides whether a grid and clues make a puzzle, and if not, why not. It's for clues that the
// setter didn't choose: a file's, or those reworded for juniors.
import ./attack
import ./clues { Clue }
import ./decoy_search
import ./filling_search
import ./grades { Grade }
import ./grid { Grid }
import ./puzzle { Puzzle }
import ./refusals { Refusal }
import ./ties { Budget, OutOfBudget }

// How many numbers the searches may look at, in all. README.md gives this too.
const search_limit = 1_000_000_000

// Every entry that's mentioned has a clue of its own. So what `attack.explore` claims of fillings
// that satisfy the clues holds for all that work.
fn is_complete(clues: [Clue]) -> Bool {
  clues.all(clue => clue.entries().all(entry => clues.any(own => own.entry == entry)))
}

// Returns the puzzle at the lowest grade that can finish it, or fails with the first Refusal that
// applies, other than `not_rearranged`, which is left to `check_rearrangements`. Each entry has to
// have one clue, in order.
pub fn vet(shape: Grid, clues: [Clue], highest: Grade, limit: Int = search_limit) -> Puzzle {
  require is_complete(clues)
  claim if succeeds {
    result.shape == shape and result.clues == clues and result.grade.limit <= highest.limit
  }

  claim if fails Refusal(refusal) { refusal.is_true_of(clues) }

  grade = Grade.all.first_where(
    lower => not lower.is_at_least(highest) and attack.explore(clues, lower.limit).solves(clues)
  ) else highest
  reached = attack.explore(clues, grade.limit)

  // Neither search spends much on a puzzle that the setter made, so that's never too hard. The
  // reader has filled the grid, and the setter found its decoys by the quick search.
  var budget = Budget { left: limit }

  // First, it's refused if no filling works, or if more than one does.
  lists = filling_search.lists_left(clues, reached)
  solution = filling_search.only_filling(clues, lists, edit budget) catch OutOfBudget(_) {
    fail Refusal.too_hard
  }

  // Next, it's refused if the clues give an entry away.
  found = decoy_search.find(clues, solution, edit budget) catch OutOfBudget(_) {
    fail Refusal.too_hard
  }

  if not puzzle.vary_every_entry(found, clues, solution) { panic("every entry was given a decoy") }

  // Last, it's refused if the reader's steps can't finish it.
  open = shape.entries.filter(entry => not reached.worksheet.is_settled(entry))
  if not open.is_empty() { fail Refusal.unfinished(highest, open) }

  moves = attack.essential_moves(reached, clues, grade.limit)
  Puzzle.checked(shape, grade, clues, solution, moves, found) catch flaw {
    panic("every rule has been tested: {flaw.name}")
  }
}

// Fails if a clue calls an answer a rearrangement of an equal one. Every other refusal comes first,
// even a junior puzzle's, so this is apart from `vet`.
pub fn check_rearrangements(made: Puzzle) {
  claim succeeds == puzzle.rearrange_truly(made.clues, made.solution)
  claim if fails Refusal(refusal) { refusal.is_true_of(made.clues) }

  for clue in made.clues {
    :linked(:rearranged, other) = clue.rule else continue
    if clue.entry.read(made.solution) == other.read(made.solution) {
      fail Refusal.not_rearranged(clue.entry, other)
    }
  }
}
