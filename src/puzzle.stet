// A finished puzzle. The setter proposes one from a seed, and vetting.stet from a file's clues or
// reworded ones. Either way, this module decides whether it keeps the rules.
import ./attack
import ./clues { Clue }
import ./decoys { Decoy }
import ./grades { Grade }
import ./grid { Filling, Grid }
import ./reasoning
import ./worksheet { Move, Step }

pub type Puzzle {
  pub readonly shape: Grid,
  pub readonly grade: Grade,
  pub readonly clues: List<Clue>,
  pub readonly solution: Filling,
  pub readonly steps: List<Step>,
}
  // Each entry has one clue, and the solution works.
  claim @clues.map(clue => clue.entry) == @shape.entries
  claim works(@solution, @clues)
  // No clue mentions an entry that isn't in the grid.
  claim every clue in @clues {
    every entry in clue.entries() { @shape.entries.has(entry) }
  }
  // Any filling that works has the same answers.
  claim every other: Filling {
    if works(other, @clues) {
      every entry in @shape.entries { entry.read(other) == entry.read(@solution) }
    }
  }
  // Without the crossings, the clues would leave every entry another answer.
  claim needs_crossings(@clues, @solution)
  // The first step needs no other entry.
  claim @steps.size > 0
    and @steps[0].move.clue is some(opening)
    and opening.entries() == [@steps[0].move.entry]
  claim every step in @steps { step.kept.size <= step.listed.size <= @grade.limit }
  // The steps use only the printed clues, and each follows from those before it.
  claim every step in @steps {
    @shape.entries.has(step.move.entry)
      and if step.move.clue is some(clue) { @clues.has(clue) } else { true }
  }
  claim reasoning.is_sound(@shape.entries, @steps, @grade.limit)
  // No step strikes out an answer, and together they fill every square with the solution's digit.
  claim every step in @steps { step.kept.has(step.move.entry.read(@solution)) }
  claim every entry in @shape.entries { reasoning.fills(@steps, entry, @solution) }

// Every clue is true, and no entry begins with zero.
pub spec fn works(filling: Filling, clues: [Clue]) -> Bool {
  every clue in clues { clue.is_true_of(filling) and filling[clue.entry.first] != 0 }
}

// `works` counts a number as its own rearrangement, but a contestant needn't.
pub spec fn rearrange_truly(clues: [Clue], solution: Filling) -> Bool {
  every clue in clues {
    if clue.rule is :linked(:rearranged, other) {
      clue.entry.read(solution) != other.read(solution)
    }
  }
}

pub spec fn needs_crossings(clues: [Clue], solution: Filling) -> Bool {
  every clue in clues {
    any decoy: Decoy {
      works_apart(decoy, clues) and decoy.answer(clue.entry) != clue.entry.read(solution)
    }
  }
}

// Every clue is true, and every answer has as many digits as its entry has squares.
pub spec fn works_apart(decoy: Decoy, clues: [Clue]) -> Bool {
  every clue in clues {
    clue.holds(entry => decoy.answer(entry))
      and 10.power(clue.entry.length - 1) <= decoy.answer(clue.entry) < 10.power(clue.entry.length)
  }
}

fn is_opening(move: Move) -> Bool {
  move.clue is some(clue) and clue.entry == move.entry and clue.rule is :alone(_)
}

pub type Flaw =
  | clues_dont_match_entries
  | leading_zero
  | false_clue
  | unfair_move
  | no_opening
  | unsolved
  | gives_answer_away

// Works through the moves as a reader would, and returns the puzzle if they lead to the solution,
// and the decoys show that it needs the crossings.
pub fn Puzzle.checked(
  take shape: Grid,
  grade: Grade,
  take clues: List<Clue>,
  solution: Filling,
  moves: [Move],
  found: [Decoy],
) -> Puzzle {
  claim if succeeds {
    result.grade == grade and result.shape == shape and result.clues == clues
  }

  if clues.map(clue => clue.entry) != shape.entries { fail Flaw.clues_dont_match_entries }
  for clue in clues {
    if not clue.entries().all(entry => shape.entries.has(entry)) {
      fail Flaw.clues_dont_match_entries
    }

    if solution[clue.entry.first] == 0 { fail Flaw.leading_zero }
    if not clue.is_true_of(solution) { fail Flaw.false_clue }
  }

  if not moves.all(move => is_fair(move, shape, clues)) { fail Flaw.unfair_move }
  worked = attack.follow(clues, moves, grade.limit) else fail Flaw.unfair_move
  prove every other: Filling {
    if works(other, clues) { worked.worksheet.allows(other) }
  } by {
    prove every move in moves { move.is_valid_for(other) }
  }

  if not (worked.steps.first() is some(step) and is_opening(step.move)) { fail Flaw.no_opening }
  if not worked.solves(clues) { fail Flaw.unsolved }
  prove works(solution, clues)
  if not vary_every_entry(found, clues, solution) { fail Flaw.gives_answer_away }

  Puzzle { shape, grade, clues, solution, steps: worked.steps }
}

// A move may only use what's printed on the puzzle.
fn is_fair(move: Move, shape: Grid, clues: [Clue]) -> Bool {
  shape.entries.has(move.entry) and if move.clue is some(clue) { clues.has(clue) } else { true }
}

// It isn't proved that the searches find good decoys, so this doesn't take their word.
pub fn vary_every_entry(found: [Decoy], clues: [Clue], solution: Filling) -> Bool {
  claim if result { needs_crossings(clues, solution) }

  for decoy in found {
    if not fools_every_clue(decoy, clues) { return false }
  }

  clues.all(clue => found.any(decoy => decoy.answer(clue.entry) != clue.entry.read(solution)))
}

pub fn fools_every_clue(decoy: Decoy, clues: [Clue]) -> Bool {
  claim result == works_apart(decoy, clues)

  for clue in clues {
    if not clue.holds(entry => decoy.answer(entry)) { return false }
    if not (clue.entry.lowest() <= decoy.answer(clue.entry) <= clue.entry.highest()) {
      return false
    }
  }

  true
}
