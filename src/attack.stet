// Finds an order in which a reader can solve the clues.
import ./clues { Clue }
import ./grid { Entry, Filling }
import ./reasoning
import ./worksheet { Move, Step, Worksheet }

// Some steps from an empty grid, and the worksheet that they leave.
pub type Attack { pub readonly steps: List<Step>, pub readonly worksheet: Worksheet }
  claim @worksheet.history == @steps

// Makes each move in turn. Returns none if one of them can't be made.
pub fn follow(clues: [Clue], moves: [Move], limit: Size) -> Attack? {
  claim if result is some(attack) {
    every step in attack.steps { step.kept.size <= step.listed.size <= limit }
  }

  claim if result is some(attack) {
    attack.steps.map(step => step.move) == moves
      and reasoning.is_sound(clues.map(clue => clue.entry), attack.steps, limit)
  }

  // No filling that satisfies the clues is lost on the way.
  claim every filling: Filling {
    if result is some(attack)
        and (every clue in clues { filling[clue.entry.first] != 0 })
        and (every move in moves { move.is_valid_for(filling) }) {
      attack.worksheet.allows(filling)
        and every step in attack.steps { step.kept.has(step.move.entry.read(filling)) }
    }
  }

  var steps = List<Step>(), worksheet = blank_worksheet(clues)
  for move in moves {
    invariant worksheet.entries == clues.map(clue => clue.entry) and worksheet.history == steps

    step = try worksheet.consider(move, limit)
    worksheet.record(step)
    steps.push(step)
  }

  Attack { steps, worksheet: worksheet }
}

fn blank_worksheet(clues: [Clue]) -> Worksheet { Worksheet.new(clues.map(clue => clue.entry)) }

pub fn Attack.solves(self, clues: [Clue]) -> Bool {
  claim every one: Filling {
    every other: Filling {
      if result and @worksheet.allows(one) and @worksheet.allows(other) {
        every clue in clues { clue.entry.read(one) == clue.entry.read(other) }
      }
    }
  }

  claim every filling: Filling {
    if result and @worksheet.allows(filling) {
      every clue in clues { reasoning.fills(@steps, clue.entry, filling) }
    }
  }

  clues.all(clue => @worksheet.is_settled(clue.entry))
}

// A move, and where it would lead. That's only worked out again when something near it has changed.
type Prospect { move: Move, step: Step? = none, is_stale: Bool = true }

// This is `puzzle.works`, except that it also rules out a leading zero in each entry that a clue
// mentions, since a move may work on that entry. The two agree if each such entry has a clue.
pub spec fn satisfies(filling: Filling, clues: [Clue]) -> Bool {
  every clue in clues {
    clue.is_true_of(filling) and every entry in clue.entries() { filling[entry.first] != 0 }
  }
}

spec fn keep(prospects: [Prospect], filling: Filling) -> Bool {
  every prospect in prospects {
    prospect.move.is_valid_for(filling)
      and if prospect.step is some(step) {
        step.kept.has(step.move.entry.read(filling))
      } else {
        true
      }
  }
}

// Takes the step that leaves the shortest list, again and again, until no step gets any further.
pub fn explore(clues: [Clue], limit: Size) -> Attack {
  // No filling that satisfies the clues is lost on the way.
  claim every filling: Filling {
    if satisfies(filling, clues) { result.worksheet.allows(filling) }
  }

  var prospects = all_moves(clues).map(move => Prospect { move })
  var steps = List<Step>(), worksheet = blank_worksheet(clues)
  loop {
    invariant every filling: Filling {
      if satisfies(filling, clues) { worksheet.allows(filling) and keep(prospects, filling) }
    }

    for edit prospect in prospects {
      if not prospect.is_stale { continue }
      prospect.step = useful_step(worksheet, prospect.move, limit)
      prospect.is_stale = false
    }

    best = prospects.find_min_by(prospect => effort(prospect.step)) else break
    step = prospects[best].step.take() else break
    worksheet.record(step)
    steps.push(step)
    for edit prospect in prospects {
      if depends_on(prospect.move, step.move.entry) { prospect.is_stale = true }
    }
  }

  Attack { steps, worksheet: worksheet }
}

// Moves with no clue come first, so that a clue is only called on where it helps.
fn all_moves(clues: [Clue]) -> List<Move> {
  claim every filling: Filling {
    if satisfies(filling, clues) {
      every move in result { move.is_valid_for(filling) }
    }
  }

  clues.map(clue => Move { entry: clue.entry, clue: none })
    + clues.flat_map(clue => clue.entries().map(entry => Move { entry, clue }))
}

fn useful_step(worksheet: Worksheet, move: Move, limit: Size) -> Step? {
  step = try worksheet.consider(move, limit)
  if step.starts_list or step.kept.size < step.listed.size { step } else { none }
}

fn effort(step: Step?) -> (Int, Int) {
  if step is some(taken) { (taken.kept.size, taken.listed.size) } else { (Int.max_value(), 0) }
}

fn depends_on(move: Move, changed: Entry) -> Bool {
  move.entry == changed
    or move.entry.crosses(changed)
    or (move.clue is some(clue) and clue.entries().has(changed))
}

// Returns the moves of an attack that solves the clues, less every one that it can do without.
pub fn essential_moves(attack: Attack, clues: [Clue], limit: Size) -> List<Move> {
  var moves = attack.steps.map(step => step.move)
  loop {
    count_before = moves.size
    for at in reverse 0..count_before {
      fewer = moves[..at] + moves[at + 1..]
      if follow(clues, fewer, limit) is some(shorter) and shorter.solves(clues) { moves = fewer }
    }

    if moves.size == count_before { return moves }
  }
}
