// Rewords a puzzle for contestants who haven't met triangular or Fibonacci numbers. The result is a
// junior puzzle here, and a "junior sheet" in what the user reads.
import ./clues { Clue }
import ./grades { Grade }
import ./grid { Filling }
import ./numbers
import ./puzzle { Puzzle }
import ./refusals { Refusal }
import ./vetting

// The new clues break a rule that the seniors' kept.
pub data NoJuniorPuzzle { refusal: Refusal }

// The juniors' puzzle, and whether any of its clues differs from the seniors'.
pub data Rewording { made: Puzzle, is_changed: Bool }

pub spec fn suits_juniors(clues: [Clue]) -> Bool {
  every clue in clues {
    clue.rule is not :alone(:triangular) and clue.rule is not :alone(:fibonacci)
  }
}

spec fn are_reworded(clues: [Clue], senior: Puzzle) -> Bool {
  clues.size == senior.clues.size and every at, was in senior.clues {
    clues[at].entry == was.entry and match was.rule {
      :alone(:triangular | :fibonacci) => clues[at].rule is :alone(:digits_add_to(total))
        and total == numbers.digit_sum(was.entry.read(senior.solution))
      else => clues[at].rule == was.rule
    }
  }
}

// Returns the puzzle with digit sums in place of those clues, at the lowest grade that can finish
// it. A digit sum can say less than the clue that it replaces, or more, so it's all checked afresh.
pub fn reword(senior: Puzzle, highest: Grade) -> Rewording {
  // It has the seniors' grid and answers, and their clues but for the digit sums.
  claim if succeeds {
    result.made.shape == senior.shape
      and are_reworded(result.made.clues, senior)
      and every entry in senior.shape.entries {
        entry.read(result.made.solution) == entry.read(senior.solution)
      }
  }

  claim if succeeds { suits_juniors(result.made.clues) }
  claim if succeeds {
    result.made.grade.limit <= max(highest.limit, senior.grade.limit)
  }

  claim if suits_juniors(senior.clues) { succeeds and result.made == senior }
  claim if succeeds { result.is_changed == (result.made.clues != senior.clues) }

  // A refusal is true of the new clues, which the seniors' answers always fit.
  claim if fails NoJuniorPuzzle(clash) {
    clash.refusal is not :no_filling and any clues: List<Clue> {
      are_reworded(clues, senior) and clash.refusal.is_true_of(clues)
    }
  }

  clues = senior.clues.map(clue => reworded(clue, senior.solution))
  if clues == senior.clues { return Rewording { made: senior, is_changed: false } }
  made = vetting.vet(senior.shape, clues, highest) catch refusal { fail NoJuniorPuzzle { refusal } }
  Rewording { made, is_changed: true }
}

fn reworded(clue: Clue, solution: Filling) -> Clue {
  if clue.rule is not :alone(:triangular | :fibonacci) { return clue }
  total = numbers.digit_sum(clue.entry.read(solution))
  Clue { entry: clue.entry, rule: :alone(:digits_add_to(total)) }
}
