// Rewords a puzzle for contestants who haven't met triangular or Fibonacci numbers.
import ./clues { Clue }
import ./grades { Grade }
import ./grid { Filling }
import ./puzzle { Puzzle }
import ./vetting { Refusal }
import ./numbers

// The new clues break a rule that the seniors' kept.
pub data NoJuniorSheet { refusal: Refusal }

// Returns the puzzle with digit sums in place of those clues, at the lowest grade that can finish
// it. A digit sum can say less than the clue that it replaces, or more, so it's all checked afresh.
pub fn reword(senior: Puzzle, highest: Grade) -> Puzzle {
  clues = senior.clues.map(clue => reworded(clue, senior.solution))
  if clues == senior.clues { return senior }
  vetting.vet(senior.shape, clues, highest) catch refusal { fail NoJuniorSheet { refusal } }
}

fn reworded(clue: Clue, solution: Filling) -> Clue {
  if clue.rule is not :alone(:triangular | :fibonacci) { return clue }
  total = numbers.digit_sum(clue.entry.read(solution))
  Clue { entry: clue.entry, rule: :alone(:digits_add_to(total)) }
}
