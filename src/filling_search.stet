// Finds the only filling that works, or shows that there's none or more than one. It goes on from
// where the reader's steps stopped.
import ./attack { Attack }
import ./clues { Clue }
import ./grid { Filling }
import ./puzzle { works }
import ./refusals { Refusal, is_only_filling }
import ./search
import ./ties { Answers, Budget, Lists, Tie }

// Returns the numbers that the reader's steps leave room for in each entry.
pub fn lists_left(clues: [Clue], reached: Attack) -> Lists {
  claim every filling: Filling {
    if works(filling, clues) and reached.worksheet.allows(filling) {
      Answers.filled(filling).are_in(result)
    }
  }

  var lists = search.full_lists(clues.map(clue => clue.entry))
  for clue in clues {
    invariant every filling: Filling {
      if works(filling, clues) and reached.worksheet.allows(filling) {
        Answers.filled(filling).are_in(lists)
      }
    }

    lists[clue.entry].retain(number => reached.worksheet.has_room_for(clue.entry, number))
  }

  lists
}

// Returns the one filling that works, or fails with `no_filling` or `several_fillings`.
pub fn only_filling(clues: [Clue], take lists: Lists, edit budget: Budget) -> Filling {
  proved require every filling: Filling {
    if works(filling, clues) { Answers.filled(filling).are_in(lists) }
  }

  claim if succeeds { is_only_filling(result, clues) }
  claim if fails Refusal(refusal) { refusal.is_true_of(clues) }

  entries = clues.map(clue => clue.entry)
  all_ties = clues.map(clue => Tie.clue(clue)) + ties.crossings(entries)
  match search.solutions(all_ties, lists, 2, edit budget) {
    [] => fail Refusal.no_filling
    [only] => filling_of(only, clues)
    [first, second, ..] => {
      (one, other) = (filling_of(first, clues), filling_of(second, clues))
      entry = entries.first_where(entry => entry.read(one) != entry.read(other))
        else panic("no solution is found twice")
      (a, b) = (entry.read(one), entry.read(other))
      fail Refusal.several_fillings(entry, min(a, b), max(a, b))
    }
  }
}

fn filling_of(solved: Lists, clues: [Clue]) -> Filling {
  claim works(result, clues)
  claim every clue in clues { solved.get(clue.entry) is some([_]) }

  var filling: Filling = [0; grid.square_count]
  for clue in clues {
    for place, square in clue.entry.squares() {
      filling[square] = clue.entry.digit(solved[clue.entry][0], place)
    }
  }

  // It's proved that the search overlooks nothing, but not that what it finds is right.
  if not clues.all(
    clue => solved[clue.entry].size == 1
      and clue.is_true_of(filling)
      and filling[clue.entry.first] != 0
  ) {
    panic("the search only finds fillings that work")
  }

  filling
}
