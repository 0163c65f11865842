// The reasons for refusing a puzzle, how each is worded, and what each means.
import ./clues { Clue }
import ./decoys { Decoy }
import ./grades { Grade }
import ./grid { Entry, Filling }
import ./numbers { Number }
import ./puzzle { needs_crossings, rearrange_truly, works, works_apart }

// If several apply, the first is given. But `too_hard` means that a search ran out before it could
// settle one of the first three.
pub type Refusal =
  | no_filling
  | several_fillings(Entry, Number, Number)
  | given_away(Entry)
  | unfinished(Grade, List<Entry>)
  | too_hard
  | not_rearranged(Entry, Entry)

pub fn Refusal.reason(self) -> Text {
  match self {
    :no_filling => "no filling works"
    :several_fillings(entry, smaller, larger) =>
      "more than one filling works: {entry.name()} can be {smaller} or {larger}"
    :given_away(entry) => "the clues give away {entry.name()}"
    :unfinished(grade, open) =>
      "lists of {grade.limit} can't finish it: {open.map(entry => entry.name()).join(", ")}"
    :too_hard => "too hard to check"
    :not_rearranged(entry, other) => "{entry.name()} is the same as {other.name()}, not rearranged"
  }
}

// What each refusal says, or takes for granted by coming after the others. Which entries the
// reader's steps leave open isn't covered.
pub spec fn Refusal.is_true_of(self, clues: [Clue]) -> Bool {
  match self {
    :no_filling => every filling: Filling { not works(filling, clues) }
    :several_fillings(entry, smaller, larger) =>
      smaller < larger and can_be(entry, smaller, clues) and can_be(entry, larger, clues)
    :given_away(entry) => any solution: Filling {
      is_only_filling(solution, clues) and is_first_given_away(entry, clues, solution)
    }
    :unfinished(_, _) => any solution: Filling {
      is_only_filling(solution, clues) and needs_crossings(clues, solution)
    }
    :too_hard => true
    :not_rearranged(entry, other) => any solution: Filling {
      is_only_filling(solution, clues) and is_first_not_rearranged(entry, other, clues, solution)
    }
  }
}

spec fn can_be(entry: Entry, answer: Number, clues: [Clue]) -> Bool {
  any filling: Filling { works(filling, clues) and entry.read(filling) == answer }
}

pub spec fn is_only_filling(solution: Filling, clues: [Clue]) -> Bool {
  works(solution, clues) and every other: Filling {
    if works(other, clues) {
      every clue in clues { clue.entry.read(other) == clue.entry.read(solution) }
    }
  }
}

pub spec fn is_first_given_away(entry: Entry, clues: [Clue], solution: Filling) -> Bool {
  not has_decoy(entry, clues, solution) and any at in 0..clues.size {
    clues[at].entry == entry
      and every earlier in clues[..at] { has_decoy(earlier.entry, clues, solution) }
  }
}

spec fn is_first_not_rearranged(
  entry: Entry,
  other: Entry,
  clues: [Clue],
  solution: Filling,
) -> Bool {
  entry.read(solution) == other.read(solution) and any at in 0..clues.size {
    clues[at].entry == entry
      and clues[at].rule == :linked(:rearranged, other)
      and rearrange_truly(clues[..at], solution)
  }
}

pub spec fn has_decoy(entry: Entry, clues: [Clue], solution: Filling) -> Bool {
  any decoy: Decoy {
    works_apart(decoy, clues) and decoy.answer(entry) != entry.read(solution)
  }
}
