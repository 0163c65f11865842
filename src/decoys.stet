// A decoy is a set of answers that satisfies every clue, but needn't agree where entries cross. One
// that gives an entry another answer shows that only the crossings settle that entry.
import ./clues { Clue }
import ./grid { Entry, Filling }
import ./numbers { Number }

pub type Decoy { answers: [Number; 2 * grid.square_count] = [0; 2 * grid.square_count] }

fn slot(entry: Entry) -> Int { 2 * entry.first + Int(entry.direction) }

pub fn Decoy.of(clues: [Clue], answer: fn(Entry) -> Number) -> Decoy {
  var decoy = Decoy {}
  for clue in clues { decoy.answers[slot(clue.entry)] = answer(clue.entry) }
  decoy
}

pub fn Decoy.answer(self, entry: Entry) -> Number { @answers[slot(entry)] }
pub fn Decoy.set(edit self, entry: Entry, answer: Number) { @answers[slot(entry)] = answer }
