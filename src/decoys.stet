// Makes sure that the clues give nothing away, so that only the crossings settle an entry.
//
// A decoy is a set of answers that satisfies every clue, but needn't agree where entries cross.
import ./clues { Clue }
import ./grid { Entry, Filling }
import ./numbers { Number }

// How many numbers to try for each entry's decoy. Running out only makes the setter change a clue.
const patience = 60_000

pub type Decoy { answers: [Number; 2 * grid.square_count] = [0; 2 * grid.square_count] }

fn slot(entry: Entry) -> Int { 2 * entry.first + Int(entry.direction) }

pub fn Decoy.of(clues: [Clue], answer: fn(Entry) -> Number) -> Decoy {
  var decoy = Decoy {}
  for clue in clues { decoy.answers[slot(clue.entry)] = answer(clue.entry) }
  decoy
}

pub fn Decoy.answer(self, entry: Entry) -> Number { @answers[slot(entry)] }

// Looks for decoys that, between them, give every entry another answer than the filling's.
pub fn find(clues: [Clue], filling: Filling) -> List<Decoy>? {
  truth = Decoy.of(clues, entry => entry.read(filling))
  var found = List<Decoy>(), varied = List<Entry>()

  // Clues that stand alone are the quickest to vary, and their decoys vary other entries too.
  for clue in clues.sorted_by(clue => clue.entries().size) {
    if varied.has(clue.entry) { continue }
    var search = Search { decoy: truth }
    if not search.change(clue.entry, clues, none) { return none }
    varied.extend(search.changed)
    found.push(search.decoy)
  }

  found
}

type Search { decoy: Decoy, changed: List<Entry> = [], tried: Int = 0 }

fn Search.satisfies(self, clue: Clue) -> Bool { clue.holds(entry => @decoy.answer(entry)) }

// Gives the entry another answer, which mends the clue `broken`, and then mends whatever that
// breaks. Each entry is changed once at most. If that fails, the answers are left as they were.
fn Search.change(edit self, entry: Entry, clues: [Clue], broken: Clue?) -> Bool {
  original = @decoy.answer(entry)
  own_clues = clues.filter(clue => clue.entry == entry and clue.rule is :alone(_))
  @changed.push(entry)
  for number in entry.lowest()..=entry.highest() {
    @tried += 1
    if @tried > patience { break }
    @decoy.answers[slot(entry)] = number
    if number == original or (broken is some(clue) and not @satisfies(clue)) { continue }
    if own_clues.all(clue => @satisfies(clue)) and @mend(clues) { return true }
  }

  @decoy.answers[slot(entry)] = original
  _ = @changed.pop()
  false
}

fn Search.mend(edit self, clues: [Clue]) -> Bool {
  broken = clues.first_where(clue => not @satisfies(clue)) else return true
  for entry in broken.entries() {
    if not @changed.has(entry) and @change(entry, clues, broken) { return true }
  }

  false
}
