// Makes sure that the clues give nothing away, by finding each entry a decoy. The quick search is
// enough for the setter, which can always choose other clues. The thorough one is for clues that
// have to be accepted or refused as they are.
import ./clues { Clue }
import ./decoys { Decoy }
import ./grid { Entry, Filling }
import ./puzzle { works_apart }
import ./refusals { Refusal, has_decoy, is_first_given_away }
import ./search
import ./ties { Answers, Budget, Tie }

// How many numbers the quick search tries for each entry's decoy. If it runs out, the setter
// changes a clue, and a file or a rewording falls back on the thorough search. So another value can
// change both a seed's puzzle and which files are too hard to check.
const patience = 60_000

// Returns decoys for every entry, or fails with `given_away` for the first that has none.
pub fn find(clues: [Clue], solution: Filling, edit budget: Budget) -> List<Decoy> {
  claim if fails Refusal(refusal) {
    refusal is :given_away(entry) and is_first_given_away(entry, clues, solution)
  }

  find_quickly(clues, solution) else find_thoroughly(clues, solution, edit budget)
}

// Looks for decoys that, between them, give every entry another answer than the filling's. It
// returns none if it finds none for some entry, though there may be one.
pub fn find_quickly(clues: [Clue], filling: Filling) -> List<Decoy>? {
  truth = Decoy.of(clues, entry => entry.read(filling))
  var found = List<Decoy>(), varied = List<Entry>()

  // Clues that stand alone are the quickest to vary, and their decoys vary other entries too.
  for clue in clues.sorted_by(clue => clue.entries().size) {
    if varied.has(clue.entry) { continue }
    var quick = QuickSearch { decoy: truth }
    if not quick.change(clue.entry, clues, none) { return none }
    varied.extend(quick.changed)
    found.push(quick.decoy)
  }

  found
}

type QuickSearch { decoy: Decoy, changed: List<Entry> = [], tried: Int = 0 }

fn QuickSearch.satisfies(self, clue: Clue) -> Bool { clue.holds(entry => @decoy.answer(entry)) }

// Gives the entry another answer, which mends the clue `broken`, and then mends whatever that
// breaks. Each entry is changed once at most. If that fails, the answers are left as they were.
fn QuickSearch.change(edit self, entry: Entry, clues: [Clue], broken: Clue?) -> Bool {
  original = @decoy.answer(entry)
  own_clues = clues.filter(clue => clue.entry == entry and clue.rule is :alone(_))
  @changed.push(entry)
  for number in entry.lowest()..=entry.highest() {
    @tried += 1
    if @tried > patience { break }
    @decoy.set(entry, number)
    if number == original or (broken is some(clue) and not @satisfies(clue)) { continue }
    if own_clues.all(clue => @satisfies(clue)) and @mend(clues) { return true }
  }

  @decoy.set(entry, original)
  _ = @changed.pop()
  false
}

fn QuickSearch.mend(edit self, clues: [Clue]) -> Bool {
  broken = clues.first_where(clue => not @satisfies(clue)) else return true
  for entry in broken.entries() {
    if not @changed.has(entry) and @change(entry, clues, broken) { return true }
  }

  false
}

// Unlike `find_quickly`, this overlooks none, so it can tell which entry is given away.
fn find_thoroughly(clues: [Clue], solution: Filling, edit budget: Budget) -> List<Decoy> {
  claim if fails Refusal(refusal) {
    refusal is :given_away(entry) and is_first_given_away(entry, clues, solution)
  }

  var found = List<Decoy>()
  for at, clue in clues {
    invariant every decoy in found { works_apart(decoy, clues) }
    invariant every earlier in clues[..at] { has_decoy(earlier.entry, clues, solution) }

    entry = clue.entry
    if found.any(decoy => decoy.answer(entry) != entry.read(solution)) { continue }
    decoy = decoy_for(entry, clues, solution, edit budget) else fail Refusal.given_away(entry)
    if not puzzle.fools_every_clue(decoy, clues) or decoy.answer(entry) == entry.read(solution) {
      panic("the search only finds decoys that work")
    }

    found.push(decoy)
  }

  found
}

// Only the entries that clues connect with this one need other answers.
fn decoy_for(entry: Entry, clues: [Clue], solution: Filling, edit budget: Budget) -> Decoy? {
  claim if succeeds and result is none { not has_decoy(entry, clues, solution) }

  reached = connected(entry, clues)
  group = clues.filter(clue => reached.has(clue.entry))
  var lists = search.full_lists(group.map(clue => clue.entry))
  prove every decoy: Decoy {
    if works_apart(decoy, clues) { Answers.apart(decoy).are_in(lists) }
  }

  lists[entry].retain(number => number != entry.read(solution))
  group_ties = group.map(clue => Tie.clue(clue))
  prove every decoy: Decoy {
    if works_apart(decoy, clues) and decoy.answer(entry) != entry.read(solution) {
      search.solve(:apart(decoy), group_ties, lists)
    }
  }

  [solved, ..] = search.solutions(group_ties, lists, 1, edit budget) else return none
  Decoy.of(clues, other => if solved.get(other) is some([number]) {
    number
  } else {
    other.read(solution)
  })
}

fn connected(entry: Entry, clues: [Clue]) -> List<Entry> {
  var group: List<Entry> = [entry], at = 0
  while at < group.size {
    for clue in clues {
      if not clue.entries().has(group[at]) { continue }
      for other in clue.entries() { group.push_unique(other) }
    }

    at += 1
  }

  group
}
