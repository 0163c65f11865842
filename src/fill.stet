// Fills a grid so that its entries are worth writing clues about.
//
// Entries are filled one at a time, each with a number that has some property, or some relation to
// those before it. The crossings often leave just a digit or two to choose, so many rules are
// tried.
import random
import ./catalog { Kind }
import ./clues { Clue }
import ./grades { Grade }
import ./grid { Entry, Filling, Grid }
import ./numbers { Number }

const tries = 12

// Returns the best of several fillings: the one with the fewest entries that nothing is known of.
// No two of its answers are the same.
pub fn fill(shape: Grid, grade: Grade, edit rng: random.Rng) -> Filling {
  var drafts = List<Draft>()
  while drafts.size < tries {
    if draft(shape, grade, edit rng) is some(finished) { drafts.push(finished) }
  }

  drafts.max_by(finished => finished.planted.size)?.filling else panic("there are some drafts")
}

type Draft {
  filling: Filling = [0; grid.square_count],
  is_filled: [Bool; grid.square_count] = [false; grid.square_count],
  done: List<Entry> = [],
  planted: List<Kind> = [],
}

// Returns none if the crossings force an answer that's repeated or too round.
fn draft(shape: Grid, grade: Grade, edit rng: random.Rng) -> Draft? {
  var current = Draft {}, waiting = copy shape.entries
  rng.shuffle(edit waiting)

  // The entry with the least freedom goes next, before its crossings take the rest.
  while waiting.find_min_by(entry => current.blank_count(entry)) is some(at) {
    entry = waiting.remove(at)
    pool = current.numbers_for(entry, shape)
    if current.notable_number(entry, pool, grade, edit rng) is some((kind, number)) {
      current.planted.push(kind)
      current.write(entry, number)
    } else {
      current.write(entry, try rng.choice(pool))
    }
  }

  current
}

fn Draft.blank_count(self, entry: Entry) -> Int {
  entry.squares().count(square => not @is_filled[square])
}

fn Draft.write(edit self, entry: Entry, number: Number) {
  for place, square in entry.squares() {
    @filling[square] = entry.digit(number, place)
    @is_filled[square] = true
  }

  @done.push(entry)
}

// Returns the unused numbers that agree with the crossings, and put no zero at the start of one.
fn Draft.numbers_for(self, entry: Entry, shape: Grid) -> List<Number> {
  var pool: List<Number> = [0]
  for square in entry.squares() {
    lowest = if shape.label_at(square) is none { 0 } else { 1 }
    pool = if @is_filled[square] {
      numbers.with_another_digit(pool, @filling[square], @filling[square])
    } else {
      numbers.with_another_digit(pool, lowest, 9)
    }
  }

  used = @done.map(other => other.read(@filling))
  pool.filter(number => not used.has(number) and zero_count(entry, number) <= 1)
}

// Round numbers are related in so many ways that they'd take over the grid, and they're no fun.
fn zero_count(entry: Entry, number: Number) -> Int {
  var count = 0
  for place in 0..entry.length {
    if entry.digit(number, place) == 0 { count += 1 }
  }

  count
}

// Picks a number from the pool that some clue fits, favoring kinds that the grid has few of.
fn Draft.notable_number(
  self,
  entry: Entry,
  pool: [Number],
  grade: Grade,
  edit rng: random.Rng,
) -> (Kind, Number)? {
  var kinds = List<(Int, Kind)>()
  for kind in catalog.kinds_for(grade).filter(kind => not kind.is_dull()) {
    uses = @planted.count(other => other == kind)
    kinds.push((rng.below(40) + 5 * kind.dullness + 20 * uses, kind))
  }

  for (_, kind) in kinds.sorted_by(((rank, _)) => rank) {
    var rules = catalog.rules(kind, entry, @done, grade)
    rng.shuffle(edit rules)
    for rule in rules {
      clue = Clue { entry, rule }
      fitting = pool.filter(number => clue.holds(asked => if asked == entry {
        number
      } else {
        asked.read(@filling)
      }))

      if rng.choice(fitting) is some(number) { return (kind, number) }
    }
  }

  none
}
