// The clues and the crossings, as ties between the answers to entries, and which numbers each tie
// leaves possible. Unlike a reader's worksheet, this takes on lists of any length.
import ./clues { Clue, Link }
import ./grid { Entry }
import ./numbers { Number }

// The numbers that each entry could still have.
pub type Lists = Map<Entry, List<Number>>

// One of an entry's squares.
pub data Spot { entry: Entry, place: Int } where 0 <= place < entry.length

fn Spot.digit(self, number: Number) -> Int { @entry.digit(number, @place) }

pub type Tie = clue(Clue) | crossing(Spot, Spot)

pub fn Tie.entries(self) -> List<Entry> {
  match self {
    :clue(clue) => clue.entries()
    :crossing(one, other) => [one.entry, other.entry]
  }
}

pub fn crossings(entries: [Entry]) -> List<Tie> {
  var spots = List<Spot>(), found = List<Tie>()
  for entry in entries {
    for place in 0..entry.length {
      spot = Spot { entry, place }
      for other in spots {
        if other.entry.square(other.place) == entry.square(place) {
          found.push(:crossing(other, spot))
        }
      }

      spots.push(spot)
    }
  }

  found
}

// How many more numbers may be looked at. Counting them makes a search end at the same point on
// every machine.
pub data Budget { left: Int }

pub type OutOfBudget {}

pub fn Budget.spend(edit self, count: Int) {
  @left -= count
  if @left < 0 { fail OutOfBudget {} }
}

// Returns the numbers in an entry's list with which the tie can hold, given the other lists.
pub fn Tie.sift(self, entry: Entry, lists: Lists, edit budget: Budget) -> List<Number> {
  require @entries().has(entry)

  budget.spend(@entries().sum(tied => lists[tied].size))
  match self {
    :clue(clue) => sift_by_clue(clue, entry, lists, edit budget)
    :crossing(one, other) => {
      (here, there) = if one.entry == entry { (one, other) } else { (other, one) }
      matching(
        lists[entry],
        own => here.digit(own),
        lists[there.entry],
        given => there.digit(given),
      )
    }
  }
}

fn sift_by_clue(clue: Clue, entry: Entry, lists: Lists, edit budget: Budget) -> List<Number> {
  own = clue.entry
  match clue.rule {
    :alone(property) => lists[own].filter(number => property.holds(number))
    :linked(:multiple, other) => sift_multiple(own, other, entry, lists, edit budget)
    :linked(:factor, other) => sift_multiple(other, own, entry, lists, edit budget)
    :linked(link, other) if entry == own => matching(
      lists[own],
      number => own_side(link, number),
      lists[other],
      given => other_side(link, given),
    )
    :linked(link, other) => matching(
      lists[other],
      given => other_side(link, given),
      lists[own],
      number => own_side(link, number),
    )
    :combined(:sum, left, right) => Join.sum.sift(own, left, right, entry, lists, edit budget)
    :combined(:difference, left, right) =>
      Join.sum.sift(left, own, right, entry, lists, edit budget)
    :combined(:product, left, right) =>
      Join.product.sift(own, left, right, entry, lists, edit budget)
  }
}

// Keeps the numbers whose key is also some partner's.
fn matching(
  pool: [Number],
  key: fn(Number) -> Int,
  partners: [Number],
  partner_key: fn(Number) -> Int,
) -> List<Number> {
  var keys = Set<Int>()
  for partner in partners { keys.add(partner_key(partner)) }
  pool.filter(number => keys.has(key(number)))
}

// Every link but a multiple or a factor is an equation with one entry on each side, so it can be
// tested without trying every pair.
fn own_side(link: Link, number: Number) -> Int {
  match link {
    :divided_by(divisor) => number * divisor
    :rearranged => numbers.digit_tally(number)
    :square_root => number * number
    else => number
  }
}

fn other_side(link: Link, other: Number) -> Int {
  match link {
    :times(multiplier) => multiplier * other
    :plus(amount) => other + amount
    :minus(amount) => other - amount
    :digit_sum => numbers.digit_sum(other)
    :digit_product => numbers.digit_product(other)
    :reversed => numbers.reversed(other)
    :rearranged => numbers.digit_tally(other)
    :squared => other * other
    :divided_by(_) | :square_root => other
    :multiple | :factor => panic("that link isn't an equation")
  }
}

// A multiple is the product of its factor and some quotient.
fn sift_multiple(
  multiple: Entry,
  factor: Entry,
  entry: Entry,
  lists: Lists,
  edit budget: Budget,
) -> List<Number> {
  quotients = numbers.span(1, multiple.highest() / factor.lowest())
  budget.spend(quotients.size)
  if entry == multiple {
    Join.product.wholes(lists[multiple], lists[factor], quotients, edit budget)
  } else {
    Join.product.parts(lists[factor], quotients, lists[multiple], edit budget)
  }
}

// How two parts make a whole. Any two of the three numbers give the third.
type Join = sum | product

fn Join.whole(self, part: Number, other_part: Number) -> Int {
  if self is :sum { part + other_part } else { part * other_part }
}

// Returns 0, which is in no list, if the part doesn't divide a product.
fn Join.other_part(self, whole: Number, part: Number) -> Int {
  if self is :sum { whole - part } else if whole % part == 0 { whole / part } else { 0 }
}

fn Join.sift(
  self,
  whole: Entry,
  left: Entry,
  right: Entry,
  entry: Entry,
  lists: Lists,
  edit budget: Budget,
) -> List<Number> {
  if entry == whole {
    return @wholes(lists[whole], lists[left], lists[right], edit budget)
  }

  @parts(lists[entry], lists[if entry == left { right } else { left }], lists[whole], edit budget)
}

// This and `parts` run through the shorter of the other two lists, and look up the longer.
fn Join.wholes(
  self,
  pool: [Number],
  lefts: [Number],
  rights: [Number],
  edit budget: Budget,
) -> List<Number> {
  (few, many) = if lefts.size <= rights.size { (lefts, rights) } else { (rights, lefts) }
  with_third(pool, few, many, edit budget, (whole, part) => @other_part(whole, part))
}

fn Join.parts(
  self,
  pool: [Number],
  others: [Number],
  wholes: [Number],
  edit budget: Budget,
) -> List<Number> {
  if others.size <= wholes.size {
    with_third(pool, others, wholes, edit budget, (part, other) => @whole(part, other))
  } else {
    with_third(pool, wholes, others, edit budget, (part, whole) => @other_part(whole, part))
  }
}

// Keeps the numbers that lead, with some partner, to one of `thirds`.
fn with_third(
  pool: [Number],
  partners: [Number],
  thirds: [Number],
  edit budget: Budget,
  third: fn(Number, Number) -> Int,
) -> List<Number> {
  wanted = Set.of(thirds.map(number => Int(number)))
  var kept = List<Number>()
  for number in pool {
    found_at = partners.find_where(partner => wanted.has(third(number, partner)))
    budget.spend(found_at else partners.size)
    if found_at is not none { kept.push(number) }
  }

  kept
}
