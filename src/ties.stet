// The clues and the crossings, as ties between the answers to entries, and which numbers each tie
// leaves possible. Unlike a reader's worksheet, this takes on lists of any length.
import ./clues { Clue, Link }
import ./decoys { Decoy }
import ./grid { Entry, Filling }
import ./numbers { Number }

// The numbers that each entry could still have.
pub type Lists = Map<Entry, List<Number>>

// An answer for each entry, which only claims use. A filling's agree where they cross.
pub type Answers = filled(Filling) | apart(Decoy)

pub spec fn Answers.to(self, entry: Entry) -> Number {
  match self {
    :filled(filling) => entry.read(filling)
    :apart(decoy) => decoy.answer(entry)
  }
}

// Each listed entry's answer is in its list, and has the right number of digits.
pub spec fn Answers.are_in(self, lists: Lists) -> Bool {
  every entry, list in lists {
    list.has(@to(entry)) and entry.lowest() <= @to(entry) <= entry.highest()
  }
}

pub spec fn Answers.keep(self, tie: Tie) -> Bool {
  match tie {
    :clue(clue) => clue.holds(entry => @to(entry))
    :crossing(one, other) => one.digit(@to(one.entry)) == other.digit(@to(other.entry))
  }
}

// One of an entry's squares.
pub data Spot { entry: Entry, place: Int } where 0 <= place < entry.length

fn Spot.square(self) -> Int { @entry.square(@place) }
fn Spot.digit(self, number: Number) -> Int { @entry.digit(number, @place) }

pub type Tie = clue(Clue) | crossing(Spot, Spot)

pub fn Tie.entries(self) -> List<Entry> {
  match self {
    :clue(clue) => clue.entries()
    :crossing(one, other) => [one.entry, other.entry]
  }
}

pub fn crossings(entries: [Entry]) -> List<Tie> {
  claim every filling: Filling {
    every tie in result { Answers.filled(filling).keep(tie) }
  }

  spots = entries.flat_map(entry => List.filled_by(entry.length, place => Spot { entry, place }))
  var found = List<Tie>()
  for at, spot in spots {
    invariant every tie in found {
      tie is :crossing(one, other) and one.square() == other.square()
    }

    if spots[..at].first_where(other => other.square() == spot.square()) is some(other) {
      found.push(:crossing(other, spot))
    }
  }

  found
}

// How many more numbers may be looked at. Counting them makes a search end at the same point on
// every machine.
pub data Budget { left: Int }

pub type OutOfBudget {}

pub fn Budget.spend(edit self, count: Int) {
  @left -= count
  if @left < 0 { fail OutOfBudget {} }
}

// Returns the numbers in an entry's list with which the tie can hold, given the other lists.
pub fn Tie.sift(self, entry: Entry, lists: Lists, edit budget: Budget) -> List<Number> {
  require @entries().has(entry)

  // It never strikes out a number that could be the answer.
  claim every answers: Answers {
    if succeeds and answers.are_in(lists) and answers.keep(self) { result.has(answers.to(entry)) }
  }

  budget.spend(@entries().sum(tied => lists[tied].size))
  match self {
    :clue(clue) => sift_by_clue(clue, entry, lists, edit budget)
    :crossing(one, other) => {
      (here, there) = if one.entry == entry { (one, other) } else { (other, one) }
      matching(
        lists[entry],
        own => here.digit(own),
        lists[there.entry],
        given => there.digit(given),
      )
    }
  }
}

fn sift_by_clue(clue: Clue, entry: Entry, lists: Lists, edit budget: Budget) -> List<Number> {
  require clue.entries().has(entry)
  claim every answers: Answers {
    if succeeds and answers.are_in(lists) and answers.keep(:clue(clue)) {
      result.has(answers.to(entry))
    }
  }

  own = clue.entry
  match clue.rule {
    :alone(property) => lists[own].filter(number => property.holds(number))
    :linked(:multiple, other) => sift_multiple(own, other, entry, lists, edit budget)
    :linked(:factor, other) => sift_multiple(other, own, entry, lists, edit budget)
    :linked(link, other) if entry == own => matching(
      lists[own],
      number => own_side(link, number),
      lists[other],
      given => other_side(link, given),
    )
    :linked(link, other) => matching(
      lists[other],
      given => other_side(link, given),
      lists[own],
      number => own_side(link, number),
    )
    :combined(:sum, left, right) => Join.sum.sift(own, left, right, entry, lists, edit budget)
    :combined(:difference, left, right) =>
      Join.sum.sift(left, own, right, entry, lists, edit budget)
    :combined(:product, left, right) =>
      Join.product.sift(own, left, right, entry, lists, edit budget)
  }
}

// Keeps the numbers whose key is also some partner's.
fn matching(
  pool: [Number],
  key: fn(Number) -> Int,
  partners: [Number],
  partner_key: fn(Number) -> Int,
) -> List<Number> {
  claim every number in pool {
    every partner in partners {
      if key(number) == partner_key(partner) { result.has(number) }
    }
  }

  var keys = Set<Int>()
  for partner in partners { keys.add(partner_key(partner)) }
  pool.filter(number => keys.has(key(number)))
}

// Every link but a multiple or a factor is an equation with one entry on each side, so it can be
// tested without trying every pair.
fn own_side(link: Link, number: Number) -> Int {
  match link {
    :divided_by(divisor) => number * divisor
    :rearranged => numbers.digit_tally(number)
    :square_root => number * number
    else => number
  }
}

fn other_side(link: Link, other: Number) -> Int {
  match link {
    :times(multiplier) => multiplier * other
    :plus(amount) => other + amount
    :minus(amount) => other - amount
    :digit_sum => numbers.digit_sum(other)
    :digit_product => numbers.digit_product(other)
    :reversed => numbers.reversed(other)
    :rearranged => numbers.digit_tally(other)
    :squared => other * other
    :divided_by(_) | :square_root => other
    :multiple | :factor => panic("that link isn't an equation")
  }
}

// A multiple is the product of its factor and some quotient.
fn sift_multiple(
  multiple: Entry,
  factor: Entry,
  entry: Entry,
  lists: Lists,
  edit budget: Budget,
) -> List<Number> {
  require entry == multiple or entry == factor
  claim every answers: Answers {
    if succeeds
        and answers.are_in(lists)
        and numbers.is_multiple(answers.to(multiple), answers.to(factor)) {
      result.has(answers.to(entry))
    }
  }

  quotients = numbers.span(1, multiple.highest() / factor.lowest())
  prove every answers: Answers {
    if answers.are_in(lists)
        and lists.has(multiple)
        and lists.has(factor)
        and numbers.is_multiple(answers.to(multiple), answers.to(factor)) {
      quotients.has(answers.to(multiple) / answers.to(factor))
        and answers.to(multiple) == answers.to(factor) * (answers.to(multiple) / answers.to(factor))
    }
  }

  budget.spend(quotients.size)
  if entry == multiple {
    Join.product.wholes(lists[multiple], lists[factor], quotients, edit budget)
  } else {
    Join.product.parts(lists[factor], quotients, lists[multiple], edit budget)
  }
}

// How two parts make a whole. Any two of the three numbers give the third.
type Join = sum | product

fn Join.whole(self, part: Number, other_part: Number) -> Int {
  if self is :sum { part + other_part } else { part * other_part }
}

// Returns 0, which is in no list, if the part doesn't divide a product.
fn Join.other_part(self, whole: Number, part: Number) -> Int {
  if self is :sum { whole - part } else if whole % part == 0 { whole / part } else { 0 }
}

fn Join.sift(
  self,
  whole: Entry,
  left: Entry,
  right: Entry,
  entry: Entry,
  lists: Lists,
  edit budget: Budget,
) -> List<Number> {
  require entry == whole or entry == left or entry == right
  claim every answers: Answers {
    if succeeds
        and answers.are_in(lists)
        and answers.to(whole) == @whole(answers.to(left), answers.to(right)) {
      result.has(answers.to(entry))
    }
  }

  if entry == whole {
    return @wholes(lists[whole], lists[left], lists[right], edit budget)
  }

  @parts(lists[entry], lists[if entry == left { right } else { left }], lists[whole], edit budget)
}

// This and `parts` run through the shorter of the other two lists, and look up the longer.
fn Join.wholes(
  self,
  pool: [Number],
  lefts: [Number],
  rights: [Number],
  edit budget: Budget,
) -> List<Number> {
  claim every left in lefts {
    every right in rights {
      every whole in pool {
        if succeeds and left > 0 and right > 0 and whole == @whole(left, right) {
          result.has(whole)
        }
      }
    }
  }

  (few, many) = if lefts.size <= rights.size { (lefts, rights) } else { (rights, lefts) }
  with_third(pool, few, many, edit budget, (whole, part) => @other_part(whole, part))
}

fn Join.parts(
  self,
  pool: [Number],
  others: [Number],
  wholes: [Number],
  edit budget: Budget,
) -> List<Number> {
  claim every part in pool {
    every other in others {
      every whole in wholes {
        if succeeds and part > 0 and whole == @whole(part, other) { result.has(part) }
      }
    }
  }

  if others.size <= wholes.size {
    with_third(pool, others, wholes, edit budget, (part, other) => @whole(part, other))
  } else {
    with_third(pool, wholes, others, edit budget, (part, whole) => @other_part(whole, part))
  }
}

// Keeps the numbers that lead, with some partner, to one of `thirds`.
fn with_third(
  pool: [Number],
  partners: [Number],
  thirds: [Number],
  edit budget: Budget,
  third: fn(Number, Number) -> Int,
) -> List<Number> {
  claim every number in pool {
    every partner in partners {
      every known in thirds {
        if succeeds and third(number, partner) == known { result.has(number) }
      }
    }
  }

  wanted = Set.of(thirds.map(number => Int(number)))
  var kept = List<Number>()
  for number in pool {
    found_at = partners.find_where(partner => wanted.has(third(number, partner)))
    budget.spend(found_at else partners.size)
    if found_at is not none { kept.push(number) }
  }

  kept
}
