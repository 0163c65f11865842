// The reader's scratch paper: a list of candidates for each entry that's been started, and the
// digits that are still possible in each square. It never sees the answers.
import ./clues { Clue }
import ./grid { Entry, Filling, Square }
import ./numbers { Digit, Number }
import ./reasoning

// Says of each digit whether a square could still hold it.
pub type Marks = [Bool; 10]

// Returns the digit that the reader has written in, once it's the only one left.
pub fn written(marks: Marks) -> Digit? {
  claim if result is some(known) {
    every digit in 0..10 { marks[digit] == (digit == known) }
  }

  if marks.count(is_possible => is_possible) == 1 { marks.find(true) } else { none }
}

// Something for the reader to try: work on this entry, with its crossings and perhaps a clue. The
// clue may be another entry's that mentions this one, which is then used backward.
pub data Move { entry: Entry, clue: Clue? }

// What comes of a move.
pub data Step {
  move: Move,
  starts_list: Bool,
  marks: List<Marks>,     // The marks in the entry's squares beforehand.
  pattern: List<Digit?>,  // The written digits that a new list has to fit.
  listed: List<Number>,   // The new list, or the one that the entry already had.
  fitting: List<Number>,  // Those that the clue allows.
  kept: List<Number>,     // Those that the crossings allow as well.
}

pub type Worksheet {
  lists: Map<Entry, List<Number>>,
  marks: [Marks; grid.square_count],
  pub readonly entries: ProofOnly<List<Entry>>,
  pub readonly history: ProofOnly<List<Step>>,
}
  // It holds just what the steps so far have shown.
  claim every entry: Entry { @lists.has(entry) == reasoning.is_started(@history, entry) }
  claim every entry, list in @lists { list == reasoning.list_after(@history, entry) }
  claim every square in 0..grid.square_count {
    every digit in 0..10 {
      @marks[square][digit] == reasoning.could_hold(@entries, @history, square, digit)
    }
  }

// Nothing on the worksheet rules this filling out.
pub spec fn Worksheet.allows(self, filling: Filling) -> Bool {
  (every square in 0..grid.square_count { @marks[square][filling[square]] })
    and every entry, list in @lists { list.has(entry.read(filling)) }
}

// The filling keeps the rules that the move relies on.
pub spec fn Move.is_valid_for(self, filling: Filling) -> Bool {
  filling[@entry.first] != 0 and if @clue is some(clue) { clue.is_true_of(filling) }
}

// All that the reader knows at first is that no entry begins with zero.
pub fn Worksheet.new(entries: [Entry]) -> Worksheet {
  claim every filling: Filling {
    if every entry in entries { filling[entry.first] != 0 } { result.allows(filling) }
  }

  claim result.entries == entries and result.history.is_empty()

  var marks: [Marks; grid.square_count] = [[true; 10]; grid.square_count]
  for entry in entries { marks[entry.first][0] = false }
  Worksheet { lists: Map(), marks, entries: proof_only(entries), history: proof_only([]) }
}

// Works out where a move leads. Returns none if its clue needs an entry that has no list yet, or if
// it would take more than `limit` candidates.
pub fn Worksheet.consider(self, move: Move, limit: Size) -> Step? {
  claim if result is some(step) {
    step.move == move and step.kept.size <= step.fitting.size <= step.listed.size <= limit
  }

  claim if result is some(step) { reasoning.follows(@entries, @history, step) }
  claim if result is not none { reasoning.has_few_pairs(@history, move, limit) }

  // A step never strikes out a number that could be the answer.
  claim every filling: Filling {
    if result is some(step) and @allows(filling) and move.is_valid_for(filling) {
      step.kept.has(move.entry.read(filling))
    }
  }

  entry = move.entry
  pattern = @pattern(move)
  earlier: read List<Number>? = @lists.get(entry)
  var fitting = if earlier is some(list) { copy list } else { numbers_like(pattern) }
  if move.clue is some(clue) { fitting = try @sift(entry, fitting, clue, limit) }
  if fitting.size > limit or (earlier?.size else 0) > limit { return none }

  Step {
    move,
    starts_list: earlier is none,
    marks: entry.squares().map(square => @marks[square]),
    pattern,
    listed: if earlier is some(list) { copy list } else { copy fitting },
    kept: fitting.filter(number => @has_room_for(entry, number)),
    fitting,
  }
}

// Keeps a step's list, and rubs out the digits that none of its numbers has.
pub fn Worksheet.record(edit self, step: Step) {
  claim every filling: Filling {
    if (old self).allows(filling) and step.kept.has(step.move.entry.read(filling)) {
      @allows(filling)
    }
  }

  claim @entries == old @entries and @history == old @history + [step]

  entry = step.move.entry
  mark_squares(edit @marks, entry, step.kept)
  @lists[entry] = step.kept
  @history = proof_only(@history + [step])
}

fn mark_squares(edit marks: [Marks; grid.square_count], entry: Entry, list: [Number]) {
  claim every square in 0..grid.square_count {
    marks[square]
      == if reasoning.place_of(entry, square) is some(place) {
        digits_at(entry, place, list)
      } else {
        (old marks)[square]
      }
  }

  for place in 0..entry.length {
    invariant every square in 0..grid.square_count {
      marks[square]
        == if reasoning.place_of(entry, square) is some(done) and done < place {
          digits_at(entry, done, list)
        } else {
          (old marks)[square]
        }
    }

    marks[entry.square(place)] = digits_at(entry, place, list)
  }
}

fn digits_at(entry: Entry, place: Int, list: [Number]) -> Marks {
  require 0 <= place < entry.length
  claim every digit in 0..10 {
    result[digit] == any number in list { entry.digit(number, place) == digit }
  }

  var marks: Marks = [false; 10]
  for number in list { marks[entry.digit(number, place)] = true }
  marks
}

pub fn Worksheet.options(self, square: Square) -> Int {
  @marks[square].count(is_possible => is_possible)
}

pub fn Worksheet.is_settled(self, entry: Entry) -> Bool {
  claim every one: Filling {
    every other: Filling {
      if result and @allows(one) and @allows(other) { entry.read(one) == entry.read(other) }
    }
  }

  claim every filling: Filling {
    if result and @allows(filling) { reasoning.fills(@history, entry, filling) }
  }

  for place in 0..entry.length {
    known = written(@marks[entry.square(place)]) else return false
    proof reasoning.known_digit_was_settled(@entries, @history, entry.square(place), known)
  }

  true
}

// Returns the written digits that spare the reader some listing.
fn Worksheet.pattern(self, move: Move) -> List<Digit?> {
  claim result.size == move.entry.length
  claim every place, digit in result {
    digit is none or digit == written(@marks[move.entry.square(place)])
  }

  digits = move.entry.squares().map(square => written(@marks[square]))
  clue = move.clue else return digits
  first_blank = digits.find_where(digit => digit is none) else return digits
  last_unused = match clue.rule.help() {
    :any_digits => return digits
    :digits_at_ends => digits.find_last_where(digit => digit is none) else return digits
    :digits_at_start => digits.size - 1
  }

  List.filled_by(digits.size, place => if first_blank <= place <= last_unused {
    none
  } else {
    digits[place]
  })
}

spec fn digit_in(entry: Entry, filling: Filling, place: Int) -> Int {
  filling.get(entry.first + place * entry.direction.stride) else 0
}

spec fn fits(pattern: [Digit?], entry: Entry, filling: Filling) -> Bool {
  pattern.size == entry.length
    and digit_in(entry, filling, 0) != 0
    and every place, digit in pattern {
      if digit is some(known) { known == digit_in(entry, filling, place) }
    }
}

// The number that the entry's first `count` digits make.
spec fn stem(entry: Entry, filling: Filling, count: Int) -> Int {
  if count <= 0 {
    0
  } else {
    10 * stem(entry, filling, count - 1) + digit_in(entry, filling, count - 1)
  }
}

// Returns every number that fits the pattern. None begins with zero.
fn numbers_like(pattern: [Digit?]) -> List<Number> {
  claim every number: Number { result.has(number) == reasoning.is_like(number, pattern) }
  claim every entry: Entry {
    every filling: Filling {
      if fits(pattern, entry, filling) { result.has(entry.read(filling)) }
    }
  }

  var pool: List<Number> = [0]
  for place, known in pattern {
    invariant every number: Number {
      pool.has(number) == reasoning.is_like(number, pattern[..place])
    }

    invariant every entry: Entry {
      every filling: Filling {
        if fits(pattern, entry, filling) { pool.has(stem(entry, filling, place)) }
      }
    }

    low = max(known else 0, if place == 0 { 1 } else { 0 })
    pool = numbers.with_another_digit(pool, low, known else 9)
  }

  pool
}

pub fn Worksheet.has_room_for(self, entry: Entry, number: Number) -> Bool {
  claim result
    == every place in 0..entry.length { @marks[entry.square(place)][entry.digit(number, place)] }

  for place in 0..entry.length {
    if not @marks[entry.square(place)][entry.digit(number, place)] { return false }
  }

  true
}

// Returns the numbers in `pool` with which the clue could hold. A clue that joins three entries has
// the reader try pairs from two lists, and those count against the limit too.
fn Worksheet.sift(self, entry: Entry, pool: [Number], clue: Clue, limit: Size) -> List<Number>? {
  claim if result is some(fitting) { fitting.size <= pool.size }
  claim if result is some(fitting) {
    every number: Number {
      fitting.has(number)
        == (pool.has(number) and reasoning.clue_allows(@history, clue, entry, number))
    }
  }

  claim if result is not none {
    reasoning.has_few_pairs(@history, Move { entry, clue }, limit)
  }

  claim every filling: Filling {
    if result is some(fitting)
        and @allows(filling)
        and clue.is_true_of(filling)
        and pool.has(entry.read(filling)) {
      fitting.has(entry.read(filling))
    }
  }

  match clue.rule {
    :alone(property) if entry == clue.entry => pool.filter(number => property.holds(number))
    :linked(link, other) if entry == clue.entry =>
      with_partner(pool, try @lists.get(other), (own, given) => link.holds(own, given))
    :linked(link, other) if entry == other =>
      with_partner(pool, try @lists.get(clue.entry), (given, own) => link.holds(own, given))
    :combined(operation, left, right) if entry == clue.entry =>
      @with_pair(pool, left, right, limit, (own, a, b) => operation.holds(own, a, b))
    :combined(operation, left, right) if entry == left =>
      @with_pair(pool, clue.entry, right, limit, (a, own, b) => operation.holds(own, a, b))
    :combined(operation, left, right) if entry == right =>
      @with_pair(pool, clue.entry, left, limit, (b, own, a) => operation.holds(own, a, b))
    else => none
  }
}

fn with_partner(
  pool: [Number],
  partners: [Number],
  holds: fn(Number, Number) -> Bool,
) -> List<Number> {
  pool.filter(number => partners.any(partner => holds(number, partner)))
}

fn Worksheet.with_pair(
  self,
  pool: [Number],
  first: Entry,
  second: Entry,
  limit: Size,
  holds: fn(Number, Number, Number) -> Bool,
) -> List<Number>? {
  claim if result is some(fitting) {
    every number: Number {
      fitting.has(number)
        == (pool.has(number) and any a in reasoning.list_after(@history, first) {
          any b in reasoning.list_after(@history, second) { holds(number, a, b) }
        })
    }
  }

  claim if result is not none {
    reasoning.list_after(@history, first).size * reasoning.list_after(@history, second).size
      <= limit
  }

  firsts = try @lists.get(first)
  seconds = try @lists.get(second)
  if firsts.size * seconds.size > limit { return none }
  pool.filter(number => firsts.any(a => seconds.any(b => holds(number, a, b))))
}
