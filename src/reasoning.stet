// What makes an order of attack right. Only claims use this. It's stated of the steps alone, as the
// key prints them, so that it owes nothing to the worksheet that works them out.
import ./clues { Clue }
import ./grid { Entry, Filling }
import ./numbers { Digit, Number }
import ./worksheet { Move, Step }

// Each step follows from those before it, and none has too many pairs to try.
pub spec fn is_sound(entries: [Entry], steps: [Step], limit: Int) -> Bool {
  opaque
  last = steps.last() else return true
  earlier = steps[..steps.size - 1]
  is_sound(entries, earlier, limit)
    and follows(entries, earlier, last)
    and has_few_pairs(earlier, last.move, limit)
}

// The step is just what a reader would do next, having taken the `earlier` ones.
pub spec fn follows(entries: [Entry], earlier: [Step], step: Step) -> Bool {
  has_right_list(earlier, step)
    and uses_known_digits(entries, earlier, step.move.entry, step.pattern)
    and counts_triangular_numbers(step)
    and keeps_what_fits(entries, earlier, step)
}

// A new list has the numbers that fit the pattern and the clue. Any other is as it was left.
pub spec fn has_right_list(earlier: [Step], step: Step) -> Bool {
  if step.starts_list {
    not is_started(earlier, step.move.entry) and every number: Number {
      step.listed.has(number)
        == (is_like(number, step.pattern) and move_allows(earlier, step.move, number))
    }
  } else {
    is_started(earlier, step.move.entry) and step.listed == list_after(earlier, step.move.entry)
  }
}

// A digit of the pattern is never a guess.
pub spec fn uses_known_digits(
  entries: [Entry],
  earlier: [Step],
  entry: Entry,
  pattern: [Digit?],
) -> Bool {
  pattern.size == entry.length and every place in 0..entry.length {
    if pattern[place] is some(known) {
      every digit in 0..10 {
        could_hold(entries, earlier, entry.square(place), digit) == (digit == known)
      }
    }
  }
}

// A reader can't skip to the triangular numbers that have some digit after a blank. So a new list
// of them isn't shortened by one, and has all that the reader must run through.
pub spec fn counts_triangular_numbers(step: Step) -> Bool {
  if step.starts_list and step.move.clue is some(clue) and clue.rule is :alone(:triangular) {
    every place in 1..step.pattern.size {
      if step.pattern[place - 1] is none { step.pattern[place] is none }
    }
  } else {
    true
  }
}

// A candidate is struck out just if the clue or a crossing rules it out.
pub spec fn keeps_what_fits(entries: [Entry], earlier: [Step], step: Step) -> Bool {
  entry = step.move.entry
  every number: Number {
    step.kept.has(number)
      == (step.listed.has(number)
        and move_allows(earlier, step.move, number)
        and every place in 0..entry.length {
          could_hold(entries, earlier, entry.square(place), entry.digit(number, place))
        })
  }
}

// The numbers of candidates that a clue's other entries have multiply to no more than the limit.
pub spec fn has_few_pairs(earlier: [Step], move: Move, limit: Int) -> Bool {
  if move.clue is some(clue) and clue.rule is :combined(_, left, right) {
    count_of(earlier, move, clue.entry) * count_of(earlier, move, left)
        * count_of(earlier, move, right)
      <= limit
  } else {
    true
  }
}

spec fn count_of(earlier: [Step], move: Move, entry: Entry) -> Int {
  if entry == move.entry { 1 } else { list_after(earlier, entry).size }
}

// Each of the entry's squares is settled by some step, with the filling's digit.
pub spec fn fills(steps: [Step], entry: Entry, filling: Filling) -> Bool {
  every place in 0..entry.length {
    any step in steps {
      settles(step, entry.square(place), filling[entry.square(place)])
    }
  }
}

// After this step, every candidate that's left has that digit in that square.
pub spec fn settles(step: Step, square: Int, digit: Int) -> Bool {
  place = place_of(step.move.entry, square) else return false
  step.kept.size > 0 and every number in step.kept { step.move.entry.digit(number, place) == digit }
}

// A square comes down to one digit only by a step that settles it.
pub proof fn known_digit_was_settled(entries: [Entry], steps: [Step], square: Int, known: Int) {
  require 0 <= known < 10
  require every digit in 0..10 {
    could_hold(entries, steps, square, digit) == (digit == known)
  }

  claim any step in steps { settles(step, square, known) }

  last = steps.last() else {
    prove could_hold(entries, steps, square, 1) and could_hold(entries, steps, square, 2)
    return
  }

  if place_of(last.move.entry, square) is none {
    known_digit_was_settled(entries, steps[..steps.size - 1], square, known)
  }
}

pub spec fn is_started(steps: [Step], entry: Entry) -> Bool {
  any step in steps { step.move.entry == entry }
}

// The candidates that the latest step on an entry kept.
pub spec fn list_after(steps: [Step], entry: Entry) -> [Number] {
  last = steps.last() else return []
  if last.move.entry == entry { last.kept } else { list_after(steps[..steps.size - 1], entry) }
}

// The latest list to pass through the square has the digit there. If there's been none, the square
// could hold anything but a zero at the start of an entry.
pub spec fn could_hold(entries: [Entry], steps: [Step], square: Int, digit: Int) -> Bool {
  last = steps.last() else return digit != 0 or every entry in entries { entry.first != square }
  entry = last.move.entry
  place =
    place_of(entry, square) else return could_hold(entries, steps[..steps.size - 1], square, digit)
  any number in last.kept { entry.digit(number, place) == digit }
}

pub spec fn place_of(entry: Entry, square: Int) -> Int? {
  claim if result is some(place) { 0 <= place < entry.length and entry.square(place) == square }
  claim every place in 0..entry.length {
    if entry.square(place) == square { result == place }
  }

  if square == entry.square(0) { return 0 }
  if square == entry.square(1) { return 1 }
  if entry.length > 2 and square == entry.square(2) { return 2 }
  if entry.length > 3 and square == entry.square(3) { return 3 }
  none
}

// The number has a digit for each place of the pattern, agrees with it, and has no zero in front.
pub spec fn is_like(number: Int, pattern: [Digit?]) -> Bool {
  if pattern.size == 0 { return number == 0 }
  number > 0
    and (if pattern[pattern.size - 1] is some(known) { number % 10 == known } else { true })
    and is_like(number / 10, pattern[..pattern.size - 1])
}

pub spec fn move_allows(earlier: [Step], move: Move, number: Number) -> Bool {
  if move.clue is some(clue) { clue_allows(earlier, clue, move.entry, number) } else { true }
}

// The clue could hold with `number` in `entry`, and a candidate in each of its other entries.
pub spec fn clue_allows(earlier: [Step], clue: Clue, entry: Entry, number: Number) -> Bool {
  opaque
  owns = choices(earlier, clue.entry, entry, number)
  match clue.rule {
    :alone(property) => any own in owns { property.holds(own) }
    :linked(link, other) => any own in owns {
      any given in choices(earlier, other, entry, number) { link.holds(own, given) }
    }
    :combined(operation, left, right) => any own in owns {
      any a in choices(earlier, left, entry, number) {
        any b in choices(earlier, right, entry, number) { operation.holds(own, a, b) }
      }
    }
  }
}

spec fn choices(earlier: [Step], asked: Entry, entry: Entry, number: Number) -> [Number] {
  if asked == entry { [number] } else { list_after(earlier, asked) }
}
