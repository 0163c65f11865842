// What each clue means, and how it's worded.
//
// Where a reader could take a clue in two ways, the wider one is used here: a number is a multiple,
// a factor and a rearrangement of itself. So a filling that's unique here is unique either way.
// But a puzzle whose filling needs a number to be its own rearrangement isn't printed.
import ./grid { Entry, Filling }
import ./numbers { Number }

// A multiplier, a divisor or the base of a power.
pub type Small = Int where 2 <= it <= 9

// Something that's true of a number by itself.
pub type Property =
  | square
  | cube
  | prime
  | triangular
  | fibonacci
  | palindrome
  | power_of(Small)
  | multiple_of(Number)
  | digits_add_to(Number)
  | digits_multiply_to(Number)

pub fn Property.holds(self, number: Number) -> Bool {
  claim never panics
  claim terminates

  match self {
    :square => numbers.is_square(number)
    :cube => numbers.is_cube(number)
    :prime => numbers.is_prime(number)
    :triangular => numbers.is_triangular(number)
    :fibonacci => numbers.is_fibonacci(number)
    :palindrome => numbers.reversed(number) == number
    :power_of(base) => numbers.is_power(number, base)
    :multiple_of(factor) => numbers.is_multiple(number, factor)
    :digits_add_to(total) => numbers.digit_sum(number) == total
    :digits_multiply_to(product) => numbers.digit_product(number) == product
  }
}

fn Property.wording(self) -> Text {
  match self {
    :square => "A square"
    :cube => "A cube"
    :prime => "A prime"
    :triangular => "A triangular number"
    :fibonacci => "A Fibonacci number"
    :palindrome => "A palindrome"
    :power_of(base) => "A power of {base}"
    :multiple_of(factor) => "A multiple of {factor}"
    :digits_add_to(total) => "Its digits add up to {total}"
    :digits_multiply_to(product) => "Its digits multiply to {product}"
  }
}

// How a number is related to one other entry.
pub type Link =
  | times(Small)
  | divided_by(Small)
  | plus(Number)
  | minus(Number)
  | digit_sum
  | digit_product
  | reversed
  | rearranged
  | squared
  | square_root
  | multiple
  | factor

pub fn Link.holds(self, number: Number, other: Number) -> Bool {
  claim never panics
  claim terminates

  match self {
    :times(multiplier) => number == multiplier * other
    :divided_by(divisor) => number * divisor == other
    :plus(amount) => number == other + amount
    :minus(amount) => number == other - amount
    :digit_sum => number == numbers.digit_sum(other)
    :digit_product => number == numbers.digit_product(other)
    :reversed => number == numbers.reversed(other)
    :rearranged => numbers.have_same_digits(number, other)
    :squared => number == other * other
    :square_root => number * number == other
    :multiple => numbers.is_multiple(number, other)
    :factor => numbers.is_multiple(other, number)
  }
}

// Numbers are spelled out where they'd run into a label, as in "Three times 4 Across".
const multipliers: List<Text> = ["Three", "Four", "Five", "Six", "Seven", "Eight", "Nine"]

fn Link.wording(self, other: Str) -> Text {
  match self {
    :times(multiplier) if multiplier == 2 => "Twice {other}"
    :times(multiplier) => "{multipliers[multiplier - 3]} times {other}"
    :divided_by(divisor) if divisor == 2 => "Half of {other}"
    :divided_by(divisor) => "{other} divided by {divisor}"
    :plus(amount) => "{other} plus {amount}"
    :minus(amount) => "{other} minus {amount}"
    :digit_sum => "The digit sum of {other}"
    :digit_product => "The digit product of {other}"
    :reversed => "{other} written backward"
    :rearranged => "The digits of {other}, rearranged"
    :squared => "The square of {other}"
    :square_root => "The square root of {other}"
    :multiple => "A multiple of {other}"
    :factor => "A factor of {other}"
  }
}

// How a number is made from two other entries.
pub table Operation | word: Str {
  sum               | "plus"
  difference        | "minus"
  product           | "times"
}

pub fn Operation.holds(self, number: Number, left: Number, right: Number) -> Bool {
  match self {
    :sum => number == left + right
    :difference => number == left - right
    :product => number == left * right
  }
}

pub type Rule = alone(Property) | linked(Link, Entry) | combined(Operation, Entry, Entry)

// Which of an entry's known digits spare the reader some listing.
pub type Help = any_digits | digits_at_ends | digits_at_start

// Someone who's running through the squares, say, can skip to those that start or end the right
// way. But to find the ones like _2_ they have to list them all, and few can skip to the triangular
// numbers like __31. Any digit helps someone who works from the digits or from another list.
pub fn Rule.help(self) -> Help {
  match self {
    :alone(:triangular) => :digits_at_start
    :alone(:palindrome | :digits_add_to(_) | :digits_multiply_to(_)) => :any_digits
    :alone(_) | :linked(:multiple | :factor, _) => :digits_at_ends
    :linked(_, _) | :combined(_, _, _) => :any_digits
  }
}

pub data Clue { entry: Entry, rule: Rule } where has_distinct_entries(entry, rule)

pub fn has_distinct_entries(entry: Entry, rule: Rule) -> Bool {
  match rule {
    :alone(_) => true
    :linked(_, other) => other != entry
    :combined(_, left, right) => left != entry and right != entry and left != right
  }
}

pub fn Clue.holds(self, answer: fn(Entry) -> Number) -> Bool {
  match @rule {
    :alone(property) => property.holds(answer(@entry))
    :linked(link, other) => link.holds(answer(@entry), answer(other))
    :combined(operation, left, right) =>
      operation.holds(answer(@entry), answer(left), answer(right))
  }
}

pub fn Clue.is_true_of(self, filling: Filling) -> Bool { @holds(entry => entry.read(filling)) }

// Returns the clue's own entry, and then those that it mentions.
pub fn Clue.entries(self) -> List<Entry> {
  match @rule {
    :alone(_) => [@entry]
    :linked(_, other) => [@entry, other]
    :combined(_, left, right) => [@entry, left, right]
  }
}

pub fn Clue.wording(self) -> Text {
  match @rule {
    :alone(property) => property.wording()
    :linked(link, other) => link.wording(other.name())
    :combined(operation, left, right) => "{left.name()} {operation.word} {right.name()}"
  }
}
