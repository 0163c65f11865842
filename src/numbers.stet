// The arithmetic that clues talk about.

pub type Digit = Int where 0 <= it <= 9

// Anything that an entry, which has four squares at most, can hold.
pub type Number = Int where 0 <= it <= 9999

pub fn is_square(number: Number) -> Bool {
  claim result == any root in 0..100 { root * root == number }

  root = number.isqrt()
  root * root == number
}

pub fn is_cube(number: Number) -> Bool {
  claim result == any root in 0..22 { root * root * root == number }

  for root in 0..22 {
    if root * root * root == number { return true }
  }

  false
}

pub fn is_triangular(number: Number) -> Bool {
  root = (8 * number + 1).isqrt()
  root * root == 8 * number + 1
}

pub fn is_prime(number: Number) -> Bool {
  if number < 2 { return false }
  for factor in 2..number.isqrt() + 1 {
    if number % factor == 0 { return false }
  }

  true
}

pub fn is_fibonacci(number: Number) -> Bool {
  var term = 0, next = 1
  while term < number {
    following = term + next
    term = next
    next = following
  }

  term == number
}

pub fn is_power(number: Number, base: Number) -> Bool {
  require base >= 2

  var power = 1
  while power < number { power *= base }
  power == number
}

pub fn is_multiple(number: Number, factor: Number) -> Bool {
  if factor == 0 { number == 0 } else { number % factor == 0 }
}

pub fn digit_sum(number: Number) -> Int {
  number / 1000 + number / 100 % 10 + number / 10 % 10 + number % 10
}

pub fn digit_product(number: Number) -> Int {
  var product = number % 10, rest = number / 10
  while rest > 0 {
    product *= rest % 10
    rest /= 10
  }

  product
}

// Zeros that end up in front are dropped, so 120 gives 21.
pub fn reversed(number: Number) -> Int {
  var backward = 0, rest: Int = number
  while rest > 0 {
    backward = 10 * backward + rest % 10
    rest /= 10
  }

  backward
}

pub fn have_same_digits(a: Number, b: Number) -> Bool { digit_tally(a) == digit_tally(b) }

// Counts how often each digit appears, in three bits for each.
pub fn digit_tally(number: Number) -> Int {
  var tally = 0, rest: Int = number
  while rest > 0 {
    tally += 1 << (3 * (rest % 10))
    rest /= 10
  }

  tally
}

// Returns the numbers from `low` to `high`, in order.
pub fn span(low: Number, high: Number) -> List<Number> {
  claim every number: Number { result.has(number) == (low <= number <= high) }

  List.filled_by(high - low + 1, i => low + i)
}

// Returns each stem followed by each digit from `low` to `high`.
pub fn with_another_digit(stems: [Number], low: Digit, high: Digit) -> List<Number> {
  claim every stem in stems {
    every digit in low..high + 1 { result.has(10 * stem + digit) }
  }

  claim every number in result { stems.has(number / 10) and low <= number % 10 <= high }

  var numbers = List<Number>()
  for stem in stems {
    for digit in low..high + 1 { numbers.push(10 * stem + digit) }
  }

  numbers
}
