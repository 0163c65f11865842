// There are few enough numbers to try them all.

fn all_where(is_wanted: fn(Number) -> Bool) -> List<Int> {
  var found = List<Int>()
  for number in 1..10_000 {
    if is_wanted(number) { found.push(number) }
  }

  found
}

fn digits_of(number: Int) -> List<Int> { "{number}".bytes.map(byte => Int(byte) - 48) }

test "squares, cubes and triangular numbers" {
  expect all_where(n => is_square(n)) == List.filled_by(99, i => (i + 1).pow(2))
  expect all_where(n => is_cube(n)) == List.filled_by(21, i => (i + 1).pow(3))
  expect all_where(n => is_triangular(n)) == List.filled_by(140, i => (i + 1) * (i + 2) / 2)
}

test "primes match a sieve" {
  var is_struck = List.filled(10_000, false)
  for factor in 2..10_000 {
    for times in 2..=9999 / factor { is_struck[factor * times] = true }
  }

  expect all_where(n => is_prime(n)) == all_where(n => n > 1 and not is_struck[n])
  expect all_where(n => is_prime(n)).size == 1229
}

test "Fibonacci numbers, powers and multiples" {
  expect all_where(n => is_fibonacci(n))
    == [1, 2, 3, 5, 8, 13, 21, 34, 55, 89, 144, 233, 377, 610, 987, 1597, 2584, 4181, 6765]
  expect all_where(n => is_power(n, 3)) == [1, 3, 9, 27, 81, 243, 729, 2187, 6561]
  expect all_where(n => is_power(n, 2)) == List.filled_by(14, i => 1 << i)
  expect all_where(n => is_multiple(n, 3000)) == [3000, 6000, 9000]
  expect all_where(n => is_multiple(n, 0)).is_empty()
}

test "digit arithmetic matches the written number" {
  for number in 1..10_000 {
    var product = 1
    for digit in digits_of(number) { product *= digit }
    expect digit_product(number) == product
    expect digit_sum(number) == digits_of(number).sum()
    expect "{number}".bytes.reversed().to_int() == reversed(number)
  }
}

test "rearrangements keep each digit as often as it appears" {
  model: Number = each(12, 100, 1123, 7777, 9080)
  expect all_where(n => have_same_digits(n, model))
    == all_where(n => digits_of(n).sorted() == digits_of(model).sorted())
}

test "two numbers have the same tally just if they have the same digits" {
  var tallies = Map<List<Int>, Int>()
  for number in 1..10_000 {
    expect tallies.get_or_insert(digits_of(number).sorted(), digit_tally(number))
      == digit_tally(number)
  }

  expect Set.of(tallies.values()).size == tallies.size
}
