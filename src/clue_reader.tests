import ./clues { Operation }
import ./helpers { entry_named, grid_of }

// 1 Across has four digits, 3 Across and 1 Down have three, and 2 Down has two.
fn shape() -> Grid { grid_of(["0000", "0##0", "000#", "####"]) }

fn named(name: Str) -> Entry { entry_named(shape(), name) }

// Reads a clue to 3 Across, and returns it as it would be printed, or else the reason.
fn reworded(text: Str) -> Text {
  read(named("3 Across"), words_of(text), shape()).wording() catch e { e.reason }
}

fn expect_reads_back(rule: Rule) {
  clue = Clue { entry: named("3 Across"), rule }
  expect read(clue.entry, words_of(clue.wording()), shape()) == clue
}

test "every wording reads back as the clue that it was made from" (
  property: Property,
  link: Link,
  operation: Operation,
) {
  expect_reads_back(:alone(property))
  expect_reads_back(:linked(link, named("1 Down")))
  expect_reads_back(:combined(operation, named("1 Across"), named("2 Down")))
  expect_reads_back(:combined(operation, named("2 Down"), named("1 Across")))
}

test "a wording reads back with every multiplier, divisor and base" {
  small = each(2..10)
  expect_reads_back(:alone(:power_of(small)))
  expect_reads_back(:linked(each(Link.times(small), :divided_by(small)), named("2 Down")))
}

test reworded {
  "  a   FIBONACCI\tnumber "          => "A Fibonacci number"
  "the digits of 1 DOWN , rearranged" => "The digits of 1 Down, rearranged"
  "1 Across divided by 2"             => "Half of 1 Across"
  "1 Across plus 0"                   => "1 Across plus 0"
  "A multiple of 9999"                => "A multiple of 9999"
}

test "other words are refused" {
  text = each(
    "",
    "A square.",
    "A square number",
    "A multiple of N",
    "Twice E",
    "A multiple of -3",
    "A multiple of 1,000",
    "Two times 1 Down",
    "3 times 1 Down",
    "1 Down times 3",
    "1 Down divided by 2 Down",
    "1 Down plus 2 Down plus 1 Across",
  )

  expect reworded(text) == "that isn't one of the wordings for a clue"
}

test "a number that's out of range is refused" {
  for text in ["A power of 1", "A power of 10", "1 Down divided by 0", "1 Down divided by 10"] {
    expect reworded(text) == "a power's base or a divisor has to be from 2 to 9"
  }

  for text in ["A multiple of 10000", "1 Down minus 99999999999999999999"] {
    expect reworded(text) == "a number has to be from 0 to 9999"
  }
}

test "a clue has to mention the right entries" {
  expect reworded("Twice 2 Across") == "the grid has no 2 Across"
  for text in ["Twice 3 Across", "1 Down plus 3 Across", "1 Down times 1 Down"] {
    expect reworded(text) == "a clue can't mention its own entry, or the same one twice"
  }

  expect reworded("2 Down written backward") == "3 Across and 2 Down need to be of equal length"
  expect reworded("The digits of 1 Across, rearranged")
    == "3 Across and 1 Across need to be of equal length"
}
