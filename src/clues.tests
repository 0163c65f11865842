const own = Entry { label: 1, direction: :across, first: 0, length: 3 }
const left = Entry { label: 4, direction: :across, first: 16, length: 3 }
const right = Entry { label: 7, direction: :down, first: 5, length: 2 }

// Returns the wording, and the first three answers from 10 up when 4 Across is `given` and 7 Down
// is 12.
fn sample(rule: Rule, given: Number = 144) -> Text {
  clue = Clue { entry: own, rule }
  var answers = List<Text>()
  for number in 10..10_000 {
    if clue.holds(entry => if entry == own { number } else if entry == left { given } else { 12 }) {
      answers.push("{number}")
    }
  }

  "{clue.wording()}: {answers.first_items(3).join(" ")}"
}

test "clues that stand alone mean what they say" {
  expect sample(:alone(:square)) == "A square: 16 25 36"
  expect sample(:alone(:cube)) == "A cube: 27 64 125"
  expect sample(:alone(:prime)) == "A prime: 11 13 17"
  expect sample(:alone(:triangular)) == "A triangular number: 10 15 21"
  expect sample(:alone(:fibonacci)) == "A Fibonacci number: 13 21 34"
  expect sample(:alone(:palindrome)) == "A palindrome: 11 22 33"
  expect sample(:alone(:power_of(2))) == "A power of 2: 16 32 64"
  expect sample(:alone(:multiple_of(17))) == "A multiple of 17: 17 34 51"
  expect sample(:alone(:digits_add_to(17))) == "Its digits add up to 17: 89 98 179"
  expect sample(:alone(:digits_multiply_to(35))) == "Its digits multiply to 35: 57 75 157"
}

test "clues that mention another entry mean what they say" {
  expect sample(:linked(:times(2), left)) == "Twice 4 Across: 288"
  expect sample(:linked(:times(3), left)) == "Three times 4 Across: 432"
  expect sample(:linked(:times(9), right)) == "Nine times 7 Down: 108"
  expect sample(:linked(:divided_by(2), left)) == "Half of 4 Across: 72"
  expect sample(:linked(:divided_by(3), left)) == "4 Across divided by 3: 48"
  expect sample(:linked(:plus(5), left)) == "4 Across plus 5: 149"
  expect sample(:linked(:minus(5), left)) == "4 Across minus 5: 139"
  expect sample(:linked(:digit_sum, left), 587) == "The digit sum of 4 Across: 20"
  expect sample(:linked(:digit_product, left)) == "The digit product of 4 Across: 16"
  expect sample(:linked(:reversed, left)) == "4 Across written backward: 441"
  expect sample(:linked(:rearranged, left)) == "The digits of 4 Across, rearranged: 144 414 441"
  expect sample(:linked(:squared, right)) == "The square of 7 Down: 144"
  expect sample(:linked(:square_root, left)) == "The square root of 4 Across: 12"
  expect sample(:linked(:multiple, right)) == "A multiple of 7 Down: 12 24 36"
  expect sample(:linked(:factor, left)) == "A factor of 4 Across: 12 16 18"
}

test "halves and roots are exact, and never rounded" {
  expect sample(:linked(:divided_by(2), left), 145) == "Half of 4 Across: "
  expect sample(:linked(:square_root, left), 145) == "The square root of 4 Across: "
}

test "clues that mention two entries mean what they say" {
  expect sample(:combined(:sum, left, right)) == "4 Across plus 7 Down: 156"
  expect sample(:combined(:difference, left, right)) == "4 Across minus 7 Down: 132"
  expect sample(:combined(:difference, right, left)) == "7 Down minus 4 Across: "
  expect sample(:combined(:product, left, right)) == "4 Across times 7 Down: 1728"
}
