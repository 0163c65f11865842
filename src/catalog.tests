import ./helpers { entry_named, filling_of, grid_of }

fn wordings(name: Str, grade: Grade) -> Text {
  rows = ["144#", "3#27", "#21#", "####"]
  shape = grid_of(rows)
  found = offers(entry_named(shape, name), shape.entries, filling_of(rows), grade)
  found.map(offer => offer.clue.wording()).join("; ")
}

test "an entry is offered each clue that's true of it" {
  expect wordings("1 Across", :easy)
    == "A square; A multiple of 8; A multiple of 9; "
      + "A multiple of 12; A multiple of 16; A multiple of 18; A multiple of 24; Its digits add up to 9"
}

test "harder grades add kinds of clue, and longer primes" {
  expect wordings("2 Down", :easy) == "Its digits add up to 7"
  expect wordings("2 Down", :medium) == "A prime; Its digits add up to 7; Its digits multiply to 8"
}

test "a clue never names its own answer" {
  expect wordings("1 Down", :easy)
    == "A prime; Its digits add up to 4; 4 Across minus 8; 3 Across minus 14"
}
