import ./puzzle_file
import ./setter

// This is size 4, easy, seed 7.
const round_one = """
  ...#
  .#..
  ..#.
  #...
  Across
  1. Its digits add up to 7
  3. A prime
  5. A square
  7. Seven times 6 Down
  Down
  1. A power of 3
  2. 5 Across plus 19
  4. Six times 3 Across
  6. A cube
  """

// Returns the puzzle's grade, or the reason for refusing it.
fn verdict(text: Str, highest: Grade = :hard, limit: Int = search_limit) -> Text {
  proposal = puzzle_file.read(text)
  made = vet(proposal.shape, proposal.clues, highest, limit) catch e { return e.reason() }
  made.grade.name
}

test "the grade is the lowest that can finish the puzzle, and at most the one that's accepted" {
  harder = round_one.replace("A square", "A triangular number")
  expect verdict(round_one, each(Grade.all)) == "easy"
  expect verdict(harder, each(Grade.medium, :hard)) == "medium"
  expect verdict(harder, :easy)
    == "lists of 6 can't finish it: 1 Across, 3 Across, 5 Across, 1 Down, 2 Down, 4 Down"
}

test "a second filling is named by an entry with two answers" {
  expect verdict(round_one.replace("Its digits add up to 7", "A multiple of 25"))
    == "more than one filling works: 1 Across can be 225 or 275"
}

test "clues that clash have no filling" {
  text = round_one
    .replace("A prime", "A multiple of 10")
    .replace("Six times 3 Across", "Its digits add up to 9")
  expect verdict(text) == "no filling works"
}

test "an entry is given away by another's clue" {
  expect verdict(round_one.replace("A cube", "A power of 8")) == "the clues give away 7 Across"
}

test "a fault of an earlier kind is named before one of a later kind" {
  given = round_one.replace("A cube", "A power of 8")
  expect verdict(given.replace("add up to 7", "add up to 0")) == "no filling works"
  expect verdict(given.replace("Its digits add up to 7", "A multiple of 25")).starts_with("more")
  expect verdict(given.replace("A square", "A triangular number"), :easy).starts_with("the clues")
}

test "either search gives no other reason if it runs out" {
  (text, reason) = each(
    (
      round_one.replace("A cube", "A multiple of 1").replace("A square", "A multiple of 1"),
      "lists",
    ),
    (round_one.replace("A cube", "A power of 8"), "the clues give away"),
  )

  expect verdict(text).starts_with(reason)
  expect verdict(text, limit: 1000) == "too hard to check"
}

test "an unedited puzzle comes back as it was, with next to no searching" {
  set_time_limit(120s)
  made = setter.make(each(3..6), each(Grade.all), each(5, 6))
  expect vet(made.shape, made.clues, each(made.grade, :hard), limit: 5000) == made
}
