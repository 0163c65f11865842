import ./helpers { ring_puzzle }
import ./samples { expected }

test "the puzzle has the grid and the clues, but no answers" {
  expect puzzle_text(ring_puzzle()) == expected("ring")
}

test "the key has the answers, and explains each step" {
  expect key_text(ring_puzzle(), :seed(9)) == expected("ring-key")
}
