// Puzzles as text, for tests to give to the command or to expect from it.

const expected_files = embed "../test/expected/"

// Returns the text of a file in test/expected. A seed's is named for its size, grade and seed.
pub fn expected(name: Str) -> Text {
  (_, bytes) =
    expected_files.first_where(file => file.0 == "{name}.txt") else panic("there's no such file")
  bytes.utf8_lossy()
}

// The typed puzzle in README.md.
pub const readme_example = """
  ...
  .#.
  .##

  Across
  1. 2 Down plus 100

  Down
  1. A cube
  2. A Fibonacci number

  """

// A printed puzzle for tests to edit.
pub const round_one = expected("4-easy-7")

// `helpers.ring_puzzle`, as it would be typed.
pub const ring = """
  ...
  .#.
  ...

  Across
  1. A power of 3
  3. A multiple of 69

  Down
  1. A power of 2
  2. A square
  """
