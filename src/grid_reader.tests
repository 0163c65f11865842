import ./helpers { grid_of, ring_rows }

fn grid_in(text: Str) -> Grid {
  texts = text.lines()
  lines = List.filled_by(texts.size, at => Line { number: at + 1, text: texts[at] })
  read(lines).0
}

fn fault_in(text: Str) -> Text {
  _ = grid_in(text) catch e { return "{e.number}: {e.reason}" }
  "none"
}

const boxes = """
  +-----+-----+-----+
  |1    |     |2    |
  |     |     |     |
  +-----+-----+-----+
  |     |#####|     |
  |     |#####|     |
  +-----+-----+-----+
  |3    |     |     |
  |     |     |     |
  +-----+-----+-----+
  """

// Returns the boxes with one line changed.
fn boxes_with(number: Int, text: Str) -> Text {
  var lines = boxes.lines()
  lines[number - 1] = text
  lines.join("\n")
}

test "boxes and typed rows give the same grid, whatever their spaces and labels" {
  text = each(
    "{boxes}",
    boxes.replace(" ", ""),
    boxes.replace("|", " | ").replace("+", " +\t"),
    boxes_with(2, "|     |17   |1    |"),
    "...\n.#.\n...",
    " . . . \n.\t#.\n...\nAcross",
  )

  expect grid_in(text) == grid_of(ring_rows)
}

test "a grid needn't be symmetric or in one piece, and a row may be all blocks" {
  rows = ["####", "..#.", "###.", "..##"]
  expect grid_in(rows.join("\n")) == grid_of(rows)
}

test fault_in {
  "..\n.."                            => "1: the grid has to be from 3 to 8 squares wide"
  "....#....\n".repeat(9)             => "1: the grid has to be from 3 to 8 squares wide"
  "...\n.#\n..."                      => "2: expected a row of 3 squares, each . or #"
  "....\n.x..\n....\n...."            => "2: expected a row of 4 squares, each . or #"
  "...\n.#.\nAcross"                  => "3: expected a row of 3 squares, each . or #"
  "...\n.#."                          => "2: the file ends before the grid does"
  "...\n.#.\n...\n.##"                => "4: the grid has to be square, and already has its 3 rows"
  "###\n###\n###"                     => "1: the grid has no entry"
  "..#\n###\n##."                     => "3: the white square in column 3 is in no entry"
  "#####\n#####\n.....\n#####\n#####" => "3: an entry across from here has more than 4 digits"
  "####.\n".repeat(5)                 => "1: an entry down from here has more than 4 digits"
}

test "a fault in the boxes is reported at its line" {
  (number, text, reason) = each(
    (1, "+-----+--x--+-----+", "expected a rule, like +-----+-----+-----+"),
    (4, "+-----+-----+", "expected a rule that's 3 squares wide"),
    (5, "|     |#####|", "expected a row of 3 boxes"),
    (5, "|     |#####|     ", "expected a row of 3 boxes"),
    (5, "|     |4####|     |", "a box may hold only a label on its upper line, or else #####"),
    (3, "|  2  |     |     |", "a box may hold only a label on its upper line, or else #####"),
    (6, "|     |     |     |", "a block needs ##### on both of its lines"),
    (10, "Across", "expected a rule, like +-----+-----+-----+"),
  )

  expect fault_in(boxes_with(number, text)) == "{number}: {reason}"
}
