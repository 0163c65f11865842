import ./drawing
import ./helpers { ring_puzzle }
import ./setter
import ./transcript

test "the page has the labels and the clues, and nothing that leads to an answer" {
  texts = drawing.read(picture(ring_puzzle())).texts()
  expect texts[..2] == ["Cross-Number", "Easy"]
  expect texts[5..].join("|")
    == "1|2|3|Across|1|A power of 3|3|A multiple of 69|" + "Down|1|A power of 2|2|A square"
}

test "the block is drawn in the middle square" {
  blocks = picture(ring_puzzle()).lines().filter(line => line.contains("fill=\"#1d2433\" stroke"))
  expect blocks.size == 1 and blocks[0].contains("translate(301 88)")
}

fn square_size(made: Puzzle) -> Int { transcript.squares(drawing.read(picture(made)))[0][0].width }

test "the grid shrinks to keep an unusually long column of clues on an A4 page" {
  set_time_limit(120s)
  crowded = setter.make(8, :easy, 9055)
  expect crowded.clues.count(clue => clue.entry.direction is :down) == 20
  transcript.expect_puzzle_matches_text(crowded)
  expect square_size(crowded) == 48
  expect square_size(setter.make(5, :easy, 1)) == 83
}

// No grid has more than 24 entries in one direction. The ring has 2, and a clue's line is 22 high.
test "the squares are large enough even beside the longest possible column of clues" {
  without_grid = contents(ring_puzzle()).height - 3 * square_size(ring_puzzle())
  expect box_size(8, svg_page.text_height - without_grid - (24 - 2) * 22) == 37
}
