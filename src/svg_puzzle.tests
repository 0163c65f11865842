import ./helpers { ring_puzzle, texts_in }

test "the page has the labels and the clues, and nothing that leads to an answer" {
  texts = texts_in(picture(ring_puzzle()))
  expect texts[..2] == ["Cross-Number", "Easy"]
  expect texts[5..].join("|")
    == "1|2|3|Across|1|A power of 3|3|A multiple of 69|" + "Down|1|A power of 2|2|A square"
}

test "the block is drawn in the middle square" {
  blocks = picture(ring_puzzle()).lines().filter(line => line.contains("fill=\"#1d2433\" stroke"))
  expect blocks.size == 1 and blocks[0].contains("translate(301 88)")
}
