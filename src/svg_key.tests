import ./drawing
import ./font
import ./helpers { ring_puzzle }
import ./setter
import ./grades { Grade }

test "the key shows each digit with its step, the answers, and the steps in order" {
  shown = drawing.read(picture(ring_puzzle(), :seed(9))).texts().join("|")
  expect shown.starts_with("Sheet 1 of 1|Cross-Number Key|Easy, size 3, seed 9|")

  // Each square has its digit, its step, and then its label if it has one.
  expect shown.contains("|2|2|1|4|3|3|3|2|5|2|6|5|6|2|3|2|6|1|5|Across|")
  expect shown.contains("|Across|1|A power of 3|243|3|A multiple of 69|621|Down|")
  expect shown.contains("|1|1 Across|A power of 3.|243|729|2|1 Down|A power of 2.|128|256|512|")
  expect shown.contains("|5|2 Down|A square, like 3□□.|324|361|The last digit must be 0 or 1,")
}

test "just the candidates that a step drops are struck out" {
  struck = picture(ring_puzzle(), :seed(9))
    .split_text("</text><path")
    .map(piece => "{piece.last_bytes(3)}")
  expect struck[..struck.size - 1] == ["128", "512", "729", "324", "690"]
}

test "every white square is settled by exactly one step" {
  made = setter.make(each(3, 6), each(Grade.all), 4)
  settled = made.steps.flat_map(step => explain.settled_squares(step))
  whites = Set.of(made.shape.entries.flat_map(entry => entry.squares()))
  expect settled.sorted() == whites.keys().sorted()
}

test "the widest lines stop short of the next column, and of the border" {
  down = each("9 Down", "20 Down")
  sentence = each(
    "The clue leaves 1891, 3721, 4331, 4941, 5551, 6161, 7381, 8601 and 9211.",
    "The clue leaves {"8888, ".repeat(each(0..24))}8888 and 8888.",
    "Use the clue to {down}, \"{down} minus {down}\", like 8___.",
    "Go back to its list. Use the clue to {down}, \"{down} minus {down}\".",
    "The second digit must be 8, because of {down}.",
  )

  for line in drawing.read(stacked(paragraph(sentence, ink)).markup.text()).writings {
    right = line.at.x + font.width(line.words, line.size)
    expect right < svg_page.text_width - column_width
    expect right <= column_width + 52 - 36  // The margin is 52, of which 36 have to stay blank.
  }
}
