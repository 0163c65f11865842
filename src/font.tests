// How wide words come out in DejaVu Sans. A viewer with no Helvetica or Arial commonly falls back
// on it, and it's about a seventh wider than they are.

// Each printable ASCII character's width in that font, in thousandths of the font's size.
const widths: List<Int> = [
  318, 401, 460, 838, 636, 950, 780, 275, 390, 390, 500, 838, 318, 361, 318, 337,
  636, 636, 636, 636, 636, 636, 636, 636, 636, 636, 337, 337, 838, 838, 838, 531,
  1000, 684, 686, 698, 770, 632, 575, 775, 752, 295, 295, 656, 557, 863, 748, 787,
  603, 787, 695, 635, 611, 732, 684, 989, 685, 611, 685, 390, 337, 390, 838, 500,
  500, 613, 635, 550, 635, 615, 352, 635, 634, 278, 278, 579, 278, 974, 634, 612,
  635, 635, 411, 521, 392, 634, 592, 818, 592, 592, 525, 636, 337, 636, 838,
]

// Bold words, with serifs or without, take up to 14% more.
pub fn width(words: Str, size: Int, is_bold: Bool = false) -> Int {
  regular = words.char_list().sum(char => if char == '□' { 945 } else { widths[Int(char) - 32] })
  (regular * size * if is_bold { 114 } else { 100 }).ceil_div(100_000)
}

test "widths are those that a browser measures, rounded up" {
  expect width("The clue leaves 1891, 3721, 4331, 4941, 5551, 6161, 7381,", 12) == 361
  expect width("1234", 32) == 82
}
