import ./svg_page { gap }

fn gaps(heights: [Int]) -> List<Block> { heights.map(height => gap(height)) }
fn heights_of(blocks: [Block]) -> List<Int> { blocks.map(block => block.height) }

// Lays blocks out on sheets of 100, with a heading of 10, and shows each sheet's three parts.
fn outline(sections: [Int], steps: [Int]) -> List<Text> {
  lay_out(gaps(sections), gap(10), gaps(steps), 100)
    .map(sheet => "{heights_of(sheet.top)} {heights_of(sheet.left)} {heights_of(sheet.right)}")
}

test "steps fill the left column, then the right, and then the next sheet" {
  expect outline([40], [20, 30, 50, 51, 49, 1]) == ["[40, 10] [20, 30] [50]", "[] [51, 49] [1]"]
}

test "a short step doesn't go back to fill a gap" {
  expect outline([40], [30, 25, 5, 21, 1]) == ["[40, 10] [30] [25, 5]", "[] [21, 1] []"]
  expect outline([40], [30, 51, 1]) == ["[40, 10] [30] []", "[] [51, 1] []"]
}

test "a section that doesn't fit starts the next sheet" {
  expect outline([30, 70], [5]) == ["[30, 70] [] []", "[10] [5] []"]
  expect outline([30, 71], [5]) == ["[30] [] []", "[71, 10] [5] []"]
}

test "the heading goes wherever the first step does" {
  expect outline([60], [30]) == ["[60, 10] [30] []"]
  expect outline([60], [31]) == ["[60] [] []", "[10] [31] []"]
}

type Height = Int where 11 <= it <= 90

test "no step comes before the heading, or apart from it" (
  sections: List<Height>,
  first: Height,
  others: List<Height>,
) {
  steps = [gap(first)] + others.map(height => gap(height))
  laid = lay_out(sections.map(height => gap(height)), gap(10), steps, 100)
  at = laid.find_where(sheet => heights_of(sheet.top).has(10)) else panic("it has no heading")
  expect laid[at].left.first()?.height == first
  expect laid[..at].all(sheet => sheet.left.is_empty() and sheet.right.is_empty())
}
