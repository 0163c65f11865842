// Copies a picture out as text, going only by where things are on the page. If that gives the
// printed text, then all that the contestant's tests show of the text holds for the picture too.
import ./drawing { Drawing, Point, Rect, Writing }
import ./explain { Origin }
import ./grades { Grade }
import ./printout
import ./puzzle { Puzzle }
import ./puzzle_file
import ./setter
import ./svg_key
import ./svg_puzzle
import ./vetting

fn words_of(writings: [Writing]) -> List<Text> { writings.map(writing => writing.words) }

// The grid's outline is the largest ruled rectangle.
fn frame(page: Drawing) -> Rect {
  page.rects.filter(rect => rect.is_ruled).max_by(rect => rect.width) else panic("there's no grid")
}

// Returns the grid's squares row by row, having seen that they tile its outline.
pub fn squares(page: Drawing) -> List<List<Rect>> {
  outline = frame(page)
  boxes = page.rects
    .filter(rect => rect.is_ruled and rect != outline)
    .sorted_by(rect => (rect.corner.y, rect.corner.x))
  side = boxes.size.isqrt()
  for at, box in boxes {
    expect box.width == box.height and side * box.width == outline.width == outline.height
    expect box.corner.x == outline.corner.x + at % side * box.width
    expect box.corner.y == outline.corner.y + at / side * box.height
  }

  boxes.chunks(side).map(row => copy row)
}

// Returns what's written in the left, middle and right thirds of a square.
pub fn thirds(page: Drawing, box: Rect) -> List<Text> {
  inside = page.writing_where(point => box.has(point))
  List.filled_by(3, third => {
    words_of(inside.filter(writing => 3 * (writing.at.x - box.corner.x) / box.width == third))
      .join(" ")
  })
}

fn grid_lines(page: Drawing) -> List<Text> {
  rows = squares(page)
  rule = "+" + "-----+".repeat(rows.size)
  var lines: List<Text> = [rule]
  for row in rows {
    var upper = "|", lower = "|"
    for box in row {
      [label, digit, _] = thirds(page, box) else panic("there are three")
      upper += if box.fill == "none" { "{label.pad_end(5)}|" } else { "#####|" }
      lower += if box.fill == "none" { "  {digit.pad_end(3)}|" } else { "#####|" }
    }

    lines += [upper, lower, rule]
  }

  lines
}

// Returns the writing in the left column and in the right, between two heights.
fn columns(page: Drawing, top: Int, bottom: Int) -> List<List<Writing>> {
  [true, false].map(
    is_left => page.writing_where(at => top < at.y < bottom and (2 * at.x < page.width) == is_left)
  )
}

fn grid_bottom(page: Drawing) -> Int { frame(page).corner.y + frame(page).height }

fn clue_lines(page: Drawing, top: Int, bottom: Int) -> List<Text> {
  var lines = List<Text>()
  for column in columns(page, top, bottom).filter(column => not column.is_empty()) {
    expect column.size > 1  // A heading has a clue under it.
    lines += ["", column[0].words]
    var previous = column[0].at.y
    for line in column[1..].chunks_by(writing => writing.at.y) {
      expect line[0].at.y - previous >= line[0].size
      previous = line[0].at.y
      lines.push("{line[0].words.pad_start(3)}. {words_of(line[1..]).join(" = ")}")
    }
  }

  lines
}

// A step is all the writing from its numbered disc down to the next one in that column.
fn step_lines(page: Drawing, top: Int) -> List<Text> {
  var lines = List<Text>()
  for column in columns(page, top, page.height) {
    expect column.is_empty() or page.is_on_disc(column[0].at)
    var steps = List<List<Writing>>()
    for writing in column {
      if page.is_on_disc(writing.at) { steps.push([]) }
      steps[steps.size - 1].push(writing)
    }

    for step in steps {
      page.expect_within_disc(step[0])
      lines += one_step(page, step)
    }
  }

  lines
}

// A candidate is written on a small tile of its own.
fn tile_under(page: Drawing, writing: Writing) -> Rect? {
  page.rects.first_where(rect => rect.width < 50 and rect.has(writing.at))
}

fn one_step(page: Drawing, step: [Writing]) -> List<Text> {
  var reason = List<Text>(), remarks = List<Text>()
  var listed = List<Text>(), kept = List<Text>(), answers = List<Text>()
  for writing in step[2..] {
    tile = tile_under(page, writing) else {
      words = writing.words.replace("□", "_")
      if listed.is_empty() { reason.push(words) } else { remarks.push(words) }
      continue
    }

    listed.push(writing.words)
    is_struck = page.strokes.any(((from, to)) => tile.has(from) and tile.has(to))
    if not is_struck { kept.push(writing.words) }
    if writing.fill == "white" { answers.push(writing.words) }
  }

  var details: List<Text> = ["Candidates: {listed.join(" ")}"]
  details += remarks.join(" ").replace(". ", ".\n").lines().map(remark => "{remark}")
  if not answers.is_empty() {
    expect answers == kept
    details.push("Answer: {answers.join(" ")}")
  } else if kept != listed {
    details.push("Keep: {kept.join(" ")}")
  }

  title = "{step[0].words.pad_start(3)}. {step[1].words}: {reason.join(" ")}"
  [title] + details.map(detail => "     {detail}")
}

fn above_grid(page: Drawing) -> List<Text> {
  top = frame(page).corner.y
  words_of(page.writing_where(at => at.y < top))
}

pub fn expect_puzzle_matches_text(made: Puzzle) {
  page = drawing.read(svg_puzzle.picture(made))
  expect (page.width, page.height) == (794, 1123)  // That's A4, at 96 pixels to the inch.
  page.expect_a4_paper()
  page.expect_legible()
  head = above_grid(page)
  lines = [head[0].upper_ascii(), ""]
    + head[2..]
    + [""]
    + grid_lines(page)
    + clue_lines(page, grid_bottom(page), page.height)
  expect lines.join("\n") + "\n" == printout.puzzle_text(made)
  expect head[1].lower_ascii() == made.grade.name

  // There's nothing on the page besides, such as a digit in a corner or beside the grid.
  label_count = Set.of(made.shape.entries.map(entry => entry.label)).size
  expect page.writings.size == head.size + label_count + 2 + 2 * made.clues.size
}

// Reads the sheets one at a time, as if they'd been printed, and returns them.
pub fn expect_key_matches_text(made: Puzzle, origin: Origin) -> List<Drawing> {
  grade = if origin is :reworded(_, seniors) { seniors } else { made.grade }
  source: Text = match origin {
    :file => "from a file"
    :seed(seed) => "seed {seed}"
    :reworded(seed, _) => "seed {seed}, junior sheet: {made.grade.name}"
  }

  whole = drawing.read(svg_key.picture(made, origin))
  whole.expect_a4_paper()
  sheets = whole.sheets()
  var lines: List<Text> = ["KEY (size {made.shape.side}, {grade.name}, {source})", ""]
  lines += grid_lines(sheets[0])
  for at, sheet in sheets {
    sheet.expect_legible()
    head = sheet.writing_where(_ => true)[..3]
    expect words_of(head) == [
      "Sheet {at + 1} of {sheets.size}",
      "Cross-Number Key",
      "{grade.title}, size {made.shape.side}, {source}",
    ]

    expect sheet.writings.size > head.size
    top = if at == 0 { grid_bottom(sheet) } else { head[2].at.y }
    if sheet.writings.first_where(writing => writing.words == "Order of attack") is some(heading) {
      promise = sheet.writing_where(point => point.y > heading.at.y)[0]
      expect promise.words.starts_with("No list has more than {made.grade.limit} candidates.")
      steps = step_lines(sheet, promise.at.y)
      expect not steps.is_empty()
      lines += clue_lines(sheet, top, heading.at.y) + ["", heading.words] + steps
    } else if lines.has("Order of attack") {
      lines += step_lines(sheet, top)
    } else {
      lines += clue_lines(sheet, top, sheet.height)
    }
  }

  expect lines.join("\n") + "\n" == printout.key_text(made, origin)
  sheets
}

test "the pictures have the same grids, clues and steps as the text" {
  set_time_limit(120s)
  (side, grade) =
    each((3, Grade.hard), (4, :medium), (5, :hard), (6, :medium), (7, :easy), (8, :easy))
  made = setter.make(side, grade, 2)
  expect_puzzle_matches_text(made)
  _ = expect_key_matches_text(made, :seed(2))
}

test "any seed's pictures have the same grids, clues and steps as its text" (
  seed: Int,
  grade: Grade,
) {
  set_time_limit(120s)
  made = setter.make(3, grade, seed)
  expect_puzzle_matches_text(made)
  _ = expect_key_matches_text(made, :seed(seed))
}

test "the longest seed fits on each sheet, even with two grades" {
  seed = Int.min_value()
  origin = each(Origin.seed(seed), :reworded(seed, :medium))
  _ = expect_key_matches_text(setter.make(3, :medium, seed), origin)
}

test "a long key runs on over several sheets" {
  set_time_limit(120s)
  expect expect_key_matches_text(setter.make(6, :hard, 1), :seed(1)).size > 1
}

test "clues that don't fit under the key's grid go to the second sheet" {
  set_time_limit(120s)
  sheets = expect_key_matches_text(setter.make(8, :easy, 9055), :seed(9055))
  expect sheets.map(sheet => sheet.texts().has("Down"))[..2] == [false, true]
}

const crowded: [u8] = embed "../test/crowded.txt"

test "a file with more clues and steps than the setter gives still fits on its sheets" {
  set_time_limit(120s)
  proposal = puzzle_file.read(crowded.utf8_lossy())
  made = vetting.vet(proposal.shape, proposal.clues, :hard)
  expect made.clues.count(clue => clue.entry.direction is :across) == 22 and made.steps.size > 100
  expect_puzzle_matches_text(made)
  _ = expect_key_matches_text(made, :file)
}
