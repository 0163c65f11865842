// The organizer's sheets: the filled grid, the answers, and an order of attack.
import markup
import unicode/wrapping
import ./explain { Origin }
import ./grid { Grid, Square }
import ./numbers { Number }
import ./puzzle { Puzzle }
import ./sheets { Sheet }
import ./svg_page { Block, accent, column_width, faint, gap, ink, note, stacked }
import ./worksheet { Step }

const key_title = "Cross-Number Key"

pub fn picture(made: Puzzle, origin: Origin) -> Text {
  clues = stacked([gap(24), svg_page.clue_columns(made, entry => "{entry.read(made.solution)}")])
  heading = stacked([
    gap(24),
    svg_page.heading("Order of attack", svg_page.text_width),
    note("No list has more than {made.grade.limit} candidates. □ stands for any digit."),
    gap(14),
  ])

  steps = List.filled_by(made.steps.size, at => step_block(at + 1, made.steps[at], made.shape))
  head = sheet_head(made, origin)
  room = svg_page.text_height - head.height
  laid = sheets.lay_out([filled_grid(made), clues], heading, steps, room)
  svg_page.document(
    key_title,
    List.filled_by(laid.size, at => page(laid[at], head, "Sheet {at + 1} of {laid.size}")),
  )
}

// What every sheet starts with.
fn sheet_head(made: Puzzle, origin: Origin) -> Block {
  (grade, source) = origin.heading(made)
  words = "{grade.title}, size {made.shape.side}, {source}"
  if origin is not :reworded(_, _) { return svg_page.masthead(key_title, words) }

  // With two grades and a long seed, the words would run into the title.
  under_rule = Block {
    height: 22,
    markup: "<text x='{svg_page.text_width}' y='8' text-anchor='end' font-size='14' fill='{accent}'>{words}</text>",
  }

  stacked([svg_page.masthead(key_title, ""), under_rule])
}

fn page(sheet: Sheet, head: Block, place: Str) -> Block {
  claim if sheet.fits(svg_page.text_height - head.height) { result.height <= svg_page.text_height }

  above_corner = Block {
    height: 0,
    markup: "<text x='{svg_page.text_width}' y='10' text-anchor='end' font-size='12' fill='{faint}'>{place}</text>",
  }

  stacked([
    above_corner,
    head,
    stacked(sheet.top),
    svg_page.side_by_side(stacked(sheet.left), stacked(sheet.right)),
  ])
}

fn filled_grid(made: Puzzle) -> Block {
  box = min(72, 456 / made.shape.side)
  settled_at = settling_steps(made)
  stacked([
    note(
      "The small colored number in a square is the step that settles it. Later ones are darker."
    ),
    gap(16),
    svg_page.grid_block(
      made.shape,
      box,
      square => filled_square(made, square, settled_at[square], box),
    ),
  ])
}

// Returns the number of the step that settles each square.
fn settling_steps(made: Puzzle) -> Map<Square, Int> {
  var settled_at = Map<Square, Int>()
  for at, step in made.steps {
    for square in explain.settled_squares(step) { settled_at[square] = at + 1 }
  }

  settled_at
}

fn filled_square(made: Puzzle, square: Square, step_number: Int, box: Int) -> Html {
  shade = 0.06 + 0.5 * F64(step_number) / F64(made.steps.size)

  // Three figures reach under the square's digit, so they go lower.
  step_y = box - if step_number < 100 { 5 } else { 3 }
  """
    <rect width="{box}" height="{box}" fill="#f2b544" fill-opacity="{shade.to_fixed(2)}"/><text x="{box / 2}" y="{box * 69 / 100}" text-anchor="middle" font-size="{box / 2}">{made.solution[square]}</text><text x="{box - 4}" y="{step_y}" text-anchor="end" font-size="11" font-weight="bold" fill="{accent}">{step_number}</text>
    """
}

const indent = 30

// A line has to stay out of the border even if the viewer falls back on a wider font than Arial.
const characters_per_line = 46.0

fn step_block(number: Int, step: Step, shape: Grid) -> Block {
  radius = if number < 100 { 11 } else { 15 }
  title = Block {
    height: 20,
    markup: """
      <circle cx="11" cy="10" r="{radius}" fill="{accent}"/>
      <text x="11" y="14" text-anchor="middle" font-size="12" font-weight="bold" fill="white">{number}</text>
      <text x="{indent}" y="15" font-size="14" font-weight="bold">{step.move.entry.name()}</text>
      """,
  }

  remarks = explain.remarks(step, shape).flat_map(remark => paragraph(remark, faint))
  stacked(
    [title] + paragraph(explain.reason(step), ink) + [gap(3), chips(step)] + remarks + [gap(12)]
  )
}

fn paragraph(words: Str, color: Str) -> List<Block> {
  lines =
    wrapping.at_spaces(words.replace("_", "□"), characters_per_line, word => F64(word.char_count()))
  lines.map(line => Block {
    height: 16,
    markup: "<text x='{indent}' y='12' font-size='12' fill='{color}'>{line}</text>",
  })
}

// Draws the step's list in rows, with a line through each candidate that it strikes out.
fn chips(step: Step) -> Block {
  width = 7 * step.move.entry.length + 12
  per_row = (column_width - indent) / (width + 4)
  var drawn = List<Html>()
  for at, number in step.listed {
    x = indent + at % per_row * (width + 4)
    drawn.push(
      "<g transform='translate({x} {at / per_row * 22})'>{chip(number, step.kept, width)}</g>"
    )
  }

  Block { height: 22 * step.listed.size.ceil_div(per_row), markup: "{drawn}" }
}

fn chip(number: Number, kept: [Number], width: Int) -> Html {
  (background, color): (Str, Str) = if kept == [number] {
    (ink, "white")
  } else if kept.has(number) {
    ("#fbe3b0", ink)
  } else {
    ("#f0f1f4", faint)
  }

  stroke: Html = if kept.has(number) {
    ""
  } else {
    "<path d='M3 15L{width - 3} 3' stroke='{faint}'/>"
  }

  """
    <rect width="{width}" height="18" rx="4" fill="{background}"/><text x="{width / 2}" y="13" text-anchor="middle" font-size="12" fill="{color}">{number}</text>{stroke}
    """
}
