// The organizer's page: the filled grid, the answers, and an order of attack.
import markup
import unicode/wrapping
import ./explain
import ./grid { Grid, Square }
import ./numbers { Number }
import ./puzzle { Puzzle }
import ./svg_page { Block, accent, column_width, faint, gap, ink, note }
import ./worksheet { Step }

pub fn picture(made: Puzzle, seed: Int) -> Text {
  box = min(72, 456 / made.shape.side)
  settled_at = settling_steps(made)
  svg_page.document("Cross-Number Key", [
    svg_page.masthead(
      "Cross-Number Key",
      "{made.grade.title}, size {made.shape.side}, seed {seed}",
    ),
    note(
      "The small colored number in a square is the step that settles it. Later ones are darker."
    ),
    gap(16),
    svg_page.grid_block(
      made.shape,
      box,
      square => filled_square(made, square, settled_at[square], box),
    ),
    gap(24),
    svg_page.clue_columns(made, entry => "{entry.read(made.solution)}"),
    gap(24),
    svg_page.heading("Order of attack", svg_page.text_width),
    note("No list has more than {made.grade.limit} candidates. □ stands for any digit."),
    gap(14),
    step_columns(made),
  ])
}

// Returns the number of the step that settles each square.
fn settling_steps(made: Puzzle) -> Map<Square, Int> {
  var settled_at = Map<Square, Int>()
  for at, step in made.steps {
    for square in explain.settled_squares(step) { settled_at[square] = at + 1 }
  }

  settled_at
}

fn filled_square(made: Puzzle, square: Square, step_number: Int, box: Int) -> Html {
  shade = 0.06 + 0.5 * F64(step_number) / F64(made.steps.size)
  """
    <rect width="{box}" height="{box}" fill="#f2b544" fill-opacity="{shade.to_fixed(2)}"/><text x="{box / 2}" y="{box * 69 / 100}" text-anchor="middle" font-size="{box / 2}">{made.solution[square]}</text><text x="{box - 4}" y="{box - 5}" text-anchor="end" font-size="11" font-weight="bold" fill="{accent}">{step_number}</text>
    """
}

// The steps run down the left column and then down the right.
fn step_columns(made: Puzzle) -> Block {
  blocks = List.filled_by(made.steps.size, at => step_block(at + 1, made.steps[at], made.shape))
  total_height = blocks.sum(block => block.height)
  var split = 0, left_height = 0
  while 2 * left_height + blocks[split].height < total_height {
    left_height += blocks[split].height
    split += 1
  }

  svg_page.side_by_side(svg_page.stacked(blocks[..split]), svg_page.stacked(blocks[split..]))
}

const indent = 30

// A line has to stay out of the border even if the viewer falls back on a wider font than Arial.
const characters_per_line = 46.0

fn step_block(number: Int, step: Step, shape: Grid) -> Block {
  title = Block {
    height: 20,
    markup: """
      <circle cx="11" cy="10" r="11" fill="{accent}"/>
      <text x="11" y="14" text-anchor="middle" font-size="12" font-weight="bold" fill="white">{number}</text>
      <text x="{indent}" y="15" font-size="14" font-weight="bold">{step.move.entry.name()}</text>
      """,
  }

  remarks = explain.remarks(step, shape).flat_map(remark => paragraph(remark, faint))
  svg_page.stacked(
    [title] + paragraph(explain.reason(step), ink) + [gap(3), chips(step)] + remarks + [gap(12)]
  )
}

fn paragraph(words: Str, color: Str) -> List<Block> {
  lines =
    wrapping.at_spaces(words.replace("_", "□"), characters_per_line, word => F64(word.char_count()))
  lines.map(line => Block {
    height: 16,
    markup: "<text x='{indent}' y='12' font-size='12' fill='{color}'>{line}</text>",
  })
}

// Draws the step's list in rows, with a line through each candidate that it strikes out.
fn chips(step: Step) -> Block {
  width = 7 * step.move.entry.length + 12
  per_row = (column_width - indent) / (width + 4)
  var drawn = List<Html>()
  for at, number in step.listed {
    x = indent + at % per_row * (width + 4)
    drawn.push(
      "<g transform='translate({x} {at / per_row * 22})'>{chip(number, step.kept, width)}</g>"
    )
  }

  Block { height: 22 * step.listed.size.ceil_div(per_row), markup: "{drawn}" }
}

fn chip(number: Number, kept: [Number], width: Int) -> Html {
  (background, color): (Str, Str) = if kept == [number] {
    (ink, "white")
  } else if kept.has(number) {
    ("#fbe3b0", ink)
  } else {
    ("#f0f1f4", faint)
  }

  stroke: Html = if kept.has(number) {
    ""
  } else {
    "<path d='M3 15L{width - 3} 3' stroke='{faint}'/>"
  }

  """
    <rect width="{width}" height="18" rx="4" fill="{background}"/><text x="{width / 2}" y="13" text-anchor="middle" font-size="12" fill="{color}">{number}</text>{stroke}
    """
}
