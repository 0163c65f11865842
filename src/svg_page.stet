// The parts that the puzzle's picture and the key's have in common. Lengths are in pixels, and a
// page is the size of A4.
import markup
import ./grid { Direction, Entry, Grid, Square }
import ./puzzle { Puzzle }

const page_width = 794
const page_height = 1123
const margin = 52
pub const text_width = page_width - 2 * margin
pub const text_height = page_height - 2 * margin
pub const column_width = 330

pub const ink = "#1d2433"
pub const faint = "#667085"
pub const accent = "#b4451f"

// Something that's drawn downward from (0, 0).
pub data Block { height: Int, markup: Html }

pub fn gap(height: Int) -> Block { Block { height, markup: "" } }

pub fn stacked(blocks: [Block]) -> Block {
  claim result.height == blocks.sum(block => block.height)

  var height = 0, parts = List<Html>()
  for block in blocks {
    parts.push("<g transform='translate(0 {height})'>{block.markup}</g>\n")
    height += block.height
  }

  Block { height, markup: "{parts}" }
}

pub fn side_by_side(left: Block, right: Block) -> Block {
  Block {
    height: max(left.height, right.height),
    markup: "{left.markup}<g transform='translate({text_width - column_width} 0)'>{right.markup}</g>",
  }
}

// Puts each block on a page of its own, one below another.
pub fn document(title: Str, pages: [Block]) -> Text {
  proved require every page in pages { page.height <= text_height }

  body = stacked(pages.map(page => Block { ..page, height: page_height }))
  height = body.height
  contents: Html = """
    <title>{title}</title>
    <rect width="{page_width}" height="{height}" fill="white"/>
    <g transform="translate({margin} {margin})">
    {body.markup}</g>
    """

  // An Html can't have a style inside an svg, so this much is plain text, with no words to escape.
  """
    <svg xmlns="http://www.w3.org/2000/svg" width="{page_width}" height="{height}" viewBox="0 0 {page_width} {height}" font-family="Helvetica, Arial, sans-serif" fill="{ink}">
    <style>@page \{ size: A4; margin: 0 }</style>
    {contents.text()}
    </svg>

    """
}

pub fn masthead(title: Str, corner: Str) -> Block {
  Block {
    height: 52,
    markup: """
      <text y="28" font-family="Georgia, serif" font-size="32" font-weight="bold">{title}</text>
      <text x="{text_width}" y="28" text-anchor="end" font-size="14" fill="{accent}">{corner}</text>
      <rect y="40" width="{text_width}" height="2"/>
      """,
  }
}

pub fn heading(title: Str, width: Int) -> Block {
  Block {
    height: 30,
    markup: """
      <text y="16" font-family="Georgia, serif" font-size="18" font-weight="bold">{title}</text>
      <rect y="23" width="{width}" height="1"/>
      """,
  }
}

pub fn note(words: Str) -> Block {
  Block { height: 19, markup: "<text y='14' font-size='13' fill='{faint}'>{words}</text>" }
}

// Draws the grid in the middle of the page. `contents` draws inside one white square.
pub fn grid_block(shape: Grid, box: Int, contents: fn(Square) -> Html) -> Block {
  claim result.height == box * shape.side

  left = (text_width - box * shape.side) / 2
  var squares = List<Html>()
  for row in 0..shape.side {
    for column in 0..shape.side {
      square = grid.square_at(row, column)
      inside: Html = if shape.is_white(square) { contents(square) } else { "" }
      label = if shape.label_at(square) is some(number) { "{number}" } else { "" }
      color: Str = if shape.is_white(square) { "none" } else { ink }
      squares.push("""
        <g transform="translate({left + column * box} {row * box})">{inside}<rect width="{box}" height="{box}" fill="{color}" stroke="{ink}"/><text x="4" y="14" font-size="12">{label}</text></g>

        """)
    }
  }

  size = box * shape.side
  Block {
    height: size,
    markup: "{squares}<rect x='{left}' width='{size}' height='{size}' fill='none' stroke='{ink}' stroke-width='3'/>",
  }
}

// Lists the clues in two columns, with `answer` at the end of each line.
pub fn clue_columns(made: Puzzle, answer: fn(Entry) -> Text) -> Block {
  columns = Direction.all.map(direction => {
    var lines: List<Block> = [heading(direction.title, column_width)]
    for clue in made.clues.filter(clue => clue.entry.direction == direction) {
      lines.push(Block {
        height: 22,
        markup: """
          <text x="18" y="15" text-anchor="end" font-size="14" font-weight="bold">{clue.entry.label}</text>
          <text x="28" y="15" font-size="14">{clue.wording()}</text>
          <text x="{column_width}" y="15" text-anchor="end" font-size="14" font-weight="bold" fill="{accent}">{answer(clue.entry)}</text>
          """,
      })
    }

    stacked(lines)
  })

  side_by_side(columns[0], columns[1])
}
