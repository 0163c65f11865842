// The page that contestants get.
import ./explain
import ./grid { Side }
import ./puzzle { Puzzle }
import ./svg_page { Block, gap, note, stacked }

// The side of one square, which has to leave room to write a digit.
type BoxSize = Int where 32 <= it <= 88

pub fn picture(made: Puzzle) -> Text { svg_page.document("Cross-Number", [contents(made)]) }

fn contents(made: Puzzle) -> Block {
  // It all fits between the margins of an A4 page.
  claim result.height <= svg_page.text_height

  above = stacked([
    svg_page.masthead("Cross-Number", made.grade.title),
    stacked(explain.instructions.map(line => note(line))),
    note(explain.grade_note(made)),
    gap(24),
  ])

  below = stacked([gap(26), svg_page.clue_columns(made, _ => "")])
  box = box_size(made.shape.side, svg_page.text_height - above.height - below.height)
  stacked([above, svg_page.grid_block(made.shape, box, _ => ""), below])
}

// The grid shrinks if the clues need the room.
fn box_size(side: Side, room: Int) -> BoxSize {
  claim result * side <= room

  BoxSize(min(88, min(416, room) / side))
}
