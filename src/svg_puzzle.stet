// The page that contestants get.
import ./explain
import ./puzzle { Puzzle }
import ./svg_page { gap, note }

pub fn picture(made: Puzzle) -> Text {
  box = min(88, 416 / made.shape.side)
  svg_page.document("Cross-Number", [
    svg_page.masthead("Cross-Number", made.grade.title),
    svg_page.stacked(explain.instructions.map(line => note(line))),
    note(explain.grade_note(made)),
    gap(24),
    svg_page.grid_block(made.shape, box, _ => ""),
    gap(26),
    svg_page.clue_columns(made, _ => ""),
  ])
}
