// The puzzle and its key as plain text.
import ./explain { Origin }
import ./grid { Direction, Grid, Square }
import ./puzzle { Puzzle }

pub fn puzzle_text(made: Puzzle) -> Text {
  lines = ["CROSS-NUMBER", ""]
    + explain.instructions
    + [explain.grade_note(made), ""]
    + grid_lines(made.shape, _ => " ")
    + clue_lines(made, _ => "")
  lines.join("\n") + "\n"
}

pub fn key_text(made: Puzzle, origin: Origin) -> Text {
  (grade, source) = origin.heading(made)
  title = "KEY (size {made.shape.side}, {grade.name}, {source})"
  var lines: List<Text> = [title, ""]
  lines += grid_lines(made.shape, square => "{made.solution[square]}")
  lines += clue_lines(made, entry => " = {entry.read(made.solution)}")
  lines += ["", "Order of attack"]
  for at, step in made.steps {
    lines.push("{"{at + 1}".pad_start(3)}. {step.move.entry.name()}: {explain.reason(step)}")
    lines.push("     Candidates: {step.listed.map(number => "{number}").join(" ")}")
    for remark in explain.remarks(step, made.shape) { lines.push("     {remark}") }
    if step.kept is [answer] {
      lines.push("     Answer: {answer}")
    } else if step.kept.size < step.listed.size {
      lines.push("     Keep: {step.kept.map(number => "{number}").join(" ")}")
    }
  }

  lines.join("\n") + "\n"
}

// Each square has two lines: one for its label, and one for its digit.
fn grid_lines(shape: Grid, digit: fn(Square) -> Text) -> List<Text> {
  rule = "+" + "-----+".repeat(shape.side)
  var lines: List<Text> = [rule]
  for row in 0..shape.side {
    var upper = "|", lower = "|"
    for column in 0..shape.side {
      square = grid.square_at(row, column)
      label = if shape.label_at(square) is some(number) { "{number}" } else { "" }
      upper += if shape.is_white(square) { "{label.pad_end(5)}|" } else { "#####|" }
      lower += if shape.is_white(square) { "  {digit(square)}  |" } else { "#####|" }
    }

    lines += [upper, lower, rule]
  }

  lines
}

fn clue_lines(made: Puzzle, ending: fn(grid.Entry) -> Text) -> List<Text> {
  var lines = List<Text>()
  for direction in Direction.all {
    lines += ["", direction.title]
    for clue in made.clues.filter(clue => clue.entry.direction == direction) {
      lines.push("{"{clue.entry.label}".pad_start(3)}. {clue.wording()}{ending(clue.entry)}")
    }
  }

  lines
}
