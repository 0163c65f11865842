import ./helpers { ring_clues }
import ./worksheet { Move }

test "a puzzle mentions other entries, and is too much for the grade below" {
  grade = each(Grade.all)
  made = make(each(3, 5), grade, each(1, 2))
  expect made.clues.any(clue => clue.rule is not :alone(_))
  expect echo_count(made.clues) == 0
  if grade is not :easy {
    expect made.steps.any(
      step => step.listed.size > grade.limit / 2 or step.move.clue?.rule is some(:combined(_, _, _))
    )
  }
}

test "no order of steps finishes a puzzle with the lists of the grade below" {
  (grade, limit_below) = each((Grade.medium, 6), (:hard, 12))
  made = make(each(3, 4), grade, each(0..3))

  // Every move is tried again and again, in case the search for an attack overlooks one.
  var sheet = worksheet.Worksheet.new(made.shape.entries), has_moved = true
  while has_moved {
    has_moved = false
    for entry in made.shape.entries {
      for move in [Move { entry, clue: none }] + made.clues.map(clue => Move { entry, clue }) {
        step = sheet.consider(move, limit_below) else continue
        if step.starts_list or step.kept.size < step.listed.size { has_moved = true }
        sheet.record(step)
      }
    }
  }

  expect not made.shape.entries.all(entry => sheet.is_settled(entry))
}

test "triangular numbers start lists in both medium and hard puzzles" {
  grade = each(Grade.medium, :hard)
  steps = List.filled_by(6, seed => make(3, grade, seed)).flat_map(made => made.steps)
  expect steps.any(step => step.starts_list and step.move.clue?.rule is some(:alone(:triangular)))
}

test "a seed always gives the same puzzle, and another seed gives another" {
  expect make(3, :medium, 7).clues == make(3, :medium, 7).clues
  expect make(3, :medium, 7).clues != make(3, :medium, 8).clues
}

test "two clues about the same pair of entries are an echo" {
  var clues = ring_clues()
  clues[0].rule = :linked(:minus(13), clues[2].entry)
  expect echo_count(clues) == 0
  clues[2].rule = :linked(:plus(13), clues[0].entry)
  expect echo_count(clues) == 1
}
