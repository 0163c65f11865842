import ./helpers { left_open, ring_clues }

test "a puzzle mentions other entries, and is too much for the grade below" {
  grade = each(Grade.all)
  made = make(each(3, 5), grade, each(1, 2))
  expect made.clues.any(clue => clue.rule is not :alone(_))
  expect echo_count(made.clues) == 0
  if grade is not :easy {
    expect made.steps.any(
      step => step.listed.size > grade.limit / 2 or step.move.clue?.rule is some(:combined(_, _, _))
    )
  }
}

test "no order of steps finishes a puzzle with the lists of the grade below" {
  (grade, limit_below) = each((Grade.medium, 6), (:hard, 12))
  made = make(each(3, 4), grade, each(0..3))
  expect not left_open(made.clues, limit_below).is_empty()
}

test "triangular numbers start lists in both medium and hard puzzles" {
  grade = each(Grade.medium, :hard)
  steps = List.filled_by(6, seed => make(3, grade, seed)).flat_map(made => made.steps)
  expect steps.any(step => step.starts_list and step.move.clue?.rule is some(:alone(:triangular)))
}

test "a seed always gives the same puzzle, and another seed gives another" {
  expect make(3, :medium, 7).clues == make(3, :medium, 7).clues
  expect make(3, :medium, 7).clues != make(3, :medium, 8).clues
}

test "two clues about the same pair of entries are an echo" {
  var clues = ring_clues()
  clues[0].rule = :linked(:minus(13), clues[2].entry)
  expect echo_count(clues) == 0
  clues[2].rule = :linked(:plus(13), clues[0].entry)
  expect echo_count(clues) == 1
}
