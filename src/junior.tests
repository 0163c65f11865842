import ./contestant
import ./editor
import ./explain { Origin }
import ./printout
import ./puzzle_file
import ./setter
import ./transcript

// Returns the junior puzzle's grade, or the reason that there's none.
fn verdict(senior: Puzzle, highest: Grade) -> Text {
  made = reword(senior, highest).made catch e { return e.refusal.reason() }
  made.grade.name
}

// The organizer rewords the seniors' printed page by hand, from their key.
fn reworded_by_hand(senior: Puzzle) -> Text {
  var page = printout.puzzle_text(senior)
  for line in printout.key_text(senior, :file).lines() {
    (printed, some(answer)) = line.cut_text(" number = ") else continue
    (before, some(after)) = page.cut_text("{printed} number\n") else panic("it's on the page")
    total = answer.bytes.sum(byte => Int(byte) - 48)
    page = "{before}{printed.cut('.').0}. Its digits add up to {total}\n{after}"
  }

  page
}

// Returns the verdict's first word, or "same" if there was nothing to reword.
fn expect_due_rewording(side: Int, grade: Grade, seed: Int) -> Text {
  senior = setter.make(side, grade, seed)
  page = reworded_by_hand(senior)
  if page == printout.puzzle_text(senior) {
    expect reword(senior, grade) == Rewording { made: senior, is_changed: false }
    return "same"
  }

  questions = contestant.read_questions(page)
  due = editor.due_verdict(questions, puzzle_file.read(page).clues, grade)
  made = reword(senior, grade).made catch e {
    expect e.refusal.reason().starts_with(due)
    return due.cut(' ').0
  }

  expect made.grade.name == due
  origin = Origin.reworded(seed, grade)
  (printed, answers) = contestant.solve_and_follow_key(made, side, made.grade, origin)
  expect printed == questions
  expect answers == contestant.key_answers(
    printout.key_text(senior, :seed(seed)),
    contestant.read_questions(printout.puzzle_text(senior)),
  )
  key = printout.key_text(made, origin).lower_ascii()
  expect not key.contains("triangular") and not key.contains("fibonacci")
  transcript.expect_puzzle_matches_text(made)
  _ = transcript.expect_key_matches_text(made, origin)
  due
}

test "seeds meet with every verdict, and each is the one that the contestant finds due" {
  set_time_limit(120s)
  var verdicts = Set<Text>()
  for seed in 0..10 {
    for grade in [Grade.medium, :hard] { verdicts.add(expect_due_rewording(3, grade, seed)) }
  }

  expect verdicts.keys().sorted() == ["easy", "hard", "lists", "medium", "more", "same", "the"]
}

test "any seed's rewording gets the verdict that the contestant finds due" (
  seed: Int,
  grade: Grade,
) {
  set_time_limit(120s)
  _ = expect_due_rewording(3, grade, seed)
}

test "larger puzzles, with answers of four digits, are reworded at the grade that's due" {
  set_time_limit(120s)
  expect expect_due_rewording(4, :medium, 19) == "easy"
  expect expect_due_rewording(5, :hard, 10) == "hard"
}

test "the grade can drop by two" { expect verdict(setter.make(3, :hard, 17), :hard) == "easy" }

test "the grade rises only as far as the highest that's accepted" {
  senior = setter.make(3, :medium, 26)
  expect verdict(senior, :medium).starts_with("lists of 12 can't finish it")
  expect verdict(senior, :hard) == "hard"
}
