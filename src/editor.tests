// An organizer swaps some clues, and the contestant, who shares no code with the program's search,
// works out what the program ought to say about the result.
import random
import ./catalog
import ./clues { Clue }
import ./contestant { Answers, Question, fillings, first_lists }
import ./grades { Grade }
import ./grid { Direction }
import ./helpers { left_open }
import ./printout
import ./puzzle { Puzzle }
import ./puzzle_file
import ./setter
import ./vetting

// Most of the new clues are true, and the rest give any digit sum.
fn edited_text(made: Puzzle, edit rng: random.Rng) -> Text {
  entries = made.shape.entries
  var clues = copy made.clues
  for _ in 0..1 + rng.below(2) {
    edit clue = clues[rng.below(clues.size)]
    offers = catalog.offers(clue.entry, entries, made.solution, :hard).map(offer => offer.clue.rule)
    anything = catalog.rules(:own_digit_sum, clue.entry, [], :hard)
    clue.rule =
      rng.choice(if rng.chance(0.85) { offers } else { anything }) else panic("there are some")
  }

  var text = "{printout.puzzle_text(made).cut_text("Across\n").0}"
  for direction in Direction.all {
    text += "{direction.title}\n"
    for clue in clues.filter(clue => clue.entry.direction == direction) {
      text += "{clue.entry.label}. {clue.wording()}\n"
    }
  }

  text
}

fn can_be(questions: [Question], name: Str, is_wanted: fn(Int) -> Bool) -> Bool {
  var lists = first_lists(questions)
  lists[name].retain(is_wanted)
  not fillings(questions, lists).is_empty()
}

fn first_given_away(questions: [Question], answers: Answers) -> Text? {
  apart = List.filled_by(questions.size, at => Question {
    ..questions[at],
    cells: questions[at].cells.map(((row, column)) => (row + 10 * at, column)),
  })

  names = questions.map(question => question.name)
  names.first_where(name => not can_be(apart, name, number => number != answers[name]))
}

// Returns the grade, or the reason for a refusal, less any entry that has two answers.
pub fn due_verdict(questions: [Question], clues: [Clue], highest: Grade) -> Text {
  answers = match fillings(questions, first_lists(questions)) {
    [] => return "no filling works"
    [only] => only
    else => return "more than one filling works"
  }

  if first_given_away(questions, answers) is some(name) { return "the clues give away {name}" }
  names = left_open(clues, highest.limit).map(entry => entry.name())
  if not names.is_empty() {
    return "lists of {highest.limit} can't finish it: {names.join(", ")}"
  }

  Grade.all.first_where(grade => left_open(clues, grade.limit).is_empty())?.name else "none"
}

// Returns the verdict's first word.
fn expect_due_verdict(made: Puzzle, highest: Grade, edit rng: random.Rng) -> Text {
  text = edited_text(made, edit rng)
  questions = contestant.read_questions(text)
  proposal = puzzle_file.read(text)
  due = due_verdict(questions, proposal.clues, highest)
  accepted = vetting.vet(proposal.shape, proposal.clues, highest) catch refusal {
    if refusal is :several_fillings(entry, smaller, larger) {
      expect due == "more than one filling works" and smaller < larger
      for answer in [smaller, larger] {
        expect can_be(questions, entry.name(), number => number == answer)
      }
    } else {
      expect refusal.reason() == due
    }

    return due.cut(' ').0
  }

  expect accepted.grade.name == due
  (printed, _) = contestant.solve_and_follow_key(accepted, made.shape.side, accepted.grade, :file)
  expect printed == questions
  due
}

test "edits meet with every verdict, and each is the one that's due" {
  set_time_limit(120s)
  var rng = random.new(1), verdicts = Set<Text>()
  for seed in 0..15 {
    made = setter.make(3, Grade.all[seed % 3], seed)
    for highest in [Grade.easy, :medium, :hard, :hard, :hard] {
      verdicts.add(expect_due_verdict(made, highest, edit rng))
    }
  }

  expect verdicts.keys().sorted() == ["easy", "hard", "lists", "medium", "more", "no", "the"]
}
