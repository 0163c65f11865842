// Puts a puzzle's instructions and its steps into words, for both the text and the pictures.
import ./grades { Grade }
import ./grid { Grid, Square }
import ./numbers { Digit, Number }
import ./puzzle { Puzzle }
import ./worksheet { Step }

pub const instructions: List<Text> = [
  "Put one digit in each white square, so that every clue is true.",
  "No entry begins with zero, and only one filling works.",
]

pub fn grade_note(made: Puzzle) -> Text {
  "{made.grade.title}: you never need to list more than {made.grade.limit} candidates at a time."
}

// Where a puzzle came from. A seed's junior puzzle has a grade of its own, so it takes the seniors'
// grade to make it again.
pub type Origin = file | seed(Int) | reworded(seed: Int, seniors: Grade)

// Returns the grade that a key gives first, and the words that end its heading.
pub fn Origin.heading(self, made: Puzzle) -> (Grade, Text) {
  match self {
    :file => (made.grade, "from a file")
    :seed(seed) => (made.grade, "seed {seed}")
    :reworded(seed, seniors) => (seniors, "seed {seed}, junior sheet: {made.grade.name}")
  }
}

// Says where the step's candidates come from.
pub fn reason(step: Step) -> Text {
  pattern = blanked(step.pattern)
  clue = step.move.clue else {
    return if step.starts_list { "The grid has {pattern}." } else { "Go back to its list." }
  }

  wording = if clue.entry == step.move.entry {
    clue.wording()
  } else {
    "Use the clue to {clue.entry.name()}, \"{clue.wording()}\""
  }

  if not step.starts_list { return "Go back to its list. {wording}." }
  if step.pattern.all(digit => digit is none) { "{wording}." } else { "{wording}, like {pattern}." }
}

// Returns a sentence for each thing that strikes candidates out, and one for any digits gained.
pub fn remarks(step: Step, shape: Grid) -> List<Text> {
  entry = step.move.entry
  var sentences = List<Text>(), left = copy step.fitting
  if left.size < step.listed.size { sentences.push("The clue leaves {series(left, "and")}.") }

  for place, marks in step.marks {
    struck =
      Set.of(left.map(number => entry.digit(number, place)).filter(digit => not marks[digit]))
    if struck.is_empty() { continue }
    left.retain(number => marks[entry.digit(number, place)])

    other = shape.crossing(entry, entry.square(place)) else panic("only a crossing strikes a digit")
    allowed = List.filled_by(10, digit => digit).filter(digit => marks[digit])
    demand = if allowed.size <= struck.size + 2 {
      "must be {series(allowed, "or")}"
    } else {
      "can't be {series(struck.keys().sorted(), "or")}"
    }

    sentences.push("The {ordinal(place, entry.length)} digit {demand}, because of {other.name()}.")
  }

  if step.kept.size > 1 and not settled_squares(step).is_empty() {
    sentences.push("Write in {blanked(shared_digits(step))}.")
  }

  sentences
}

// Returns the squares whose digits are first known after this step.
pub fn settled_squares(step: Step) -> List<Square> {
  var squares = List<Square>()
  for place, digit in shared_digits(step) {
    if digit is not none and worksheet.written(step.marks[place]) is none {
      squares.push(step.move.entry.square(place))
    }
  }

  squares
}

// Returns the digit at each place where all the remaining candidates agree.
fn shared_digits(step: Step) -> List<Digit?> {
  entry = step.move.entry
  List.filled_by(entry.length, place => {
    digits = step.kept.map(number => entry.digit(number, place))
    if digits.min() == digits.max() { digits.min() } else { none }
  })
}

fn blanked(pattern: [Digit?]) -> Text {
  pattern.map(digit => if digit is some(known) { "{known}" } else { "_" }).join("")
}

fn ordinal(place: Int, length: Int) -> Str {
  if place == length - 1 { "last" } else { ["first", "second", "third"][place] }
}

// As in "1, 4 or 9".
fn series<T: Shown>(items: [T], conjunction: Str) -> Text {
  words = items.map(item => "{item}")
  if words.size < 2 { return words.join("") }
  "{words[..words.size - 1].join(", ")} {conjunction} {words[words.size - 1]}"
}
