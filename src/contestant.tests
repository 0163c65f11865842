// A contestant who has only the printed page. They read the grid and the clues back from the text,
// and work out what each clue means in their own way, with none of the program's code.
import ./decoy_search
import ./drawing
import ./explain { Origin }
import ./grades { Grade }
import ./printout
import ./puzzle { Puzzle }
import ./setter
import ./svg_key
import ./transcript

pub type Cell = (Int, Int)
pub data Question { name: Text, cells: List<Cell>, wording: Text, mentions: List<Text> }
pub type Answers = Map<Text, Int>

pub fn read_questions(page: Str) -> List<Question> {
  rows = page.lines().filter(line => line.starts_with("|"))
  var starts = Map<Text, Cell>(), whites = Set<Cell>()
  for row in 0..rows.size / 2 {
    for column, box in rows[2 * row].trim_chars("|").split('|').list() {
      if box != "#####" { whites.add((row, column)) }
      starts[box.trim()] = (row, column)
    }
  }

  var questions = List<Question>(), heading = ""
  for line in page.lines() {
    if line == "Across" or line == "Down" { heading = line }
    (label, some(wording)) = line.trim().cut_text(". ") else continue
    if heading.is_empty() { continue }
    var cell = starts[label], cells = List<Cell>()
    while whites.has(cell) {
      cells.push(cell)
      cell = if heading == "Down" { (cell.0 + 1, cell.1) } else { (cell.0, cell.1 + 1) }
    }

    words = wording.replace(",", "").words().map(word => "{word}")
    var mentions = List<Text>()
    for at, word in words {
      if word == "Across" or word == "Down" { mentions.push("{words[at - 1]} {word}") }
    }

    questions.push(Question { name: "{label} {heading}", cells, wording, mentions })
  }

  expect Set.of(questions.flat_map(question => question.cells)) == whites
  questions
}

fn up_to(n: Int) -> List<Int> { List.filled_by(n, i => i + 1) }
fn digits(n: Int) -> List<Int> { "{n}".bytes.map(byte => Int(byte) - 48) }

fn backward(n: Int) -> Int {
  "{n}".bytes.reversed().to_int() else panic("it's all digits")
}

fn product(factors: [Int]) -> Int {
  if factors.is_empty() { 1 } else { factors[0] * product(factors[1..]) }
}

fn Question.everything(self) -> List<Int> {
  up_to(10.pow(@cells.size) - 1)[10.pow(@cells.size - 1) - 1..]
}

// Returns the answers that the clue allows, if the entries that it mentions are `given`.
fn Question.allowed(self, given: [Int]) -> List<Int> {
  var text = copy @wording
  for at, name in @mentions {
    (before, some(after)) = text.cut_text(name) else panic("it's mentioned")
    text = before + ["X", "Y"][at] + after
  }

  words = text.words().list()
  x = given.first() else 0
  y = given.last() else 0
  k = words[words.size - 1].to_int() else 0
  found: List<Int> = match text.trim_suffix(" {k}") {
    "A square" => up_to(100).map(n => n * n)
    "A cube" => up_to(30).map(n => n * n * n)
    "A prime" => @everything().filter(n => up_to(n).count(factor => n % factor == 0) == 2)
    "A triangular number" => up_to(150).map(n => up_to(n).sum())
    "A Fibonacci number" => [13, 21, 34, 55, 89, 144, 233, 377, 610, 987, 1597, 2584, 4181, 6765]
    "A palindrome" => @everything().filter(n => digits(n) == digits(n).reversed())
    "A power of" => up_to(14).map(n => k.pow(n))
    "A multiple of" => up_to(9999 / k).map(n => n * k)
    "Its digits add up to" => @everything().filter(n => digits(n).sum() == k)
    "Its digits multiply to" => @everything().filter(n => product(digits(n)) == k)
    "Twice X" => [x + x]
    "Half of X" => if x % 2 == 0 { [x / 2] } else { [] }
    "X divided by" => if x % k == 0 { [x / k] } else { [] }
    "X plus" => [x + k]
    "X minus" => [x - k]
    "The digit sum of X" => [digits(x).sum()]
    "The digit product of X" => [product(digits(x))]
    "X written backward" => [backward(x)]
    "The digits of X, rearranged" => arrangements(digits(x))
    "The square of X" => [x * x]
    "The square root of X" => up_to(100).filter(n => n * n == x)
    "A multiple of X" => up_to(9999 / x).map(n => n * x)
    "A factor of X" => up_to(x).filter(n => x % n == 0)
    "X plus Y" => [x + y]
    "X minus Y" => [x - y]
    "X times Y" => [x * y]
    else => {
      expect words[1..] == ["times", "X"]
      names = ["Three", "Four", "Five", "Six", "Seven", "Eight", "Nine"]
      [x * (3 + (names.find(words[0]) else panic("the clue makes no sense")))]
    }
  }

  found.filter(n => 10.pow(@cells.size - 1) <= n < 10.pow(@cells.size))
}

fn Question.is_true_of(self, answers: Answers) -> Bool {
  @allowed(@mentions.map(name => answers[name])).has(answers[@name])
}

fn arrangements(pile: [Int]) -> List<Int> {
  if pile.is_empty() { return [0] }
  var found = List<Int>()
  for at, last in pile {
    for start in arrangements(pile[..at] + pile[at + 1..]) { found.push_unique(10 * start + last) }
  }

  found
}

fn Question.digit_at(self, number: Int, cell: Cell) -> Int? {
  place = try @cells.find(cell)
  number / 10.pow(@cells.size - 1 - place) % 10
}

// The answers that an entry could still have.
pub type Lists = Map<Text, List<Int>>

// Crosses out the numbers that no number in a crossing entry's list agrees with.
fn crossed(question: Question, numbers: [Int], questions: [Question], lists: Lists) -> List<Int> {
  var left = copy numbers
  for other in questions.filter(other => other.name != question.name) {
    shared = question.cells.first_where(cell => other.cells.has(cell)) else continue
    possible = Set.of(lists[other.name].map(number => other.digit_at(number, shared)))
    left.retain(number => possible.has(question.digit_at(number, shared)))
  }

  left
}

// Returns the values of one of a clue's entries with which the clue can hold.
fn supported(clue: Question, name: Str, lists: Lists) -> List<Int> {
  var choices: List<List<Int>> = [[]], found = Set<Int>()
  for mention in clue.mentions {
    choices = choices.flat_map(choice => lists[mention].map(number => choice + [number]))
  }

  own = Set.of(lists[clue.name])
  for choice in choices {
    answers = clue.allowed(choice).filter(answer => own.has(answer))
    if clue.mentions.find(name) is some(at) {
      if not answers.is_empty() { found.add(choice[at]) }
    } else {
      found.extend(answers)
    }
  }

  found.keys().sorted()
}

// Finds two fillings at most, by crossing out what it can and then trying each answer to some
// entry.
pub fn fillings(questions: [Question], take lists: Lists) -> List<Answers> {
  var size_before = -1
  while lists.values().sum(list => list.size) != size_before {
    size_before = lists.values().sum(list => list.size)
    for question in questions {
      lists[question.name] = crossed(question, lists[question.name], questions, lists)
      if question.mentions.is_empty() { continue }
      if product(question.mentions.map(name => lists[name].size)) > 300 { continue }
      for name in [question.name] + question.mentions {
        lists[name] = supported(question, name, lists)
      }
    }
  }

  if lists.any((_, list) => list.is_empty()) { return [] }
  open = lists.keys().filter(name => lists[name].size > 1)
  name = open.min_by(name => lists[name].size)
    else return [Map.of(questions, question => (question.name, lists[question.name][0]))]

  var found = List<Answers>()
  for guess in lists[name] {
    var guessed = copy lists
    guessed[name] = [guess]
    found += fillings(questions, guessed)
    if found.size >= 2 { return copy found[..2] }
  }

  found
}

pub fn key_answers(key: Str, questions: [Question]) -> Answers {
  rows = key.lines().filter(line => line.starts_with("|"))
  var answers = Map<Text, Int>()
  for question in questions {
    shown = question.cells.map(((row, column)) => "{Char(rows[2 * row + 1][6 * column + 3])}")
    expect key.contains(". {question.wording} = {shown.join("")}\n")
    answers[question.name] = shown.join("").to_int() else panic("a square is blank")
  }

  answers
}

fn numbers_in(sentence: Str) -> List<Int> {
  sentence.trim_suffix(".").words().filter_map(word => word.trim_suffix(",").to_int())
}

fn numbers_after(lines: [Str], prefix: Str) -> List<Int>? {
  numbers_in(try lines.first_where(line => line.starts_with(prefix)))
}

// A digit that's been written in the grid, and the number of the step that settled it.
type Penciled { digit: Int, step: Int }

// What the contestant has on paper, partway through the key.
type Paper { lists: Lists, started: Set<Text> = Set(), grid: Map<Cell, Penciled> = Map() }

// As in "4_7".
fn Paper.digits_of(self, question: Question) -> Text {
  question.cells
    .map(cell => if @grid.get(cell) is some(known) { "{known.digit}" } else { "_" })
    .join("")
}

// Someone who runs through the squares, the multiples and so on gets no help from a middle digit.
// With triangular numbers, they get none from any digit after a blank.
fn helpful_digits(written: Str, wording: Str) -> Text {
  is_run = wording.starts_with("A ") and wording != "A palindrome"
  (some(first), some(last)) = (written.find('_'), written.find_last('_')) else return written
  if wording == "A triangular number" {
    written[..first].pad_end(written.size, '_')
  } else if is_run {
    written[..first] + "_".repeat(last - first) + written[last..]
  } else {
    written
  }
}

fn is_like(number: Int, pattern: Str) -> Bool {
  for place, digit in "{number}".bytes {
    if pattern[place] != '_' and pattern[place] != digit { return false }
  }

  true
}

// Returns the sentence that ought to open a step, and the list that the step ought to show. `left`
// has the numbers that the clue allows, if the step uses one.
fn Paper.opening(self, question: Question, clue: Question?, left: [Int]) -> (Text, List<Int>) {
  source = match clue {
    none => ""
    some(used) if used.name == question.name => used.wording
    some(used) => "Use the clue to {used.name}, \"{used.wording}\""
  }

  if @started.has(question.name) {
    return ("Go back to its list. {source}.".trim_suffix(" ."), @lists[question.name])
  }

  pattern = helpful_digits(@digits_of(question), clue?.wording else "")
  listed = left.filter(number => is_like(number, pattern))
  if clue is none { return ("The grid has {pattern}.", listed) }
  (
    if pattern.trim_chars("_").is_empty() { "{source}." } else { "{source}, like {pattern}." },
    listed,
  )
}

// Checks a remark such as "The last digit must be 0 or 1, because of 3 Across." against that other
// entry's list, and returns the numbers that it leaves.
fn Paper.obey(
  self,
  remark: Str,
  question: Question,
  questions: [Question],
  numbers: [Int],
) -> List<Int> {
  (demand, some(cause)) = remark.cut_text(", because of ") else panic("the remark makes no sense")
  words = demand.words().list()
  cell = match words[1] {
    "first" => question.cells[0]
    "second" => question.cells[1]
    "third" => question.cells[2]
    "last" => question.cells[question.cells.size - 1]
    else => panic("the remark names no digit")
  }

  other = questions.first_where(other => cause == "{other.name}.") else panic("it names no entry")
  expect other.name != question.name and other.cells.has(cell)
  possible = Set.of(@lists[other.name].filter_map(number => other.digit_at(number, cell)))
  named = numbers_in(demand)
  is_required = words[3] == "must"
  if is_required {
    expect named == possible.keys().sorted() and not demand.contains(" and ")
  } else {
    expect words[3] == "can't" and not possible.has_any(Set.of(named))
  }

  numbers.filter(
    number => named.any(digit => question.digit_at(number, cell) == digit) == is_required
  )
}

// Writes in each digit that all of an entry's candidates share.
fn Paper.keep(edit self, question: Question, kept: [Int], step: Int) {
  @started.add(question.name)
  @lists[question.name] = kept
  for cell in question.cells {
    if Set.of(kept.filter_map(number => question.digit_at(number, cell))).keys() is [digit] {
      expect @grid.get_or_insert(cell, Penciled { digit, step }).digit == digit
    }
  }
}

// Does a step as it's written, and checks that every sentence is true, and that they account for
// each candidate that's struck out.
fn Paper.take_step(edit self, step: Int, lines: [Str], questions: [Question], limit: Int) {
  (title, some(reason)) = lines[0].trim().cut_text(": ") else panic("the step has no title")
  question = questions.first_where(question => title == "{step}. {question.name}")
    else panic("the step names no entry")
  owner = questions.first_where(other => reason.contains("clue to {other.name},")) else question
  clue: Question? = if reason.contains(owner.wording) { owner } else { none }
  var left = @lists[question.name]
  if clue is some(used) {
    others = ([used.name] + used.mentions).filter(name => name != question.name)
    expect others.size == used.mentions.size and @started.has_all(Set.of(others))
    expect product(others.map(name => @lists[name].size)) <= limit
    left = supported(used, question.name, @lists)
  }

  listed = numbers_after(lines, "Candidates:") else panic("the step lists nothing")
  kept = numbers_after(lines, "Keep:") else numbers_after(lines, "Answer:") else listed
  expect ("{reason}", listed) == @opening(question, clue, left)
  expect listed.size <= limit
  expect kept == crossed(question, left, questions, @lists)
  expect lines.any(line => line.starts_with("Answer:")) == (kept.size == 1)

  var standing = copy listed, to_write: Text? = none
  for line in lines[2..] {
    if line.starts_with("The clue leaves ") {
      standing.retain(number => left.has(number))
      expect numbers_in(line) == standing
    } else if line.strip_prefix("Write in ") is some(digits_shown) {
      to_write = digits_shown.trim_suffix(".")
    } else if not line.starts_with("Keep:") and not line.starts_with("Answer:") {
      fewer = @obey(line, question, questions, standing)
      expect fewer.size < standing.size
      standing = fewer
    }
  }

  expect standing == kept
  written_before = @digits_of(question)
  @keep(question, kept, step)
  written = @digits_of(question)
  expect to_write == if kept.size > 1 and written != written_before { written } else { none }
}

fn follow_key(key: Str, questions: [Question], limit: Int) -> Paper {
  (_, some(order)) = key.cut_text("Order of attack\n") else panic("there's no order of attack")
  var paper = Paper { lists: Map.of(questions, question => (question.name, question.everything())) }
  for at, step in order.replace("\n     ", "|").lines() {
    paper.take_step(at + 1, step.split('|').list(), questions, limit)
  }

  paper
}

// The program suggests other answers, and the contestant holds them to the printed clues.
fn expect_nothing_given_away(made: Puzzle, questions: [Question], answers: Answers) {
  var varied = Set<Text>()
  for decoy in decoy_search.find_quickly(made.clues, made.solution) else [] {
    others = Map.of(made.shape.entries, entry => (entry.name(), Int(decoy.answer(entry))))
    for question in questions {
      changed = ([question.name] + question.mentions).any(name => others[name] != answers[name])
      if changed { expect question.is_true_of(others) }
      if others[question.name] != answers[question.name] { varied.add(question.name) }
    }
  }

  expect varied == Set.of(answers.keys())
}

// These are the smaller rules in NOTES.md, as far as the printed page shows them.
fn expect_house_style(questions: [Question], answers: Answers, grade: Grade) {
  expect Set.of(answers.values()).size == answers.size
  expect questions.any(question => not question.mentions.is_empty())

  var pairs = Set<(Text, Text)>()
  for question in questions {
    answer = answers[question.name]
    expect digits(answer).count(digit => digit == 0) <= 1
    expect question.wording != "A multiple of {answer}"
    if question.wording == "A prime" {
      expect answer < if grade is :easy { 100 } else { 1000 }
    }

    if question.mentions.size == 2 and question.wording.contains(" times ") {
      expect grade is :hard
    }

    if grade is :easy { expect not is_too_hard_for_easy(question) }

    names = ([question.name] + question.mentions).sorted()
    for at, one in names {
      for other in names[at + 1..] {
        expect not pairs.has((one, other))
        pairs.add((one, other))
      }
    }
  }
}

fn is_too_hard_for_easy(question: Question) -> Bool {
  words: List<Str> = if question.mentions.is_empty() {
    ["triangular", "Fibonacci", "multiply"]
  } else {
    ["product", "rearranged", "square", "multiple", "factor"]
  }

  words.any(word => question.wording.contains(word))
}

pub fn first_lists(questions: [Question]) -> Lists {
  Map.of(
    questions,
    question => (
      question.name,
      if question.mentions.is_empty() { question.allowed([]) } else { question.everything() },
    ),
  )
}

fn sit_the_contest(side: Int, grade: Grade, seed: Int) {
  made = setter.make(side, grade, seed)
  (questions, answers) = solve_and_follow_key(made, side, grade, :seed(seed))
  expect_nothing_given_away(made, questions, answers)
  expect_house_style(questions, answers, grade)
}

pub fn solve_and_follow_key(
  made: Puzzle,
  side: Int,
  grade: Grade,
  origin: Origin,
) -> (List<Question>, Answers) {
  text = printout.puzzle_text(made)
  questions = read_questions(text)
  key = printout.key_text(made, origin)
  answers = key_answers(key, questions)
  lists = first_lists(questions)
  for question in questions {
    expect question.is_true_of(answers)
    expect lists[question.name].size > 1
  }

  expect fillings(questions, lists) == [answers]
  limit = match grade {
    :easy => 6
    :medium => 12
    :hard => 24
  }

  expect text.contains("you never need to list more than {limit} candidates")
  expect text.lines().count(line => line.starts_with("|")) == 2 * side
  paper = follow_key(key, questions, limit)
  for question in questions {
    expect paper.digits_of(question) == "{answers[question.name]}"
  }

  // In the key's picture, the small number in each square is the step that settles it.
  page = drawing.read(svg_key.picture(made, origin))
  boxes = transcript.squares(page)
  for (row, column), penciled in paper.grid {
    expect transcript.thirds(page, boxes[row][column])[2] == "{penciled.step}"
  }

  (questions, answers)
}

test "a contestant finds just the key's filling of a small puzzle, and can follow the key" {
  set_time_limit(120s)
  sit_the_contest(each(3..6), each(Grade.all), each(0..4))
}

test "a contestant finds just the key's filling, and can follow the key, for any seed" (
  seed: Int,
  grade: Grade,
) {
  set_time_limit(120s)
  sit_the_contest(3, grade, seed)
}

test "a contestant finds just the key's filling of a large puzzle, and can follow the key" {
  set_time_limit(120s)
  sit_the_contest(each(6..9), each(Grade.all), 1)
}

test "a contestant can follow keys that have had triangular numbers with known last digits" {
  set_time_limit(120s)
  (side, grade, seed) = each((5, Grade.medium, 96), (3, :hard, 7))
  sit_the_contest(side, grade, seed)
}
