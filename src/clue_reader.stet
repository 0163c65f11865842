// Reads a clue back from its wording.
import ./clues { Clue, Link, Property, Rule, Small }
import ./grid { Direction, Entry, Grid }
import ./numbers { Number }

// Why some words aren't a clue.
pub data BadClue { reason: Text }

// Returns the words in small letters. A period or a comma counts as a word.
pub fn words_of(text: Str) -> List<Text> {
  text.lower_ascii().replace(".", " . ").replace(",", " , ").words().map(word => "{word}")
}

pub fn is_figure(word: Str) -> Bool { word.bytes.all(byte => byte.is_digit()) }

pub fn entry_at(label: Str, direction: Direction, shape: Grid) -> Entry {
  shape.entries.first_where(entry => entry.direction == direction and label.to_int() == entry.label)
    else fail BadClue { reason: "the grid has no {label} {direction.title}" }
}

// Returns the clue that `words` give to `entry`.
pub fn read(entry: Entry, words: [Text], shape: Grid) -> Clue {
  rule = phrase_of(words, shape).rule()
  if rule is :linked(:reversed | :rearranged, other) and other.length != entry.length {
    fail BadClue { reason: "{entry.name()} and {other.name()} need to be of equal length" }
  }

  if not clues.has_distinct_entries(entry, rule) {
    fail BadClue { reason: "a clue can't mention its own entry, or the same one twice" }
  }

  Clue { entry, rule }
}

// A clue's words, with E for each entry that they mention, and N for each other number in figures.
type Phrase { form: Text, mentions: List<Entry>, figures: List<Text> }

fn phrase_of(words: [Text], shape: Grid) -> Phrase {
  var form = List<Text>(), mentions = List<Entry>(), figures = List<Text>(), at = 0
  while at < words.size {
    word = words[at]
    if not is_figure(word) {
      form.push(word)
    } else if words.get(at + 1) is some(next) and Direction.from_name(next) is some(direction) {
      form.push("E")
      mentions.push(entry_at(word, direction, shape))
      at += 1
    } else {
      form.push("N")
      figures.push(word)
    }

    at += 1
  }

  Phrase { form: form.join(" "), mentions, figures }
}

fn Phrase.rule(self) -> Rule {
  match (@form[..], @mentions) {
    (_, []) => :alone(@property())
    (_, [other]) => :linked(@link(), other)
    ("E plus E", [left, right]) => :combined(:sum, left, right)
    ("E minus E", [left, right]) => :combined(:difference, left, right)
    ("E times E", [left, right]) => :combined(:product, left, right)
    else => fail unknown_wording()
  }
}

fn Phrase.property(self) -> Property {
  match @form {
    "a square" => :square
    "a cube" => :cube
    "a prime" => :prime
    "a triangular number" => :triangular
    "a fibonacci number" => :fibonacci
    "a palindrome" => :palindrome
    "a power of N" => :power_of(@small())
    "a multiple of N" => :multiple_of(@number())
    "its digits add up to N" => :digits_add_to(@number())
    "its digits multiply to N" => :digits_multiply_to(@number())
    else => fail unknown_wording()
  }
}

fn Phrase.link(self) -> Link {
  match @form {
    "twice E" => :times(2)
    "three times E" => :times(3)
    "four times E" => :times(4)
    "five times E" => :times(5)
    "six times E" => :times(6)
    "seven times E" => :times(7)
    "eight times E" => :times(8)
    "nine times E" => :times(9)
    "half of E" => :divided_by(2)
    "E divided by N" => :divided_by(@small())
    "E plus N" => :plus(@number())
    "E minus N" => :minus(@number())
    "the digit sum of E" => :digit_sum
    "the digit product of E" => :digit_product
    "E written backward" => :reversed
    "the digits of E , rearranged" => :rearranged
    "the square of E" => :squared
    "the square root of E" => :square_root
    "a multiple of E" => :multiple
    "a factor of E" => :factor
    else => fail unknown_wording()
  }
}

fn unknown_wording() -> BadClue {
  BadClue { reason: "that isn't one of the wordings for a clue" }
}

fn Phrase.small(self) -> Small {
  if @figures[0].to_int() is some(value) and Small.of(value) is some(small) { return small }
  fail BadClue { reason: "a power's base or a divisor has to be from 2 to 9" }
}

fn Phrase.number(self) -> Number {
  if @figures[0].to_int() is some(value) and Number.of(value) is some(number) { return number }
  fail BadClue { reason: "a number has to be from 0 to 9999" }
}
