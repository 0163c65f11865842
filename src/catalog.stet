// The clues that the setter may choose from, and how much it likes each kind.
import ./clues { Clue, Link, Property, Rule, Small }
import ./grades { Grade }
import ./grid { Entry, Filling }
import ./numbers { Number, span }

// Dull kinds are those that can be said of almost any number. They're a last resort.
pub table Kind       | dullness: Int | first_grade: Grade {
  square             | 0             | :easy
  cube               | 0             | :easy
  prime              | 0             | :easy
  triangular         | 1             | :medium
  fibonacci          | 1             | :medium
  palindrome         | 1             | :easy
  power              | 1             | :easy
  scaled             | 0             | :easy
  digit_sum          | 0             | :easy
  digit_product      | 1             | :medium
  reversed           | 1             | :easy
  rearranged         | 2             | :medium
  squared            | 0             | :medium
  divisible          | 2             | :medium
  added              | 2             | :easy
  multiplied         | 0             | :hard
  multiple_of_number | 4             | :easy
  own_digit_sum      | 4             | :easy
  own_digit_product  | 4             | :medium
  shifted            | 6             | :easy
}

pub fn Kind.is_dull(self) -> Bool { @dullness >= 4 }

pub fn kinds_for(grade: Grade) -> List<Kind> {
  Kind.all.filter(kind => grade.is_at_least(kind.first_grade))
}

// Returns every rule of one kind that `entry` might be given, true or not, mentioning only
// `others`.
pub fn rules(kind: Kind, entry: Entry, others: [Entry], grade: Grade) -> List<Rule> {
  as_long = others.filter(other => other.length == entry.length)
  match kind {
    :square => alone([:square])
    :cube => alone([:cube])
    :prime => if entry.length <= longest_prime(grade) { alone([:prime]) } else { [] }
    :triangular => alone([:triangular])
    :fibonacci => alone([:fibonacci])
    :palindrome => alone([:palindrome])
    :power => alone([:power_of(2), :power_of(3)])
    :scaled => linked(smalls().flat_map(by => [Link.times(by), Link.divided_by(by)]), others)
    :digit_sum => linked([:digit_sum], others)
    :digit_product => linked([:digit_product], others)
    :reversed => linked([:reversed], as_long)
    :rearranged => linked([:rearranged], as_long.filter(other => other.length > 2))
    :squared => linked([:squared, :square_root], others)
    :divisible => linked([:multiple, :factor], others)
    :added => combined(:sum, others) + combined(:difference, others)
    :multiplied => combined(:product, others)
    :multiple_of_number => alone(span(7, highest_factor(grade)).map(n => Property.multiple_of(n)))
    :own_digit_sum => alone(span(2, 35).map(n => Property.digits_add_to(n)))
    :own_digit_product => alone(span(2, 200).map(n => Property.digits_multiply_to(n)))
    :shifted => linked(span(1, 20).flat_map(by => [Link.plus(by), Link.minus(by)]), others)
  }
}

// These two keep the arithmetic within reach of pencil and paper.
fn longest_prime(grade: Grade) -> Int {
  if grade is :easy { 2 } else { 3 }
}

fn highest_factor(grade: Grade) -> Number {
  if grade is :easy { 25 } else { 99 }
}

fn smalls() -> List<Small> { [2, 3, 4, 5, 6, 7, 8, 9] }

fn alone(properties: [Property]) -> List<Rule> { properties.map(property => Rule.alone(property)) }

fn linked(links: [Link], others: [Entry]) -> List<Rule> {
  links.flat_map(link => others.map(other => Rule.linked(link, other)))
}

fn combined(operation: clues.Operation, others: [Entry]) -> List<Rule> {
  var found = List<Rule>()
  for i, left in others {
    for j, right in others {
      if i < j or (i > j and operation is :difference) {
        found.push(:combined(operation, left, right))
      }
    }
  }

  found
}

pub data Offer { kind: Kind, clue: Clue }

// Returns every clue in the catalog that's true of one entry in a filled grid.
pub fn offers(entry: Entry, entries: [Entry], filling: Filling, grade: Grade) -> List<Offer> {
  others = entries.filter(other => other != entry)
  var found = List<Offer>()
  for kind in kinds_for(grade) {
    for rule in rules(kind, entry, others, grade) {
      clue = Clue { entry, rule }
      names_answer = rule is :alone(:multiple_of(factor)) and factor == entry.read(filling)
      if clue.is_true_of(filling) and not names_answer { found.push(Offer { kind, clue }) }
    }
  }

  found
}
