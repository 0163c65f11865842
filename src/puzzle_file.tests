import ./grades { Grade }
import ./helpers { grid_of, ring_clues, ring_puzzle, ring_rows }
import ./printout
import ./samples { expected, ring }
import ./setter

type Reading = puzzle(Proposal) | fault(Text)

// Reads the text with a title above it. A fault's line is counted from below the title.
fn reading(text: Str, title: Str = "") -> Reading {
  proposal = read("{title}{text}") catch e {
    return match e {
      BadLine(bad) => :fault("{bad.number - title.count("\n")}: {bad.reason}")
      MissingClue(missing) => :fault(missing.entry.name())
    }
  }

  :puzzle(proposal)
}

test "a printed puzzle reads back as its grid and clues, with or without its key" {
  made = setter.make(each(3, 5), each(Grade.all), 3)
  text = printout.puzzle_text(made) + each("", "\n{printout.key_text(made, :seed(3))}")
  expect read(text) == Proposal { shape: made.shape, clues: made.clues }
}

test "titles, notes, blank lines, spaces, capitals, line ends and order don't matter" {
  text = each(
    "Key Stage 3\nAcross\n1. A cube\n{ring}",
    "Round 1\n#########\nKEY\n\n{ring}",
    "{ring}\n  key: mine\n1. Anything at all\n{ring}",
    ring.replace("\n", "\n \t\n\n"),
    ring.replace(" ", "   ").replace(".", " . ").replace("\n", " \n "),
    ring.upper_ascii(),
    "\u{feff}{ring.replace("\n", "\r\n")}\r\n",
    "...\n.#.\n...\nDown\n2. A square\n1. A power of 2\nAcross\n3. A multiple of 69\n1. A power of 3",
  )

  expect read(text) == Proposal { shape: grid_of(ring_rows), clues: ring_clues() }
}

test "a direction with no entries needs no heading" {
  expect read("..#\n###\n###\nAcross\n1. A square").clues.size == 1
}

test "a bad line is named by its number in the file, blank lines and all" {
  (from, to, fault) = each(
    (".#.", ".#", "2: expected a row of 3 squares, each . or #"),
    ("Across", "Across:", "5: expected Across or Down"),
    ("3. A", "3 A", "7: expected a label and a clue, as in \"1. A square\""),
    ("3. A", "c. A", "7: expected a label and a clue, as in \"1. A square\""),
    ("3. A", "2. A", "7: the grid has no 2 Across"),
    ("3. A", "1. A", "7: 1 Across already has a clue"),
    ("A square", "", "11: that isn't one of the wordings for a clue"),
    ("A square", "A square = 361", "11: that isn't one of the wordings for a clue"),
    ("A square", "Twice 3 Down", "11: the grid has no 3 Down"),
  )

  expect reading(ring.replace(from, to)) == :fault(fault)
}

test "the first entry that lacks a clue is named" {
  expect reading(ring.replace("3. A multiple of 69", "")) == :fault("3 Across")
  expect reading(ring.replace("Down", "KEY")) == :fault("1 Down")
}

test "a file with no grid is refused" {
  expect reading("") == :fault("1: there's no grid above here")
  expect reading("Round 1\n\nAcross\n1. A square") == :fault("3: there's no grid above here")
}

test "a title's underline or box isn't taken for the grid" {
  title = each("##########", "...\nRound 1\n#", "+-------+\n| Round 1 |\n+-------+")
  boxed = expected("ring").cut_text("at a time.\n\n").1 else panic("it has its instructions")
  expect read("{title}\n{each("{boxed}", ring)}")
    == Proposal { shape: grid_of(ring_rows), clues: ring_clues() }
}

test "if no rows make a square, the fault is looked for from the first that's like a grid's" {
  expect reading("Cup\n...\n.#") == :fault("3: expected a row of 3 squares, each . or #")
  expect reading("Cup\n..\n...\n.#") == :fault("2: the grid has to be from 3 to 8 squares wide")
}

test "a grid below the clues doesn't stand in for a damaged one" {
  expect reading("{ring.replace(".#.", ".x.")}\nKEY\n{ring}")
    == :fault("2: expected a row of 3 squares, each . or #")
}

type Width = Int where 1 <= it <= 10

data Title { name: Name, is_dotted: Bool, width: Width, has_note: Bool }

table Name | words: Str {
  short    | "Cup"
  numbered | "2027"
  keyed    | "Key Stage 3"
  heading  | "Down"
  foreign  | "Кубок"
  starred  | "## Round 1 ##"
}

fn Title.text(self) -> Text {
  underline = (if @is_dotted { "." } else { "#" }).repeat(@width)
  "{@name.words}\n{underline}\n\n{if @has_note { "No calculators.\n" } else { "" }}"
}

// Returns the text with each of its characters in turn left out, mistyped or doubled.
fn slips(text: Str) -> List<Text> {
  List.filled_by(text.size, at => at).flat_map(at => {
    typed: List<Str> = ["", "x", "#", text[at..at + 1].repeat(2)]
    typed.map(instead => "{text[..at]}{instead}{text[at + 1..]}")
  })
}

test "underlined titles change nothing in how a file is read, slips and all" (
  title: Title,
  subtitle: Title?,
  is_boxed: Bool,
) {
  set_time_limit(120s)
  above = title.text() + (subtitle?.text() else "")
  good: Text = if is_boxed { printout.puzzle_text(ring_puzzle()) } else { ring }
  for text in [good] + slips(good) {
    // That makes the grid's first row an underline of the note, which the next test covers.
    if not above.ends_with("\n\n") and text.starts_with("...\n\n") { continue }
    expect reading(text, above) == reading(text)
  }
}

test "a first row between words and a blank line is a row only if the whole file then reads" {
  spaced = ring.replace("\n.#.", "\n\n.#.")
  expect reading(spaced, "Cup\n{each("#", "###", "...")}\n\nNo calculators.\n") == reading(ring)

  too_few_rows = "6: expected a row of 3 squares, each . or #"
  expect reading(spaced, "Cup\n#\n\nDown\n#\n\nNo calculators.\n") == :fault(too_few_rows)
  expect reading(spaced.replace("A square", "A sqare"), "Cup\n") == :fault(too_few_rows)
}

test "an underline is ignored with all above it" {
  title = each(
    "###\nKey Stage 3\n###\n\n",
    "Cup\n###\nRound one\n\n",
    "Cup\r\n # # # \r\n \r\n",
    "A\n...\n\n",
    "....\n.#\n\nAcross\n1. A draft\n\nCup\n###\n\n",
  )

  text = ring.replace(".#.", each(".#.", ".#"))
  expect reading(text, title) == reading(text)
}

test "a line isn't an underline unless it's of one mark, under words and above a blank line" {
  title = each("Cup\n###\n", "Cup\n#.#\n\n", "Cup\n\n###\n\n", "===\n###\n\n", "###\n\n")
  expect reading(ring, title) == :fault("3: the grid has to be square, and already has its 3 rows")
}

test "a row next to a mistyped one isn't an underline" {
  expect reading("Cup\n...\n.x.\n\n...") == :fault("3: expected a row of 3 squares, each . or #")
  expect reading("....\n.x..\n....\n\n....")
    == :fault("2: expected a row of 4 squares, each . or #")
}

test "an underline doesn't make up for a missing row, unless the clues then fit the grid" {
  expect reading("Cup\n###\n\n{ring.replace(".#.\n", "")}")
    == :fault("7: expected a row of 3 squares, each . or #")
  expect read("Cup\n{ring.replace("\n.#.", "\n\n.#.")}") == read(ring)
}

test "an underline in the key doesn't hide the puzzle above it" {
  text = "{each("", "Cup\n###\n\n")}{ring.replace("A square", "A sqare")}"
  expect reading("{text}\nKEY\n###\n\n{ring}") == reading(text)
  expect reading(text) is :fault(fault)
    and fault.ends_with("that isn't one of the wordings for a clue")
}

test "a no-break space anywhere in a file is read as an ordinary one would be" {
  puzzle: Text = each(ring, printout.puzzle_text(ring_puzzle()))
  text = "Cup\n###\n\n{puzzle}\nKEY\nNotes"
  for at in 0..=text.size {
    (before, after) = (text[..at], text[at..])
    expect reading("{before}\u{a0}{after}") == reading("{before} {after}")
  }
}
