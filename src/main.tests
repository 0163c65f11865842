// These tests run the real main on a simulated machine.
import file_details
import server/scenarios { CommandResult, main_host, read_file, run_command, write_file }
import ./drawing
import ./samples { expected, readme_example }

fn with_tool(scene: fn()) { scenarios.run(main, autostart: false, scene) }

fn reported_seed(outcome: CommandResult) -> Int {
  outcome.stderr.trim().strip_prefix("crossnumber: seed ")?.to_int() else panic("no seed")
}

test "the puzzle is printed, and the key only on request" with scenarios {
  made = setter.make(3, :hard, 5)
  puzzle = text_sheet.puzzle_text(made)
  with_tool(() => {
    expect run_command("--size 3 --grade hard --seed 5") == CommandResult { stdout: puzzle }
    expect run_command("-n 3 -g hard -s 5 --key")
      == CommandResult { stdout: "{puzzle}\n{text_sheet.key_text(made, :seed(5))}" }
  })
}

test "a fresh seed is reported, and makes the same puzzle again" with scenarios {
  with_tool(() => {
    first = run_command("-n 3")
    seed = reported_seed(first)
    expect not first.stdout.contains("{seed}")
    expect run_command("-n 3 --seed {seed}") == CommandResult { stdout: first.stdout }
  })
}

test "a bad option is refused" with scenarios {
  with_tool(() => {
    refusal = run_command(each("--size 2", "--size 9", "--grade evil", "--seed x", "extra"))
    expect refusal.exit_code == 2 and refusal.stdout == ""
  })
}

test "both pictures are saved" with scenarios {
  with_tool(() => {
    expect run_command("-n 3 -s 5 --svg puzzle.svg --key-svg key.svg").exit_code == 0
    expect read_file("puzzle.svg") == svg_puzzle.picture(setter.make(3, :medium, 5))
    expect read_file("key.svg") == svg_key.picture(setter.make(3, :medium, 5), :seed(5))
  })
}

test "a picture that can't be saved is reported" with scenarios {
  with_tool(() => {
    expect run_command("-n 3 -s 5 --svg nowhere/puzzle.svg") == CommandResult {
      exit_code: 1,
      stderr: "crossnumber: \"nowhere/puzzle.svg\": no such file or folder\n",
    }
  })
}

test "a key that can't be saved leaves the old puzzle beside the old key" with scenarios {
  with_tool(() => {
    expect run_command("-s 1 --svg puzzle.svg --key-svg key.svg").exit_code == 0
    pair = (read_file("puzzle.svg"), read_file("key.svg"))
    expect run_command("-s 2 --svg puzzle.svg --key-svg missing/key.svg") == CommandResult {
      exit_code: 1,
      stderr: "crossnumber: \"missing/key.svg\": no such file or folder\n",
    }

    expect (read_file("puzzle.svg"), read_file("key.svg")) == pair
  })
}

test "a key that has a folder's name leaves no puzzle" with scenarios {
  with_tool(() => {
    write_file("answers/round1.svg", "old key\n")
    expect run_command("-s 2 -k --svg puzzle.svg --key-svg answers")
      == CommandResult { exit_code: 1, stderr: "crossnumber: \"answers\": it's a folder\n" }
    expect read_file("puzzle.svg") is none and read_file("answers/round1.svg") == "old key\n"
  })
}

fn all_files() -> Map<Text, List<u8>> { main_host().edit_disk(disk => copy disk.files) }

// Runs a command that has to fail for the file `name`, and to leave no trace.
fn expect_nothing_saved(command: Str, name: Str) {
  before = all_files()
  outcome = run_command(command)
  expect outcome.exit_code == 1 and outcome.stdout == ""
  expect outcome.stderr.contains("crossnumber: \"{name}\": ")
  expect all_files() == before
}

test "whatever is wrong with either picture's name, no file is made or changed" with scenarios {
  bad = each(
    "missing/page.svg",
    "folder/old.svg/page.svg",
    "locked/old.svg",
    "locked/new.svg",
    "read-only.svg",
    "folder",
    "folder/",
    ".",
    "link-to-folder",
    "pipe",
  )

  good = each("folder/old.svg", "folder/new.svg")
  (puzzle, key) = each((good, bad), (bad, good))
  with_tool(() => {
    for folder in ["folder", "locked", "shut"] { write_file("{folder}/old.svg", "old") }
    write_file("read-only.svg", "old")
    main_host().run_function(() => {
      file_details.chmod("locked", 0o555)
      file_details.chmod("shut", 0)
      file_details.chmod("read-only.svg", 0o444)
      file_details.make_symlink("folder", "link-to-folder")
      file_details.make_pipe("pipe", 0o666)
    })

    expect_nothing_saved("-n 3 -g easy -s 2 -k --svg {puzzle} --key-svg {key}", bad)
  })
}

test "a disk with room for only one picture gets neither" with scenarios {
  made = setter.make(3, :easy, 2)
  sizes = [svg_puzzle.picture(made).size, svg_key.picture(made, :seed(2)).size]
  room = each(0, sizes[0], sizes[1], sizes.sum() - 1)
  with_tool(() => {
    for name in ["puzzle.svg", "key.svg"] { write_file(name, "") }
    main_host().edit_disk(disk => { disk.free_bytes = room })
    before = all_files()
    outcome = run_command("-n 3 -g easy -s 2 --svg puzzle.svg --key-svg key.svg")
    expect outcome.exit_code == 1 and outcome.stdout == "" and all_files() == before
  })
}

test "the key can't be saved over the puzzle" with scenarios {
  with_tool(() => {
    expect run_command("-n 3 -s 5 --svg page.svg --key-svg ./page.svg").exit_code == 2
    expect read_file("page.svg") is none

    write_file("key.svg", "old key\n")
    refusal = run_command("-s 2 --svg key.svg --key-svg key.svg")
    expect refusal.exit_code == 2 and refusal.stdout == "" and refusal.stderr.contains("separate")
    expect read_file("key.svg") == "old key\n"
  })
}

test "each output has just what it should, whichever others are asked for" with scenarios {
  has_seed = each(false, true)
  has_key = each(false, true)
  has_svg = each(false, true)
  has_key_svg = each(false, true)
  var command = "-n 3 -g easy"
  if has_seed { command += " --seed 5" }
  if has_key { command += " --key" }
  if has_svg { command += " --svg puzzle.svg" }
  if has_key_svg { command += " --key-svg key.svg" }

  with_tool(() => {
    outcome = run_command(command)
    seed = if has_seed { 5 } else { reported_seed(outcome) }
    made = setter.make(3, :easy, seed)
    key = if has_key { "\n{text_sheet.key_text(made, :seed(seed))}" } else { "" }
    expect outcome.exit_code == 0 and outcome.stdout == text_sheet.puzzle_text(made) + key
    expect read_file("puzzle.svg") == if has_svg { svg_puzzle.picture(made) } else { none }
    expect read_file("key.svg")
      == if has_key_svg { svg_key.picture(made, :seed(seed)) } else { none }
  })
}

test "a puzzle is medium and of size 5 by default" with scenarios {
  puzzle = text_sheet.puzzle_text(setter.make(5, :medium, 1))
  with_tool(() => {
    expect run_command("--seed 1") == CommandResult { stdout: puzzle }
  })
}

test "an easy seed keeps its puzzle and its key" with scenarios {
  with_tool(() => {
    outcome = run_command("-n 3 -g easy -s 1 -k")
    expect outcome.exit_code == 0
    expect outcome.stdout == expected("3-easy-1-with-key")
  })
}

test "an easy seed keeps its puzzle, and its pictures replace an older pair" with scenarios {
  set_time_limit(120s)
  with_tool(() => {
    write_file("puzzle.svg", "old puzzle\n")
    write_file("key.svg", "old key\n")
    outcome = run_command("-n 6 -g easy -s 7 --svg puzzle.svg --key-svg key.svg")
    expect outcome.exit_code == 0
    expect read_file("puzzle.svg")?.contains("<title>Cross-Number</title>") == true
    expect read_file("key.svg")?.contains("Easy, size 6, seed 7") == true
    expect outcome.stdout == expected("6-easy-7")
  })
}

const round_one = expected("4-easy-7")

test "a printed puzzle and its key come back from a file" with scenarios {
  printed = "{round_one}\n{expected("4-easy-7-key")}"
  with_tool(() => {
    expect run_command("-n 4 -g easy -s 7 -k") == CommandResult { stdout: printed }
    write_file("round1.txt", printed)
    expect run_command("--from round1.txt -k")
      == CommandResult { stdout: printed.replace("seed 7", "from a file") }
  })
}

test "a puzzle that's typed afresh is printed and drawn like a made one" with scenarios {
  carelessly_typed = "Warm-up\n\n{readme_example}"
    .replace("Across\n1. 2 Down", "ACROSS\n1.  2 down")
    .replace("Down\n1. A cube\n2. A Fibonacci number", "down\n2. a fibonacci number\n1. A cube")
    .replace("\n", "\r\n")
  with_tool(() => {
    write_file("round1.txt", carelessly_typed)
    outcome = run_command("--from round1.txt --svg puzzle.svg --key-svg key.svg")
    expect outcome.exit_code == 0 and outcome.stderr == ""
    expect read_file("puzzle.svg")?.contains("2 Down plus 100") == true
    expect read_file("key.svg")?.contains("Easy, size 3, from a file") == true
    expect outcome.stdout == expected("readme-example")
  })
}

test "an edited puzzle gets the grade that it now needs" with scenarios {
  edited = round_one.replace("A square", "A triangular number")
  regraded = edited.replace("Easy", "Medium").replace("than 6", "than 12")
  with_tool(() => {
    write_file("round1.txt", concat(["Caf", [0xe9], "\n", edited]))
    expect run_command("--from round1.txt") == CommandResult { stdout: regraded }
  })
}

// Asks for every output, and expects none.
fn expect_refusal(text: Str, options: Str, exit_code: Int, reason: Str) {
  write_file("round1.txt", text)
  write_file("puzzle.svg", "old puzzle\n")
  before = all_files()
  outcome = run_command("--from round1.txt -k --svg puzzle.svg --key-svg key.svg {options}".trim())
  expect outcome.exit_code == exit_code and outcome.stdout == "" and all_files() == before
  expect outcome.stderr.lines()[0] == "crossnumber: {reason}"
}

test "a puzzle that breaks a rule exits with 3, and leaves no trace" with scenarios {
  (text, options, reason) = each(
    (
      round_one
        .replace("A prime", "A multiple of 10")
        .replace("Six times 3 Across", "Its digits add up to 9"),
      "",
      "no filling works",
    ),
    (
      round_one.replace("Its digits add up to 7", "A multiple of 25"),
      "",
      "more than one filling works: 1 Across can be 225 or 275",
    ),
    (round_one.replace("A cube", "A power of 8"), "", "the clues give away 7 Across"),
    (
      round_one.replace("A square", "A triangular number"),
      "-g easy",
      "lists of 6 can't finish it: 1 Across, 3 Across, 5 Across, 1 Down, 2 Down, 4 Down",
    ),
  )

  with_tool(() => expect_refusal(text, options, 3, reason))
}

test "a file that isn't a puzzle exits with 2, and names the line or the entry" with scenarios {
  (text, reason) = each(
    (
      round_one.replace("Seven times 6 Down", "6 Down written backward"),
      "line 25: 7 Across and 6 Down need to be of equal length",
    ),
    (round_one.replace("  6. A cube\n", ""), "6 Down has no clue"),
  )

  with_tool(() => expect_refusal(text, "", 2, reason))
}

test "a file can't go with a size or a seed, even the default size" with scenarios {
  options = each("-n 5", "--size 4", "-s 7")
  reason = "--from can't go with --size or --seed (see --help)"
  with_tool(() => expect_refusal(round_one, options, 2, reason))
}

test "no picture is saved over the file, under any name" with scenarios {
  (source, picture) = each(
    ("round1.txt", "round1.txt"),
    ("round1.txt", "./round1.txt"),
    ("round1.txt", "link"),
    ("link", "round1.txt"),
  )

  with_tool(() => {
    write_file("round1.txt", round_one)
    main_host().run_function(() => file_details.make_symlink("round1.txt", "link"))
    outcome = run_command("--from {source} {each("--svg", "--key-svg")} {picture}")
    expect outcome.exit_code == 2 and outcome.stdout == "" and read_file("round1.txt") == round_one
  })
}

test "a file that can't be read, or a picture that can't be saved, exits with 1" with scenarios {
  with_tool(() => {
    write_file("rounds/1.txt", round_one)
    expect_nothing_saved("--from missing.txt --svg puzzle.svg", "missing.txt")
    expect_nothing_saved("--from rounds --svg puzzle.svg", "rounds")
    expect_nothing_saved("--from rounds/1.txt --svg puzzle.svg --key-svg no/key.svg", "no/key.svg")
  })
}

test "a junior sheet has digit sums in place of triangular and Fibonacci numbers" with scenarios {
  seniors_sheet = expected("3-medium-2")
  juniors_sheet = seniors_sheet
    .replace("A Fibonacci number", "Its digits add up to 17")
    .replace("A triangular number", "Its digits add up to 10")
  with_tool(() => {
    expect run_command("-n 3 -g medium -s 2") == CommandResult { stdout: seniors_sheet }
    expect run_command("-n 3 -g medium -s 2 --junior") == CommandResult { stdout: juniors_sheet }
  })
}

test "both junior pictures have the new wording" with scenarios {
  set_time_limit(120s)
  with_tool(() => {
    outcome = run_command("-n 5 -g hard -s 10 --junior --svg junior.svg --key-svg junior-key.svg")
    for name in ["junior.svg", "junior-key.svg"] {
      svg = read_file(name) else panic("it wasn't saved")
      expect svg.contains("Its digits add up to 19")
      expect not svg.contains("triangular") and not svg.contains("Fibonacci")
    }

    expect outcome.exit_code == 0 and outcome.stderr == ""
    expect outcome.stdout == expected("5-hard-10-junior")
  })
}

test "a junior sheet gets a lower grade if its lists can finish it" with scenarios {
  with_tool(() => {
    outcome = run_command("-n 4 -g medium -s 19 --junior")
    expect outcome.exit_code == 0
    expect outcome.stdout == expected("4-medium-19-junior")
  })
}

test "a puzzle with neither kind of clue is the same for juniors, pictures and all" with scenarios {
  with_tool(() => {
    outcome = run_command("-n 3 -g medium -s 3 -k --junior --svg j.svg --key-svg j-key.svg")
    expect run_command("-n 3 -g medium -s 3 -k --svg s.svg --key-svg s-key.svg") == outcome
    expect read_file("j.svg") == read_file("s.svg")
    expect read_file("j-key.svg") == read_file("s-key.svg")
    expect outcome.exit_code == 0
    expect outcome.stdout == expected("3-medium-3-with-key")
  })
}

test "a file is reworded for juniors" with scenarios {
  text = """
    .#..
    ...#
    #...
    ..#.

    Across
      2. a cube
      3. a triangular number
      5. three times 6 down
      7. a palindrome

    down
      1. a square
      2. a fibonacci number
      4. six times 7 across
      6. its digits add up to 16

    """

  with_tool(() => {
    write_file("round1.txt", text)
    outcome = run_command("--from round1.txt --junior")
    expect outcome.exit_code == 0 and read_file("round1.txt") == text
    expect outcome.stdout == expected("typed-junior")
  })
}

test "a file is refused as it's written, even if its junior clues would do" with scenarios {
  (text, options, exit_code, reason) = each(
    (readme_example.replace("plus 100", "plus 900"), "", 3, "no filling works"),
    (
      round_one.replace("A square", "A triangular number"),
      "-g easy",
      3,
      "lists of 6 can't finish it: 1 Across, 3 Across, 5 Across, 1 Down, 2 Down, 4 Down",
    ),
    (round_one.replace("  6. A cube\n", ""), "", 2, "6 Down has no clue"),
  )

  with_tool(() => expect_refusal(text, "--junior {options}", exit_code, reason))
}

test "junior clues that break a rule are refused, from a seed or from its file" with scenarios {
  (grade, seed, fault) = each(
    ("hard", 4, "more than one filling works: 1 Across can be 121 or 324"),
    ("medium", 9, "the clues give away 4 Across"),
    (
      "medium",
      26,
      "lists of 12 can't finish it: 1 Across, 3 Across, 4 Across, 1 Down, 2 Down, 3 Down",
    ),
  )

  reason = "no junior sheet: once reworded, {fault}"
  with_tool(() => {
    senior = run_command("-n 3 -g {grade} -s {seed}")
    expect_refusal(senior.stdout, "-g {grade} --junior", 3, reason)
    before = all_files()
    expect run_command("-n 3 -g {grade} -s {seed} --junior -k --svg puzzle.svg --key-svg key.svg")
      == CommandResult { exit_code: 3, stderr: "crossnumber: {reason}\n" }
    expect all_files() == before
  })
}

test "a file's junior sheet may be hard, unless a lower grade is asked for" with scenarios {
  with_tool(() => {
    write_file("round1.txt", run_command("-n 3 -g medium -s 26").stdout)
    expect run_command("--from round1.txt --junior").stdout.contains("\nHard: ")
    expect run_command("-n 3 -s 26 --junior").exit_code == 3
  })
}

// A seed of this size has no junior sheet about one time in five.
test "a fresh seed always has a junior sheet, and is the only one reported" with scenarios {
  set_time_limit(120s)
  with_tool(() => {
    var seeds = Set<Int>()
    for _ in 0..30 {
      outcome = run_command("-n 3 -g hard -k --junior")
      seed = reported_seed(outcome)
      senior = setter.make(3, :hard, seed)
      made = junior.reword(senior, :hard)
      origin: Origin = if made == senior { :seed(seed) } else { :reworded(seed, :hard) }
      expect outcome.exit_code == 0
      expect outcome.stdout == "{text_sheet.puzzle_text(made)}\n{text_sheet.key_text(made, origin)}"
      seeds.add(seed)
    }

    expect seeds.size == 30
  })
}

test "a junior key gives the grade that made its puzzle, and then its own" with scenarios {
  with_tool(() => {
    sheet = run_command("-n 4 -g medium -s 19 --junior").stdout
    key = expected("4-medium-19-junior-key")
    expect run_command("-n 4 -g medium -s 19 --junior -k --key-svg key.svg")
      == CommandResult { stdout: "{sheet}\n{key}" }
    expect read_file("key.svg")?.contains(">Medium, size 4, seed 19, junior sheet: easy<") == true
  })
}

test "a junior key gives both grades even if they're equal" with scenarios {
  with_tool(() => {
    sheet = run_command("-n 3 -g medium -s 2 --junior").stdout
    key = expected("3-medium-2-junior-key")
    expect run_command("-n 3 -g medium -s 2 --junior -k")
      == CommandResult { stdout: "{sheet}\n{key}" }
  })
}

// Returns the options that a reader takes from words like "size 4, easy, seed 7", in any order.
fn options_on(heading: Str) -> Text {
  words = heading.lower_ascii().replace(",", "").words().map(word => "{word}")
  size = words[(words.find("size") else panic("it gives no size")) + 1]
  seed = words[(words.find("seed") else panic("it gives no seed")) + 1]
  grade = words.filter_map(word => Grade.from_name(word))[0]
  "-n {size} -g {grade.name} -s {seed}{if heading.contains("junior sheet") { " --junior" } else { "" }}"
}

// Prints a key, and then prints it again from nothing but what's written on it.
fn expect_key_leads_back(options: Str) {
  first = run_command("{options} -k --key-svg key.svg")
  if first.stderr.starts_with("crossnumber: no junior sheet") { return }
  (_, some(key)) = first.stdout.cut_text("\nKEY (") else panic("there's no key")
  picture = read_file("key.svg") else panic("it wasn't saved")
  given = options_on(key.cut(')').0)
  expect run_command("{given} -k --key-svg again.svg") == CommandResult { stdout: first.stdout }
  expect read_file("again.svg") == picture

  // Any one sheet of the picture will do as well.
  for sheet in drawing.read(picture).sheets() {
    sheet.expect_legible()
    headings = sheet.writings.filter(writing => writing.words.contains("seed"))
    expect headings.map(writing => options_on(writing.words)) == [given]
  }
}

test "what's written on a key prints it again" (seed: Int?, grade: Grade) with scenarios {
  set_time_limit(120s)
  options = if seed is some(number) { "-g {grade.name} -s {number}" } else { "-g {grade.name}" }
  with_tool(() => {
    expect_key_leads_back("-n 3 {options}")
    expect_key_leads_back("-n 3 {options} --junior")
  })
}

test "so does a junior key of several sheets, or with the longest of seeds" with scenarios {
  set_time_limit(120s)
  (options, heading) = each(
    ("-n 5 -g hard -s 10", "Sheet 2 of"),
    ("-n 3 -g medium -s -9223372036854775808", "junior sheet: medium"),
  )

  with_tool(() => {
    expect_key_leads_back("{options} --junior")
    expect read_file("key.svg")?.contains(heading) == true
  })
}

// Its only filling has 243 for both 1 Across and 1 Down.
const twin_answers = """
  ...
  .#.
  .##

  Across
  1. The digits of 1 Down, rearranged

  Down
  1. A power of 3
  2. A power of 2

  """

test "a file that calls an answer a rearrangement of an equal one is refused" with scenarios {
  reason = "1 Across is the same as 1 Down, not rearranged"
  with_tool(() => expect_refusal(twin_answers, each("", "--junior"), 3, reason))
}

test "the first such clue is named, Across before Down, in whatever order they're typed"
    with scenarios {
  text = """
    ...#...
    .###.#.
    ..##.##
    #######
    #######
    #######
    #######
    Down
    1. The digits of 1 Across, rearranged
    2. A power of 3
    3. A power of 2
    Across
    1. A power of 3
    2. The digits of 2 Down, rearranged
    4. A power of 2
    """

  one_left = text.replace("The digits of 2 Down, rearranged", "A factor of 2 Down")
  with_tool(() => {
    expect_refusal(text, "", 3, "2 Across is the same as 2 Down, not rearranged")
    expect_refusal(one_left, "", 3, "1 Down is the same as 1 Across, not rearranged")
  })
}

test "the other refusals come first, and count a number as its own rearrangement" with scenarios {
  (one_down, two_down, options, reason) = each(
    ("A power of 2", "A power of 2", "", "more than one filling works: 1 Across can be 256 or 521"),
    ("A power of 7", "A power of 2", "", "the clues give away 1 Down"),
    (
      "A power of 3",
      "A power of 2",
      "-g easy",
      "lists of 6 can't finish it: 1 Across, 1 Down, 2 Down",
    ),
    (
      "A multiple of 303",
      "A Fibonacci number",
      "",
      "1 Across is the same as 1 Down, not rearranged",
    ),
    (
      "A multiple of 388",
      "A Fibonacci number",
      "--junior",
      "1 Across is the same as 1 Down, not rearranged",
    ),
    (
      "A multiple of 303",
      "A Fibonacci number",
      "--junior",
      "no junior sheet: once reworded, more than one filling works: 1 Across can be 303 or 606",
    ),
  )

  text = twin_answers.replace("A power of 3\n2. A power of 2", "{one_down}\n2. {two_down}")
  with_tool(() => expect_refusal(text, options, 3, reason))
}

test "a true rearrangement is printed, and the key's list has the number itself too"
    with scenarios {
  text =
    twin_answers.replace("power of 3", "multiple of 350").replace("power of 2", "Fibonacci number")
  with_tool(() => {
    write_file("round1.txt", text)
    key = run_command("--from round1.txt -k").stdout
    expect key.contains("rearranged = 305\n") and key.contains("Candidates: 305 350 503 530 700\n")
  })
}

test "an answer may be an equal one written backward" with scenarios {
  text = twin_answers
    .replace("The digits of 1 Down, rearranged", "1 Down written backward")
    .replace("A power of 3", "A cube")
  with_tool(() => {
    write_file("round1.txt", text)
    key = run_command("--from round1.txt -k").stdout
    expect key.contains("written backward = 343\n") and key.contains("A cube = 343\n")
  })
}

test "an answer may be a multiple or a factor of an equal one" with scenarios {
  wording = each("A factor of 1 Down", "A multiple of 1 Down")
  with_tool(() => {
    write_file("round1.txt", twin_answers.replace("The digits of 1 Down, rearranged", wording))
    outcome = run_command("--from round1.txt -k")
    expect outcome.exit_code == 0 and outcome.stdout.contains("\nEasy: ")
    expect outcome.stdout.contains("{wording} = 243\n") and outcome.stdout.contains("of 3 = 243\n")
  })
}

fn expect_read_as_example(text: Str) {
  write_file("example.txt", readme_example)
  write_file("round1.txt", text)
  printed = run_command("--from example.txt").stdout
  expect printed.contains("\n  1. 2 Down plus 100\n")
  expect run_command("--from round1.txt") == CommandResult { stdout: printed }
}

test "a title's underline may be just as wide as the grid" with scenarios {
  with_tool(() => expect_read_as_example("Cup\n{each("###", "...")}\n\n{readme_example}"))
}

test "a slip in the grid isn't blamed on a title's underline" with scenarios {
  (text, reason) = each(
    (readme_example.replace(".#.", ".#"), "line 5: expected a row of 3 squares, each . or #"),
    (round_one.replace("|3    |4    |", "|3    |"), "line 14: expected a row of 4 boxes"),
  )

  with_tool(() => expect_refusal("Round one\n#########\n\n{text}", "", 2, reason))
}

test "a grid's first row may look like an underline" with scenarios {
  spaced = readme_example.replace("...\n.#.\n", "Cup\n...\n\n.#.\n\n")
  with_tool(() => expect_read_as_example(spaced))
}

test "a no-break space is as good as an ordinary one" with scenarios {
  text = each(
    readme_example.replace("A cube", "A\u{a0}cube"),
    readme_example
      .replace(".#.", ".~#~.")
      .replace("\nAcross\n1. 2 Down", "~\nAcross~\n~~1.~2~Down")
      .replace("A cube", "A~cube")
      .replace("~", "\u{a0}"),
  )

  with_tool(() => expect_read_as_example(text))
}
