// Files in which two entries have the same answer, and a clue relates them.
import server/scenarios { run_command, write_file }
import ../main { expect_refusal, with_tool }

// Its only filling has 243 for both 1 Across and 1 Down.
const twin_answers = """
  ...
  .#.
  .##

  Across
  1. The digits of 1 Down, rearranged

  Down
  1. A power of 3
  2. A power of 2

  """

test "a file that calls an answer a rearrangement of an equal one is refused" with scenarios {
  reason = "1 Across is the same as 1 Down, not rearranged"
  with_tool(() => expect_refusal(twin_answers, each("", "--junior"), 3, reason))
}

test "the first such clue is named, Across before Down, in whatever order they're typed"
    with scenarios {
  text = """
    ...#...
    .###.#.
    ..##.##
    #######
    #######
    #######
    #######
    Down
    1. The digits of 1 Across, rearranged
    2. A power of 3
    3. A power of 2
    Across
    1. A power of 3
    2. The digits of 2 Down, rearranged
    4. A power of 2
    """

  one_left = text.replace("The digits of 2 Down, rearranged", "A factor of 2 Down")
  with_tool(() => {
    expect_refusal(text, "", 3, "2 Across is the same as 2 Down, not rearranged")
    expect_refusal(one_left, "", 3, "1 Down is the same as 1 Across, not rearranged")
  })
}

test "the other refusals come first, and count a number as its own rearrangement" with scenarios {
  (one_down, two_down, options, reason) = each(
    ("A power of 2", "A power of 2", "", "more than one filling works: 1 Across can be 256 or 521"),
    ("A power of 7", "A power of 2", "", "the clues give away 1 Down"),
    (
      "A power of 3",
      "A power of 2",
      "-g easy",
      "lists of 6 can't finish it: 1 Across, 1 Down, 2 Down",
    ),
    (
      "A multiple of 303",
      "A Fibonacci number",
      "",
      "1 Across is the same as 1 Down, not rearranged",
    ),
    (
      "A multiple of 388",
      "A Fibonacci number",
      "--junior",
      "1 Across is the same as 1 Down, not rearranged",
    ),
    (
      "A multiple of 303",
      "A Fibonacci number",
      "--junior",
      "no junior sheet: once reworded, more than one filling works: 1 Across can be 303 or 606",
    ),
  )

  text = twin_answers.replace("A power of 3\n2. A power of 2", "{one_down}\n2. {two_down}")
  with_tool(() => expect_refusal(text, options, 3, reason))
}

test "a true rearrangement is printed, and the key's list has the number itself too"
    with scenarios {
  text =
    twin_answers.replace("power of 3", "multiple of 350").replace("power of 2", "Fibonacci number")
  with_tool(() => {
    write_file("round1.txt", text)
    key = run_command("--from round1.txt -k").stdout
    expect key.contains("rearranged = 305\n") and key.contains("Candidates: 305 350 503 530 700\n")
  })
}

test "an answer may be an equal one written backward" with scenarios {
  text = twin_answers
    .replace("The digits of 1 Down, rearranged", "1 Down written backward")
    .replace("A power of 3", "A cube")
  with_tool(() => {
    write_file("round1.txt", text)
    key = run_command("--from round1.txt -k").stdout
    expect key.contains("written backward = 343\n") and key.contains("A cube = 343\n")
  })
}

test "an answer may be a multiple or a factor of an equal one" with scenarios {
  wording = each("A factor of 1 Down", "A multiple of 1 Down")
  with_tool(() => {
    write_file("round1.txt", twin_answers.replace("The digits of 1 Down, rearranged", wording))
    outcome = run_command("--from round1.txt -k")
    expect outcome.exit_code == 0 and outcome.stdout.contains("\nEasy: ")
    expect outcome.stdout.contains("{wording} = 243\n") and outcome.stdout.contains("of 3 = 243\n")
  })
}
