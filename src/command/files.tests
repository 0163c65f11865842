// Reading and checking a puzzle with --from.
import server/scenarios { CommandResult, read_file, run_command, write_file }
import ../main { expect_nothing_saved, expect_refusal, with_tool }
import ../samples { expected, readme_example, ring, round_one }

test "a printed puzzle and its key come back from a file" with scenarios {
  printed = "{round_one}\n{expected("4-easy-7-key")}"
  with_tool(() => {
    expect run_command("-n 4 -g easy -s 7 -k") == CommandResult { stdout: printed }
    write_file("round1.txt", printed)
    expect run_command("--from round1.txt -k")
      == CommandResult { stdout: printed.replace("seed 7", "from a file") }
  })
}

test "a puzzle that's typed afresh is printed and drawn like a made one" with scenarios {
  carelessly_typed = "Warm-up\n\n{readme_example}"
    .replace("Across\n1. 2 Down", "ACROSS\n1.  2 down")
    .replace("Down\n1. A cube\n2. A Fibonacci number", "down\n2. a fibonacci number\n1. A cube")
    .replace("\n", "\r\n")
  with_tool(() => {
    write_file("round1.txt", carelessly_typed)
    outcome = run_command("--from round1.txt --svg puzzle.svg --key-svg key.svg")
    expect outcome.exit_code == 0 and outcome.stderr == ""
    expect read_file("puzzle.svg")?.contains("2 Down plus 100") == true
    expect read_file("key.svg")?.contains("Easy, size 3, from a file") == true
    expect outcome.stdout == expected("readme-example")
  })
}

test "an edited puzzle gets the grade that it now needs" with scenarios {
  edited = round_one.replace("A square", "A triangular number")
  regraded = edited.replace("Easy", "Medium").replace("than 6", "than 12")
  with_tool(() => {
    write_file("round1.txt", concat(["Caf", [0xe9], "\n", edited]))
    expect run_command("--from round1.txt") == CommandResult { stdout: regraded }
  })
}

test "a puzzle that breaks a rule exits with 3, and leaves no trace" with scenarios {
  (text, options, reason) = each(
    (
      round_one
        .replace("A prime", "A multiple of 10")
        .replace("Six times 3 Across", "Its digits add up to 9"),
      "",
      "no filling works",
    ),
    (
      round_one.replace("Its digits add up to 7", "A multiple of 25"),
      "",
      "more than one filling works: 1 Across can be 225 or 275",
    ),
    (round_one.replace("A cube", "A power of 8"), "", "the clues give away 7 Across"),
    (
      round_one.replace("A square", "A triangular number"),
      "-g easy",
      "lists of 6 can't finish it: 1 Across, 3 Across, 5 Across, 1 Down, 2 Down, 4 Down",
    ),
  )

  with_tool(() => expect_refusal(text, options, 3, reason))
}

test "a file that isn't a puzzle exits with 2, and names the line or the entry" with scenarios {
  (text, reason) = each(
    (
      round_one.replace("Seven times 6 Down", "6 Down written backward"),
      "line 25: 7 Across and 6 Down need to be of equal length",
    ),
    (round_one.replace("  6. A cube\n", ""), "6 Down has no clue"),
  )

  with_tool(() => expect_refusal(text, "", 2, reason))
}

test "a file can't go with a size or a seed, even the default size" with scenarios {
  options = each("-n 5", "--size 4", "-s 7")
  reason = "--from can't go with --size or --seed (see --help)"
  with_tool(() => expect_refusal(round_one, options, 2, reason))
}

test "a file that can't be read, or a picture that can't be saved, exits with 1" with scenarios {
  with_tool(() => {
    write_file("rounds/1.txt", round_one)
    expect_nothing_saved("--from missing.txt --svg puzzle.svg", "missing.txt")
    expect_nothing_saved("--from rounds --svg puzzle.svg", "rounds")
    expect_nothing_saved("--from rounds/1.txt --svg puzzle.svg --key-svg no/key.svg", "no/key.svg")
  })
}

fn expect_read_as_example(text: Str) {
  write_file("round1.txt", text)
  expect run_command("--from round1.txt") == CommandResult { stdout: expected("readme-example") }
}

test "README.md's typed puzzle is printed" with scenarios {
  with_tool(() => expect_read_as_example(readme_example))
}

test "an underline that's wider than the grid needs no blank line below it" with scenarios {
  with_tool(() => expect_read_as_example("Round one\n#########\n{readme_example}"))
}

test "a title's underline may be just as wide as the grid" with scenarios {
  with_tool(() => expect_read_as_example("Cup\n{each("###", "...")}\n\n{readme_example}"))
}

test "a slip in the grid isn't blamed on a title's underline" with scenarios {
  (text, reason) = each(
    (readme_example.replace(".#.", ".#"), "line 5: expected a row of 3 squares, each . or #"),
    (round_one.replace("|3    |4    |", "|3    |"), "line 14: expected a row of 4 boxes"),
  )

  with_tool(() => expect_refusal("Round one\n#########\n\n{text}", "", 2, reason))
}

test "a grid's first row may look like an underline" with scenarios {
  spaced = readme_example.replace("...\n.#.\n", "Cup\n...\n\n.#.\n\n")
  with_tool(() => expect_read_as_example(spaced))
}

test "a slip in a clue turns such a first row into an underline" with scenarios {
  text = readme_example.replace("...\n", "Cup\n...\n\n").replace("A cube", "A cub")
  with_tool(() => expect_refusal(text, "", 2, "line 7: expected a row of 3 squares, each . or #"))
}

test "an underlined title hides a puzzle above it, if there's no KEY line between" with scenarios {
  with_tool(() => {
    write_file("round1.txt", "Round 1\n#######\n\n{readme_example}\nRound 2\n#######\n\n{ring}\n")
    expect run_command("--from round1.txt") == CommandResult { stdout: expected("ring") }
  })
}

test "a puzzle below an underlined KEY doesn't stand in for one with a slip" with scenarios {
  text = "{readme_example.replace("A cube", "A cub")}\nKEY\n###\n\n{ring}\n"
  with_tool(() => expect_refusal(text, "", 2, "line 9: that isn't one of the wordings for a clue"))
}

test "a no-break space is as good as an ordinary one" with scenarios {
  text = each(
    readme_example.replace("A cube", "A\u{a0}cube"),
    readme_example
      .replace(".#.", ".~#~.")
      .replace("\nAcross\n1. 2 Down", "~\nAcross~\n~~1.~2~Down")
      .replace("A cube", "A~cube")
      .replace("~", "\u{a0}"),
  )

  with_tool(() => expect_read_as_example(text))
}
