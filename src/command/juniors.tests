// Rewording a seed's puzzle or a file's with --junior.
import server/scenarios { CommandResult, read_file, run_command, write_file }
import ../explain { Origin }
import ../junior
import ../main { all_files, expect_refusal, reported_seed, with_tool }
import ../printout
import ../samples { expected, readme_example, round_one }
import ../setter

test "a junior puzzle has digit sums in place of triangular and Fibonacci numbers" with scenarios {
  seniors_text = expected("3-medium-2")
  juniors_text = seniors_text
    .replace("A Fibonacci number", "Its digits add up to 17")
    .replace("A triangular number", "Its digits add up to 10")
  with_tool(() => {
    expect run_command("-n 3 -g medium -s 2") == CommandResult { stdout: seniors_text }
    expect run_command("-n 3 -g medium -s 2 --junior") == CommandResult { stdout: juniors_text }
  })
}

test "both junior pictures have the new wording" with scenarios {
  set_time_limit(120s)
  with_tool(() => {
    outcome = run_command("-n 5 -g hard -s 10 --junior --svg junior.svg --key-svg junior-key.svg")
    for name in ["junior.svg", "junior-key.svg"] {
      svg = read_file(name) else panic("it wasn't saved")
      expect svg.contains("Its digits add up to 19")
      expect not svg.contains("triangular") and not svg.contains("Fibonacci")
    }

    expect outcome.exit_code == 0 and outcome.stderr == ""
    expect outcome.stdout == expected("5-hard-10-junior")
  })
}

test "a junior puzzle gets a lower grade if its lists can finish it" with scenarios {
  with_tool(() => {
    outcome = run_command("-n 4 -g medium -s 19 --junior")
    expect outcome.exit_code == 0
    expect outcome.stdout == expected("4-medium-19-junior")
  })
}

test "a puzzle with neither kind of clue is the same for juniors, pictures and all" with scenarios {
  with_tool(() => {
    outcome = run_command("-n 3 -g medium -s 3 -k --junior --svg j.svg --key-svg j-key.svg")
    expect run_command("-n 3 -g medium -s 3 -k --svg s.svg --key-svg s-key.svg") == outcome
    expect read_file("j.svg") == read_file("s.svg")
    expect read_file("j-key.svg") == read_file("s-key.svg")
    expect outcome.exit_code == 0
    expect outcome.stdout == expected("3-medium-3-with-key")
  })
}

// A seed of this size has no junior puzzle about one time in five.
test "a fresh seed always has a junior puzzle, and is the only one reported" with scenarios {
  set_time_limit(120s)
  with_tool(() => {
    var seeds = Set<Int>()
    for _ in 0..30 {
      outcome = run_command("-n 3 -g hard -k --junior")
      seed = reported_seed(outcome)
      senior = setter.make(3, :hard, seed)
      made = junior.reword(senior, :hard).made
      origin: Origin = if made == senior { :seed(seed) } else { :reworded(seed, :hard) }
      expect outcome.exit_code == 0
      expect outcome.stdout == "{printout.puzzle_text(made)}\n{printout.key_text(made, origin)}"
      seeds.add(seed)
    }

    expect seeds.size == 30
  })
}

test "a file is reworded for juniors" with scenarios {
  text = """
    .#..
    ...#
    #...
    ..#.

    Across
      2. a cube
      3. a triangular number
      5. three times 6 down
      7. a palindrome

    down
      1. a square
      2. a fibonacci number
      4. six times 7 across
      6. its digits add up to 16

    """

  with_tool(() => {
    write_file("round1.txt", text)
    outcome = run_command("--from round1.txt --junior")
    expect outcome.exit_code == 0 and read_file("round1.txt") == text
    expect outcome.stdout == expected("typed-junior")
  })
}

test "a file's junior puzzle may be hard, unless a lower grade is asked for" with scenarios {
  with_tool(() => {
    expect run_command("-n 3 -g medium -s 26").stdout == expected("3-medium-26")
    write_file("round1.txt", expected("3-medium-26"))
    expect run_command("--from round1.txt --junior")
      == CommandResult { stdout: expected("3-medium-26-junior-at-hard") }
    expect run_command("-n 3 -s 26 --junior").exit_code == 3
  })
}

test "a file is refused as it's written, even if its junior clues would do" with scenarios {
  (text, options, exit_code, reason) = each(
    (readme_example.replace("plus 100", "plus 900"), "", 3, "no filling works"),
    (
      round_one.replace("A square", "A triangular number"),
      "-g easy",
      3,
      "lists of 6 can't finish it: 1 Across, 3 Across, 5 Across, 1 Down, 2 Down, 4 Down",
    ),
    (round_one.replace("  6. A cube\n", ""), "", 2, "6 Down has no clue"),
  )

  with_tool(() => expect_refusal(text, "--junior {options}", exit_code, reason))
}

test "junior clues that break a rule are refused, from a seed or from its file" with scenarios {
  (grade, seed, fault) = each(
    ("hard", 4, "more than one filling works: 1 Across can be 121 or 324"),
    ("medium", 9, "the clues give away 4 Across"),
    (
      "medium",
      26,
      "lists of 12 can't finish it: 1 Across, 3 Across, 4 Across, 1 Down, 2 Down, 3 Down",
    ),
  )

  reason = "no junior sheet: once reworded, {fault}"
  with_tool(() => {
    senior = run_command("-n 3 -g {grade} -s {seed}")
    expect_refusal(senior.stdout, "-g {grade} --junior", 3, reason)
    before = all_files()
    expect run_command("-n 3 -g {grade} -s {seed} --junior -k --svg puzzle.svg --key-svg key.svg")
      == CommandResult { exit_code: 3, stderr: "crossnumber: {reason}\n" }
    expect all_files() == before
  })
}
