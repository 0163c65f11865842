// Making a puzzle from a seed, and the options that choose what comes out.
import server/scenarios { CommandResult, read_file, run_command, write_file }
import ../main { reported_seed, with_tool }
import ../printout
import ../samples { expected }
import ../setter
import ../svg_key
import ../svg_puzzle

test "a puzzle is medium and of size 5 by default" with scenarios {
  puzzle = printout.puzzle_text(setter.make(5, :medium, 1))
  with_tool(() => {
    expect run_command("--seed 1") == CommandResult { stdout: puzzle }
  })
}

test "a bad option is refused" with scenarios {
  with_tool(() => {
    refusal = run_command(each("--size 2", "--size 9", "--grade evil", "--seed x", "extra"))
    expect refusal.exit_code == 2 and refusal.stdout == ""
  })
}

test "the puzzle is printed, and the key only on request" with scenarios {
  made = setter.make(3, :hard, 5)
  puzzle = printout.puzzle_text(made)
  with_tool(() => {
    expect run_command("--size 3 --grade hard --seed 5") == CommandResult { stdout: puzzle }
    expect run_command("-n 3 -g hard -s 5 --key")
      == CommandResult { stdout: "{puzzle}\n{printout.key_text(made, :seed(5))}" }
  })
}

test "each output has just what it should, whichever others are asked for" with scenarios {
  has_seed = each(false, true)
  has_key = each(false, true)
  has_svg = each(false, true)
  has_key_svg = each(false, true)
  var command = "-n 3 -g easy"
  if has_seed { command += " --seed 5" }
  if has_key { command += " --key" }
  if has_svg { command += " --svg puzzle.svg" }
  if has_key_svg { command += " --key-svg key.svg" }

  with_tool(() => {
    outcome = run_command(command)
    seed = if has_seed { 5 } else { reported_seed(outcome) }
    made = setter.make(3, :easy, seed)
    key = if has_key { "\n{printout.key_text(made, :seed(seed))}" } else { "" }
    expect outcome.exit_code == 0 and outcome.stdout == printout.puzzle_text(made) + key
    expect read_file("puzzle.svg") == if has_svg { svg_puzzle.picture(made) } else { none }
    expect read_file("key.svg")
      == if has_key_svg { svg_key.picture(made, :seed(seed)) } else { none }
  })
}

test "a fresh seed is reported, and makes the same puzzle again" with scenarios {
  with_tool(() => {
    first = run_command("-n 3")
    seed = reported_seed(first)
    expect not first.stdout.contains("{seed}")
    expect run_command("-n 3 --seed {seed}") == CommandResult { stdout: first.stdout }
  })
}

test "an easy seed keeps its puzzle and its key" with scenarios {
  with_tool(() => {
    outcome = run_command("-n 3 -g easy -s 1 -k")
    expect outcome.exit_code == 0
    expect outcome.stdout == expected("3-easy-1-with-key")
  })
}

test "an easy seed keeps its puzzle, and its pictures replace an older pair" with scenarios {
  set_time_limit(120s)
  with_tool(() => {
    write_file("puzzle.svg", "old puzzle\n")
    write_file("key.svg", "old key\n")
    outcome = run_command("-n 6 -g easy -s 7 --svg puzzle.svg --key-svg key.svg")
    expect outcome.exit_code == 0
    expect read_file("puzzle.svg")?.contains("<title>Cross-Number</title>") == true
    expect read_file("key.svg")?.contains("Easy, size 6, seed 7") == true
    expect outcome.stdout == expected("6-easy-7")
  })
}
