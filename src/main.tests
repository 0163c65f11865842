// These tests run the real main on a simulated machine.
import server/scenarios { CommandResult, read_file, run_command }

fn with_tool(scene: fn()) { scenarios.run(main, autostart: false, scene) }

fn reported_seed(outcome: CommandResult) -> Int {
  outcome.stderr.trim().strip_prefix("crossnumber: seed ")?.to_int() else panic("no seed")
}

test "the puzzle is printed, and the key only on request" with scenarios {
  made = setter.make(3, :hard, 5)
  puzzle = text_sheet.puzzle_text(made)
  with_tool(() => {
    expect run_command("--size 3 --grade hard --seed 5") == CommandResult { stdout: puzzle }
    expect run_command("-n 3 -g hard -s 5 --key")
      == CommandResult { stdout: "{puzzle}\n{text_sheet.key_text(made, 5)}" }
  })
}

test "a fresh seed is reported, and makes the same puzzle again" with scenarios {
  with_tool(() => {
    first = run_command("-n 3")
    seed = reported_seed(first)
    expect not first.stdout.contains("{seed}")
    expect run_command("-n 3 --seed {seed}") == CommandResult { stdout: first.stdout }
  })
}

test "a bad option is refused" with scenarios {
  with_tool(() => {
    refusal = run_command(each("--size 2", "--size 9", "--grade evil", "--seed x", "extra"))
    expect refusal.exit_code == 2 and refusal.stdout == ""
  })
}

test "both pictures are saved" with scenarios {
  with_tool(() => {
    expect run_command("-n 3 -s 5 --svg puzzle.svg --key-svg key.svg").exit_code == 0
    expect read_file("puzzle.svg") == svg_puzzle.picture(setter.make(3, :medium, 5))
    expect read_file("key.svg") == svg_key.picture(setter.make(3, :medium, 5), 5)
  })
}

test "a picture that can't be saved is reported" with scenarios {
  with_tool(() => {
    expect run_command("-n 3 -s 5 --svg nowhere/puzzle.svg") == CommandResult {
      exit_code: 1,
      stderr: "crossnumber: \"nowhere/puzzle.svg\": no such file or folder\n",
    }
  })
}

test "the key can't be saved over the puzzle" with scenarios {
  with_tool(() => {
    expect run_command("-n 3 -s 5 --svg page.svg --key-svg ./page.svg").exit_code == 2
    expect read_file("page.svg") is none
  })
}

test "each output has just what it should, whichever others are asked for" with scenarios {
  has_seed = each(false, true)
  has_key = each(false, true)
  has_svg = each(false, true)
  has_key_svg = each(false, true)
  var command = "-n 3 -g easy"
  if has_seed { command += " --seed 5" }
  if has_key { command += " --key" }
  if has_svg { command += " --svg puzzle.svg" }
  if has_key_svg { command += " --key-svg key.svg" }

  with_tool(() => {
    outcome = run_command(command)
    seed = if has_seed { 5 } else { reported_seed(outcome) }
    made = setter.make(3, :easy, seed)
    key = if has_key { "\n{text_sheet.key_text(made, seed)}" } else { "" }
    expect outcome.exit_code == 0 and outcome.stdout == text_sheet.puzzle_text(made) + key
    expect read_file("puzzle.svg") == if has_svg { svg_puzzle.picture(made) } else { none }
    expect read_file("key.svg") == if has_key_svg { svg_key.picture(made, seed) } else { none }
  })
}

test "a puzzle is medium and of size 5 by default" with scenarios {
  puzzle = text_sheet.puzzle_text(setter.make(5, :medium, 1))
  with_tool(() => {
    expect run_command("--seed 1") == CommandResult { stdout: puzzle }
  })
}
