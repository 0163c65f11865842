// Runs the real main on a simulated machine. The tests that do so are in command/, by subject.
import server/scenarios { CommandResult, main_host, run_command, write_file }

pub fn with_tool(scene: fn()) { scenarios.run(main, autostart: false, scene) }

pub fn reported_seed(outcome: CommandResult) -> Int {
  outcome.stderr.trim().strip_prefix("crossnumber: seed ")?.to_int() else panic("no seed")
}

pub fn all_files() -> Map<Text, List<u8>> { main_host().edit_disk(disk => copy disk.files) }

// Runs a command that has to fail for the file `name`, and to leave no trace.
pub fn expect_nothing_saved(command: Str, name: Str) {
  before = all_files()
  outcome = run_command(command)
  expect outcome.exit_code == 1 and outcome.stdout == ""
  expect outcome.stderr.contains("crossnumber: \"{name}\": ")
  expect all_files() == before
}

// Asks for every output, and expects none.
pub fn expect_refusal(text: Str, options: Str, exit_code: Int, reason: Str) {
  write_file("round1.txt", text)
  write_file("puzzle.svg", "old puzzle\n")
  before = all_files()
  outcome = run_command("--from round1.txt -k --svg puzzle.svg --key-svg key.svg {options}".trim())
  expect outcome.exit_code == exit_code and outcome.stdout == "" and all_files() == before
  expect outcome.stderr.lines()[0] == "crossnumber: {reason}"
}
