// The command line. This is the only module that reaches the outside world.
import cli
import io
import ./grades { Grade }
import ./grid { Side }
import ./setter
import ./svg_key
import ./svg_puzzle
import ./text_sheet

// Makes a crossword whose answers are numbers, and prints it.
data Options {
  size: Side = 5,          // squares along each side
  grade: Grade = :medium,  // a step lists at most 6, 12 or 24 candidates
  seed: Int?,              // make the same puzzle again
  key: Bool,               // also print the answers and an order of attack
  svg: cli.File?,          // also save the puzzle as a picture
  key_svg: cli.File?,      // also save the key as a picture
}

Options is cli.Cli {
  size as "-n --size", grade as "-g --grade", seed as "-s --seed", key as "-k --key"
}

// The seed leads to the answers, so it's kept off the puzzle itself.
fn fresh_seed() -> Int {
  seed = Random.below(1_000_000_000)
  Log.line("crossnumber: seed {seed}")
  seed
}

// The key would then replace the page that's meant for the contestants.
fn has_one_file_for_both(options: Options) -> Bool {
  options.svg is some(puzzle)
    and options.key_svg is some(key)
    and io.is_within(key.path(), puzzle.path())
}

fn refuse_one_file() -> u8 {
  cli.report(cli.invalid("crossnumber", "--svg and --key-svg need separate files"))
}

fn run(options: Options) -> u8 {
  if has_one_file_for_both(options) { return refuse_one_file() }

  seed = options.seed else fresh_seed()
  made = setter.make(options.size, options.grade, seed)
  if options.svg is some(file) { io.save(file.path(), svg_puzzle.picture(made)) }

  // A link to a file that didn't exist only shows where it leads once that file has been saved.
  if has_one_file_for_both(options) { return refuse_one_file() }
  if options.key_svg is some(file) { io.save(file.path(), svg_key.picture(made, seed)) }

  var text = text_sheet.puzzle_text(made)
  if options.key { text += "\n" + text_sheet.key_text(made, seed) }
  io.with_stdout(add => add(text))
  0
}

fn main() -> u8 {
  options = cli.read<Options>("crossnumber") catch e { return cli.report(e) }
  run(options) catch e { io.report(1, "crossnumber: {e}") }
}
