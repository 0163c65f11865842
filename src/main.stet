// The command line. Only this module and saving.stet reach the outside world.
import cli
import io
import unix { Stderr }
import ./grades { Grade }
import ./grid { Side }
import ./saving { Picture }
import ./setter
import ./svg_key
import ./svg_puzzle
import ./text_sheet

// Makes a crossword whose answers are numbers, and prints it.
data Options {
  size: Side = 5,          // squares along each side
  grade: Grade = :medium,  // a step lists at most 6, 12 or 24 candidates
  seed: Int?,              // make the same puzzle again
  key: Bool,               // also print the answers and an order of attack
  svg: cli.File?,          // also save the puzzle as a picture
  key_svg: cli.File?,      // also save the key as a picture
}

Options is cli.Cli {
  size as "-n --size", grade as "-g --grade", seed as "-s --seed", key as "-k --key"
}

// The seed leads to the answers, so it's kept off the puzzle itself. It's also the only way to get
// the key later, so this fails if it can't be reported.
fn fresh_seed() -> Int {
  seed = Random.below(1_000_000_000)
  if Stderr.write("crossnumber: seed {seed}\n") is :failed(reason) {
    fail io.error("standard error", reason)
  }

  seed
}

// Saving a picture replaces its file, along with any other output that went there. The key could
// then end up in the file that's meant for the contestants.
fn has_shared_file(options: Options) -> Bool {
  if options.svg is some(puzzle) and is_printed_to(puzzle.path()) { return true }
  key = options.key_svg else return false
  is_printed_to(key.path())
    or (options.svg is some(puzzle) and is_same_place(key.path(), puzzle.path()))
}

// Unlike `io.is_same_file`, this works for a file that doesn't exist yet.
fn is_same_place(one: Path, other: Path) -> Bool {
  io.is_within(one, other) and io.is_within(other, one)
}

// As in `--svg FILE > FILE`. A pipe or a terminal is only added to, so it can be shared.
fn is_printed_to(path: Path) -> Bool {
  io.stat(path)?.kind is some(:file)
    and (io.is_same_file(path, "/dev/stdout") or io.is_same_file(path, "/dev/stderr"))
}

fn refuse_shared_file() -> u8 {
  cli.report(
    cli.invalid("crossnumber", "--svg, --key-svg and the printed text need separate files")
  )
}

fn run(options: Options) -> u8 {
  // A key isn't even made unless it's asked for, so it can't reach the contestants by accident.
  claim if not options.key { text_sheet.key_text never called }
  claim if options.key_svg is none { svg_key.picture never called }

  if has_shared_file(options) { return refuse_shared_file() }

  seed = options.seed else fresh_seed()
  made = setter.make(options.size, options.grade, seed)
  var pictures = List<Picture>()
  if options.svg is some(file) {
    pictures.push(Picture { path: file.path(), svg: svg_puzzle.picture(made) })
  }

  if options.key_svg is some(file) {
    pictures.push(Picture { path: file.path(), svg: svg_key.picture(made, seed) })
  }

  saving.save_together(pictures) catch failure {
    match failure {
      :not_saved(error) => fail error
      :shared_file => return refuse_shared_file()
    }
  }

  var text = text_sheet.puzzle_text(made)
  if options.key { text += "\n" + text_sheet.key_text(made, seed) }
  io.with_stdout(add => add(text))
  0
}

fn main() -> u8 {
  options = cli.read<Options>("crossnumber") catch e { return cli.report(e) }
  run(options) catch e { io.report(1, "crossnumber: {e}") }
}
