// The command line. Only this module, overlaps.stet and saving.stet reach the outside world.
import cli
import io
import system
import unix { Stderr }
import ./explain { Origin }
import ./grades { Grade }
import ./grid { Side }
import ./grid_reader { BadLine }
import ./junior { NoJuniorPuzzle, Rewording }
import ./overlaps { Overlap }
import ./printout
import ./puzzle { Puzzle, rearrange_truly }
import ./puzzle_file { MissingClue }
import ./refusals { Refusal }
import ./saving { Picture }
import ./setter
import ./svg_key
import ./svg_puzzle
import ./vetting

// Makes a crossword whose answers are numbers, or checks one from a file, and prints it.
data Options {
  size: Side?,         // squares along each side, 5 by default
  grade: Grade?,       // a step lists at most 6, 12 or 24 candidates, medium by default
  seed: Int?,          // make the same puzzle again
  from: cli.File?,     // check this puzzle, at any grade up to --grade or hard
  junior: Bool,        // give digit sums in place of triangular and Fibonacci clues
  key: Bool,           // also print the answers and an order of attack
  svg: cli.File?,      // also save the puzzle as a picture
  key_svg: cli.File?,  // also save the key as a picture
} where from is none or (size is none and seed is none), "--from can't go with --size or --seed"

Options is cli.Cli {
  size as "-n --size", grade as "-g --grade", seed as "-s --seed", key as "-k --key"
}

// Nothing that's printed or drawn calls an answer a rearrangement of an equal one.
claim before printout.puzzle_text(made) { rearrange_truly(made.clues, made.solution) }
claim before printout.key_text(made, _) { rearrange_truly(made.clues, made.solution) }
claim before svg_puzzle.picture(made) { rearrange_truly(made.clues, made.solution) }
claim before svg_key.picture(made, _) { rearrange_truly(made.clues, made.solution) }

fn run(options: Options) {
  // A key isn't even made unless it's asked for, so it can't reach the contestants by accident.
  claim if not options.key { printout.key_text never called }
  claim if options.key_svg is none { svg_key.picture never called }

  overlaps.check_before_saving(options.svg?.path(), options.key_svg?.path(), options.from?.path())
  (made, origin) = choose_puzzle(options)
  vetting.check_rearrangements(made)
  publish(made, origin, options)
}

const fresh_seed_count = 1_000_000_000

fn choose_puzzle(options: Options) -> (Puzzle, Origin) {
  claim if succeeds and options.junior { junior.suits_juniors(result.0.clues) }

  if options.from is some(file) { return from_file(file.path(), options) }
  if options.seed is some(seed) { return from_seed(seed, options) }

  // Any seed will do, so one that has no junior puzzle is passed over, and never reported. Without
  // --junior the first is sure to do, so it's reported at once, ahead of the slow part.
  loop {
    seed = Random.below(fresh_seed_count)
    if not options.junior { report_seed(seed) }
    chosen = from_seed(seed, options) catch NoJuniorPuzzle(_) { continue }
    if options.junior { report_seed(seed) }
    return chosen
  }
}

// The seed leads to the answers, so it's kept off the puzzle itself. It's also the only way to get
// the key later, so this fails if it can't be reported.
fn report_seed(seed: Int) {
  if Stderr.write("crossnumber: seed {seed}\n") is :failed(reason) {
    fail io.error("standard error", reason)
  }
}

fn from_seed(seed: Int, options: Options) -> (Puzzle, Origin) {
  grade = options.grade else :medium
  reword_if_asked(setter.make(options.size else 5, grade, seed), :seed(seed), grade, options)
}

fn from_file(source: Path, options: Options) -> (Puzzle, Origin) {
  // A title may be in any encoding, since it's ignored.
  proposal = puzzle_file.read(io.read(source).utf8_lossy())
  highest = options.grade else :hard
  reword_if_asked(vetting.vet(proposal.shape, proposal.clues, highest), :file, highest, options)
}

fn reword_if_asked(
  take senior: Puzzle,
  origin: Origin,
  highest: Grade,
  options: Options,
) -> (Puzzle, Origin) {
  if not options.junior { return (senior, origin) }
  Rewording { made, is_changed } = junior.reword(senior, highest)
  if is_changed and origin is :seed(seed) { return (made, :reworded(seed, senior.grade)) }
  (made, origin)
}

// Saves the pictures that were asked for, and then prints the text.
fn publish(made: Puzzle, origin: Origin, options: Options) {
  proved require rearrange_truly(made.clues, made.solution)
  proved require if options.junior { junior.suits_juniors(made.clues) }

  var pictures = List<Picture>()
  if options.svg is some(file) {
    pictures.push(Picture { path: file.path(), svg: svg_puzzle.picture(made) })
  }

  if options.key_svg is some(file) {
    pictures.push(Picture { path: file.path(), svg: svg_key.picture(made, origin) })
  }

  saving.save_together(pictures)

  var text = printout.puzzle_text(made)
  if options.key { text += "\n" + printout.key_text(made, origin) }
  io.with_stdout(add => add(text))
}

fn refuse(code: u8, reason: Str) -> u8 {
  io.report(code, "crossnumber: {system.unquoted_line(reason)}")
}

fn main() -> u8 {
  options = cli.read<Options>("crossnumber") catch e { return cli.report(e) }
  run(options) catch e {
    return match e {
      io.Error(error) => io.report(1, "crossnumber: {error}")
      Overlap(overlap) => cli.report(cli.invalid("crossnumber", overlap.reason))
      BadLine(bad) => refuse(2, "line {bad.number}: {bad.reason}")
      MissingClue(missing) => refuse(2, "{missing.entry.name()} has no clue")
      Refusal(refusal) => refuse(3, refusal.reason())
      NoJuniorPuzzle(clash) => refuse(3, "no junior sheet: once reworded, {clash.refusal.reason()}")
    }
  }

  0
}
