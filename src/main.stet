// The command line. Only this module, overlaps.stet and saving.stet reach the outside world.
import cli
import io
import system
import unix { Stderr }
import ./explain { Origin }
import ./grades { Grade }
import ./grid { Side }
import ./grid_reader { BadLine }
import ./junior { NoJuniorSheet }
import ./overlaps { Overlap }
import ./puzzle { Puzzle, rearrange_truly }
import ./puzzle_file { MissingClue }
import ./saving { Picture }
import ./setter
import ./svg_key
import ./svg_puzzle
import ./text_sheet
import ./vetting { Refusal }

// Makes a crossword whose answers are numbers, or checks one from a file, and prints it.
data Options {
  size: Side?,         // squares along each side, 5 by default
  grade: Grade?,       // a step lists at most 6, 12 or 24 candidates, medium by default
  seed: Int?,          // make the same puzzle again
  from: cli.File?,     // check this puzzle, at any grade up to --grade or hard
  junior: Bool,        // give digit sums in place of triangular and Fibonacci clues
  key: Bool,           // also print the answers and an order of attack
  svg: cli.File?,      // also save the puzzle as a picture
  key_svg: cli.File?,  // also save the key as a picture
} where from is none or (size is none and seed is none), "--from can't go with --size or --seed"

Options is cli.Cli {
  size as "-n --size", grade as "-g --grade", seed as "-s --seed", key as "-k --key"
}

// Nothing that's printed or drawn calls an answer a rearrangement of an equal one.
claim before text_sheet.puzzle_text(made) { rearrange_truly(made.clues, made.solution) }
claim before text_sheet.key_text(made, _) { rearrange_truly(made.clues, made.solution) }
claim before svg_puzzle.picture(made) { rearrange_truly(made.clues, made.solution) }
claim before svg_key.picture(made, _) { rearrange_truly(made.clues, made.solution) }

const fresh_seed_count = 1_000_000_000

fn fresh_seed() -> Int {
  seed = Random.below(fresh_seed_count)
  report_seed(seed)
  seed
}

// The seed leads to the answers, so it's kept off the puzzle itself. It's also the only way to get
// the key later, so this fails if it can't be reported.
fn report_seed(seed: Int) {
  if Stderr.write("crossnumber: seed {seed}\n") is :failed(reason) {
    fail io.error("standard error", reason)
  }
}

fn run(options: Options) -> u8 {
  // A key isn't even made unless it's asked for, so it can't reach the contestants by accident.
  claim if not options.key { text_sheet.key_text never called }
  claim if options.key_svg is none { svg_key.picture never called }

  overlaps.check_before_saving(options.svg?.path(), options.key_svg?.path(), options.from?.path())

  source = options.from else {
    if options.junior and options.seed is none { return publish_fresh_junior(options) }
    (made, origin) = from_seed(options.seed else fresh_seed(), options)
    return publish(made, origin, options)
  }

  publish(from_file(source.path(), options), :file, options)
}

// Any seed will do, so one that has no junior sheet is passed over.
fn publish_fresh_junior(options: Options) -> u8 {
  loop {
    seed = Random.below(fresh_seed_count)
    (made, origin) = from_seed(seed, options) catch NoJuniorSheet(_) { continue }
    report_seed(seed)
    return publish(made, origin, options)
  }
}

fn from_seed(seed: Int, options: Options) -> (Puzzle, Origin) {
  grade = options.grade else :medium
  senior = setter.make(options.size else 5, grade, seed)
  made = if options.junior { junior.reword(senior, grade) } else { senior }
  origin: Origin = if made.clues == senior.clues { :seed(seed) } else { :reworded(seed, grade) }
  (made, origin)
}

fn from_file(source: Path, options: Options) -> Puzzle {
  // A title may be in any encoding, since it's ignored.
  proposal = puzzle_file.read(io.read(source).utf8_lossy())
  highest = options.grade else :hard
  made = vetting.vet(proposal.shape, proposal.clues, highest)
  if options.junior { junior.reword(made, highest) } else { made }
}

fn publish(made: Puzzle, origin: Origin, options: Options) -> u8 {
  proved require if options.junior { junior.suits_juniors(made.clues) }

  vetting.check_rearrangements(made)

  var pictures = List<Picture>()
  if options.svg is some(file) {
    pictures.push(Picture { path: file.path(), svg: svg_puzzle.picture(made) })
  }

  if options.key_svg is some(file) {
    pictures.push(Picture { path: file.path(), svg: svg_key.picture(made, origin) })
  }

  saving.save_together(pictures)

  var text = text_sheet.puzzle_text(made)
  if options.key { text += "\n" + text_sheet.key_text(made, origin) }
  io.with_stdout(add => add(text))
  0
}

fn refuse(code: u8, reason: Str) -> u8 {
  io.report(code, "crossnumber: {system.unquoted_line(reason)}")
}

fn main() -> u8 {
  options = cli.read<Options>("crossnumber") catch e { return cli.report(e) }
  run(options) catch e {
    match e {
      io.Error(error) => io.report(1, "crossnumber: {error}")
      Overlap(overlap) => cli.report(cli.invalid("crossnumber", overlap.reason))
      BadLine(bad) => refuse(2, "line {bad.number}: {bad.reason}")
      MissingClue(missing) => refuse(2, "{missing.entry.name()} has no clue")
      Refusal(refusal) => refuse(3, refusal.reason())
      NoJuniorSheet(clash) => refuse(3, "no junior sheet: once reworded, {clash.refusal.reason()}")
    }
  }
}
