// Decides which of a run's files may be the same.
//
// Saving a picture replaces its file, along with anything else that went there. The key could then
// end up in the file that's meant for the contestants, or a typed puzzle could be lost.
import io

pub table Overlap | reason: LogLine {
  shared_output   | "--svg, --key-svg and the printed text need separate files"
  over_source     | "a picture can't be saved over the --from file"
}

// Fails if a picture would replace the printed text, the other picture, or the file that the puzzle
// is read from. Each path is none if its option wasn't given.
pub fn check_before_saving(svg: Path?, key_svg: Path?, source: Path?) {
  if is_printed_to(svg) or is_printed_to(key_svg) or is_same_place(key_svg, svg) {
    fail Overlap.shared_output
  }

  if would_replace(svg, source) or would_replace(key_svg, source) { fail Overlap.over_source }
}

// A link to a file that didn't exist only shows where it leads once that file has been saved. So
// this checks again that a picture won't replace one that was saved just before it.
pub fn check_against_saved(picture: Path, saved: Path) {
  if io.is_same_file(saved, picture) { fail Overlap.shared_output }
}

// As in `--svg FILE > FILE`. A pipe or a terminal is only added to, so it can be shared.
fn is_printed_to(picture: Path?) -> Bool {
  path = picture else return false
  io.stat(path)?.kind is some(:file)
    and (io.is_same_file(path, "/dev/stdout") or io.is_same_file(path, "/dev/stderr"))
}

// Unlike `io.is_same_file`, this works for a file that doesn't exist yet.
fn is_same_place(one: Path?, other: Path?) -> Bool {
  one is some(a) and other is some(b) and io.is_within(a, b) and io.is_within(b, a)
}

fn would_replace(picture: Path?, source: Path?) -> Bool {
  picture is some(saved) and source is some(typed) and io.is_same_file(saved, typed)
}
