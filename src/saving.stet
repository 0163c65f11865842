// Saves pictures that belong together, so that one that can't be saved leaves the others alone.
import file_changes
import io

pub data Picture { path: Path, svg: Text }

pub type Failure = not_saved(io.Error) | shared_file

// Each picture is written in full to a hidden file beside its own, and none is put in place until
// they all have been. That happens from the first to the last.
pub fn save_together(pictures: [Picture]) { save_after_streams(pictures, []) }

// A stream can't be taken back, so it's written once every file is ready, and before any is
// replaced.
fn save_after_streams(pictures: [Picture], streams: [Picture]) {
  picture = pictures.last() else {
    for stream in streams {
      io.save(stream.path, stream.svg) catch e { fail Failure.not_saved(e) }
    }

    return
  }

  earlier = pictures[..pictures.size - 1]
  file_changes.save_by_writer(picture.path, file => {
    file.add(picture.svg)
    file.sync()
    save_after_streams(earlier, streams)

    // A link to a file that didn't exist only shows where it leads once that file has been saved.
    for other in earlier {
      if io.is_same_file(other.path, picture.path) { fail Failure.shared_file }
    }
  }) catch io.Error(e) {
    // The error names where a link leads, which the user may not know.
    if not is_stream(picture.path, e) { fail Failure.not_saved(io.error(picture.path, e.reason)) }
    save_after_streams(earlier, [picture] + streams)
  }
}

// A stream such as /dev/stdout can't be replaced, and is refused as invalid. But so are `.` and
// `missing/`.
fn is_stream(path: Path, refusal: io.Error) -> Bool {
  if refusal.reason is not :invalid { return false }
  found = io.stat(path) catch e { fail Failure.not_saved(e) }
  found is some(stat) and stat.kind is not :folder
}
