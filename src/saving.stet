// Saves pictures that belong together, so that one that can't be saved leaves the others alone.
import file_changes
import io
import ./overlaps

pub data Picture { path: Path, svg: Text }

// An io.Error that has been traced to its picture, so that another picture's save doesn't catch it.
type NotSaved { error: io.Error }

// Each picture is written in full to a hidden file beside its own, and none is put in place until
// they all have been. That happens from the first to the last. Fails with an io.Error or an
// Overlap.
pub fn save_together(pictures: [Picture]) {
  save_nested(pictures, []) catch NotSaved(failure) { fail failure.error }
}

// `save_by_writer` puts its file in place as soon as its closure returns, and drops it if that
// fails. So to hold every file back, this recurses, and saves the earlier pictures inside the last
// one's closure. Those that turn out to be streams are gathered in `streams` on the way in.
fn save_nested(pictures: [Picture], streams: [Picture]) {
  picture = pictures.last() else {
    // A stream can't be taken back, so it's written now that every file is ready, and before any
    // is replaced.
    for stream in streams {
      io.save(stream.path, stream.svg) catch error { fail NotSaved { error } }
    }

    return
  }

  earlier = pictures[..pictures.size - 1]
  file_changes.save_by_writer(picture.path, file => {
    file.add(picture.svg)
    file.sync()
    save_nested(earlier, streams)
    for saved in earlier { overlaps.check_against_saved(picture.path, saved.path) }
  }) catch io.Error(e) {
    // The error names where a link leads, which the user may not know.
    if not is_stream(picture.path, e) { fail NotSaved { error: io.error(picture.path, e.reason) } }
    save_nested(earlier, [picture] + streams)
  }
}

// A stream such as /dev/stdout can't be replaced, and is refused as invalid. But so are `.` and
// `missing/`.
fn is_stream(path: Path, refusal: io.Error) -> Bool {
  if refusal.reason is not :invalid { return false }
  found = io.stat(path) catch error { fail NotSaved { error } }
  found is some(stat) and stat.kind is not :folder
}
