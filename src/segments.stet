// Reads a log's pinned tree back from its stored segments, since memory has none of its leaves.
//
// A read has three steps. `file_of` finds a file with the segment's SHA-256, `leaves_of` hashes its
// records, and `verified_span` checks that they still lead to the root that was pinned.
import error
import io
import ./consistency { Head }
import ./copies
import ./merkle { Hash }
import ./originals
import ./pinning
import ./records
import ./segment_files
import ./spans { Span }
import ./state { database, State, Upload }

// Returns the head of the first `size` records of a log whose pin has reached that size. No later
// upload can change it.
pub fn read_pinned_prefix(name: Str, size: Size) -> Head {
  pins = database.state().uploads.all_by(it => it.pin).under(name).from((name, size))
  [upload] = pins.limit(1).values() else panic("the pin has reached this size")
  with_span(name, upload, span => {
    var rest = copy span
    Head { size, root: rest.advance_to(size) else panic("this upload took the pin past it") }
  })
}

// Passes `f` the span of an upload that moved a pin. Fails unless the stored segment still leads to
// the upload's root, so that a damaged file can't get an honest head called a fork.
pub fn with_span<R: Owned>(name: Str, upload: Upload, f: fn(Span) -> R) -> R {
  leaves = leaves_of(name, upload) catch records.TooMany(_) { fail damaged(name, upload.head) }
  f(verified_span(database.state(), name, upload.head, leaves))
}

fn verified_span(state: State, name: Str, head: Head, leaves: [Hash]) -> Span {
  claim if succeeds { result.base.extended(result.leaves).root() == head.root }

  if pinning.span_of(state, name, head, leaves) is some(span) and span.end().root() == head.root {
    return span
  }

  fail damaged(name, head)
}

fn leaves_of(name: Str, upload: Upload) -> List<Hash> {
  var reader = records.Reader(upload.leaf_count)
  (path, size) = (file_of(name, upload), upload.segment.blob.size)
  segment_files.read_chunks(path, size, chunk => reader.add(chunk)) catch io.Error(e) {
    Log.line("couldn't read a segment: {e}")
    fail error.new(503, "a stored segment can't be read")
  }

  reader.finish()
}

// Returns a file that begins with the upload's segment. Fails with 503 if there's none.
fn file_of(name: Str, upload: Upload) -> Path {
  segment = upload.segment
  for path in copies.known_files(name, upload) {
    if segment_files.sha256_of(path, segment.blob.size) == segment.sha256 { return path }
  }

  file = originals.search([segment]).get(segment.sha256)
    else fail error.new(503, "a stored segment is missing or damaged")
  originals.path_of(file)
}

fn damaged(name: Str, head: Head) -> error.Error {
  error.other("the segment that pinned {name} at size {head.size} is damaged")
}
