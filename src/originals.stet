// Searches the files that server/attachments has stored, for segments that have no copy.
//
// A record doesn't say which file is its segment's, so that's found by its size and its SHA-256.
// This relies on a layout that isn't documented: a file has the segment's bytes, and then 4 for
// each 64 KiB of them and 16 more. Another layout could only make the search find nothing.
import codec
import error
import io
import sha256
import tasks
import server/attachments
import ./state { database }

fn folder() -> Path { "{database.upload_folder().path}/blobs" }

pub fn path_of(file_name: Str) -> Path { "{folder()}/{file_name}" }

fn file_size(segment_size: Size) -> Int { segment_size + 4 * segment_size.ceil_div(65_536) + 16 }

// Returns the name of a file for each of these segments, by its SHA-256. It leaves out any that's
// missing or damaged. The newest files are tried first, since a new segment's copy comes a moment
// after its record.
pub fn find(segments: [attachments.File]) -> Map<Text, Text> {
  var found = Map<Text, Text>()
  if segments.is_empty() { return found }
  wanted = Set.of(segments.map(segment => segment.sha256))
  sizes = Map.of(segments, segment => (file_size(segment.blob.size), segment.blob.size))
  var entries = io.list(folder()) catch e {
    Log.line("couldn't search for segments: {e}")
    return found
  }

  entries.sort_by(entry => entry.stat.modified)
  for entry in reverse entries {
    size = sizes.get(entry.stat.size) else continue
    sum = sha256_of(path_of(entry.name), size) else continue
    if wanted.has(sum) { found[sum] = entry.name }
    if found.size == wanted.size { break }
  }

  found
}

// Returns the SHA-256 of a file's first `size` bytes, in hex, or none if it can't be read. Fails
// with 503 if the task is stopped.
pub fn sha256_of(path: Path, size: Size) -> Text? {
  var hash = sha256.Sha256.new()
  io.open(path).read_with(0, size, chunk => {
    hash.add(chunk)
    if not tasks.yield_now() { fail error.new(503, "the read was stopped") }
  }) catch io.Error(e) {
    if e.reason != :missing { Log.line("couldn't read a segment: {e}") }
    return none
  }

  codec.hex(hash.digest())
}
