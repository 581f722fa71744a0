// Searches the files that server/attachments has stored, for segments that have no copy.
//
// A record doesn't say which file is its segment's, so that's found by its size and its SHA-256.
// This relies on a layout that isn't documented: a file has the segment's bytes, and then 4 for
// each 64 KiB of them and 16 more. Another layout could only make the search find nothing.
import io
import server/attachments
import ./segment_files
import ./state { database }

fn folder() -> Path { "{database.upload_folder().path}/blobs" }

pub fn path_of(file_name: Str) -> Path { "{folder()}/{file_name}" }

fn file_size(segment_size: Size) -> Int { segment_size + 4 * segment_size.ceil_div(65_536) + 16 }

// Returns the name of a file for each of these segments, by its SHA-256. It leaves out any that's
// missing or damaged. The newest files are tried first, since a new segment's copy comes a moment
// after its record.
pub fn search(segments: [attachments.File]) -> Map<Text, Text> {
  var found = Map<Text, Text>()
  if segments.is_empty() { return found }
  wanted = Set.of(segments.map(segment => segment.sha256))
  sizes = Map.of(segments, segment => (file_size(segment.blob.size), segment.blob.size))
  var entries = io.list(folder()) catch e {
    Log.line("couldn't search for segments: {e}")
    return found
  }

  entries.sort_by(entry => entry.stat.modified)
  for entry in reverse entries {
    size = sizes.get(entry.stat.size) else continue
    sum = segment_files.sha256_of(path_of(entry.name), size) else continue
    if wanted.has(sum) { found[sum] = entry.name }
    if found.size == wanted.size { break }
  }

  found
}
