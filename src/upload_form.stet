// Reads the form that a publisher's script posts.
import error
import multipart
import ./consistency { Head }
import ./hex
import ./judging { Submission }
import ./merkle { Hash }
import ./records

pub const max_segment_bytes = 16 << 20

// Other writers wait while a segment's leaves are added to the tree.
const max_segment_leaves = 100_000

// No proof between two sizes that fit in a Size is longer.
const max_path_hashes = 64

pub fn segment_in(form: multipart.Form) -> [u8] {
  file = error.check_field("segment", form.file("segment"), "must be sent as a file")
  if file.content.size > max_segment_bytes { fail too_large() }
  file.content
}

pub fn submission_in(form: multipart.Form) -> Submission {
  fields = form.fields
  size = error.check_field("size", size_of(fields.get("size") else ""), "must be from 0 to 2^56")
  root =
    error.check_field("root", hex.to_array<32>(fields.get("root") else ""), "must be 64 hex digits")
  signature = error.check_field(
    "signature",
    hex.to_array<64>(fields.get("signature") else ""),
    "must be 128 hex digits",
  )

  path = error.check_field(
    "proof",
    path_of(fields.get("proof") else ""),
    "must be at most 64 hashes in hex, with commas between them",
  )

  Submission { head: Head { size, root }, signature, path, leaves: leaves_of(segment_in(form)) }
}

fn size_of(text: Str) -> Size? { Size.of(try text.to_u64()) }

fn path_of(text: Str) -> List<Hash>? {
  var path = List<Hash>()
  if text.is_empty() { return path }
  for part in text.split(',') {
    if path.size == max_path_hashes { return none }
    path.push(try hex.to_array<32>(part))
  }

  path
}

fn leaves_of(segment: [u8]) -> List<Hash> {
  var reader = records.Reader(max_segment_leaves)
  {
    reader.add(segment)
    reader.finish()
  } catch records.TooMany(_) {
    fail too_large()
  }
}

fn too_large() -> error.Error {
  error.new(413, "a segment has at most 16 MiB and 100,000 records", code: "too_large")
}
