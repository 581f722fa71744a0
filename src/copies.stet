// Keeps a copy of each segment that moved a pin, in DATA/copies, since server/attachments can only
// send a file to a client.
import error
import io
import ./originals
import ./state { database, Upload }

fn folder() -> Path { "{database.upload_folder().path}/copies" }

// A log is only pinned once at each size.
fn path_of(name: Str, upload: Upload) -> Path { "{folder()}/{name}-{upload.head.size}" }

// Call this once the upload is recorded, so that no copy is left without a record. The original is
// safe by then, so a copy isn't synced, and the upload doesn't fail without one.
pub fn save(name: Str, upload: Upload, segment: [u8]) {
  {
    io.make_folders(folder(), durable: false)
    io.save(path_of(name, upload), segment, durable: false)
  } catch e {
    Log.line("couldn't copy a segment: {e}")
  }
}

// Returns a file that begins with the segment of an upload that moved a pin. That's its copy,
// unless the copy is missing or damaged. Fails with 503 if the original is too.
pub fn file_of(name: Str, upload: Upload) -> Path {
  (segment, copied) = (upload.segment, path_of(name, upload))
  if originals.sha256_of(copied, segment.blob.size) == segment.sha256 { return copied }
  originals.path_of(
    originals.find([segment]).get(segment.sha256)
      else fail error.new(503, "a stored segment is missing or damaged")
  )
}
