// Keeps a copy of each segment that moved a pin, in DATA/copies, since server/attachments can only
// send a file to a client.
import io
import ./state { database, Upload }

fn folder() -> Path { "{database.upload_folder().path}/copies" }

// A log is only pinned once at each size.
fn path_of(name: Str, upload: Upload) -> Path { "{folder()}/{name}-{upload.head.size}" }

// Call this once the upload is recorded, so that no copy is left without a record. The original is
// safe by then, so a copy isn't synced, and the upload doesn't fail without one.
pub fn save(name: Str, upload: Upload, segment: [u8]) {
  {
    io.make_folders(folder(), durable: false)
    io.save(path_of(name, upload), segment, durable: false)
  } catch e {
    Log.line("couldn't copy a segment: {e}")
  }
}
