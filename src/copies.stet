// Keeps a copy of each segment that moved a pin, in DATA/copies, since server/attachments can only
// send a file to a client.
import io
import settings
import server/attachments
import ./originals
import ./state { database, Upload, UploadKey }

fn folder() -> Path { "{database.upload_folder().path}/copies" }

// A log is only pinned once at each size.
fn path_of(name: Str, upload: Upload) -> Path { "{folder()}/{name}-{upload.head.size}" }

// Call this once the upload is recorded, so that no copy is left without a record. The original is
// safe by then, so a copy isn't synced, and the upload doesn't fail without one.
pub fn save(name: Str, upload: Upload, segment: [u8]) {
  write(name, upload, segment) catch e { Log.line("couldn't copy a segment: {e}") }
}

fn write(name: Str, upload: Upload, segment: [u8]) {
  io.make_folders(folder(), durable: false)
  io.save(path_of(name, upload), segment, durable: false)
}

// The names of the original files that the start couldn't copy, by their segments' SHA-256. The
// server has to answer on a full disk too, and a search may take longer than a request is given.
pub type Uncopied { files: Map<Text, Text> = Map() }

// Makes the copies that are missing, as on older data, or that a power cut left short. After one
// has failed, it tries no more.
pub fn make_missing() -> Uncopied {
  state = database.state()
  var keys = List<UploadKey>(), segments = List<attachments.File>()
  for row in state.uploads.all_by(it => it.pin) {
    (key, upload) = (row.key(), row.value())
    copied = io.stat(path_of(key.0, upload)) catch _ { none }
    if copied?.size == upload.segment.blob.size { continue }
    keys.push(key)
    segments.push(upload.segment)
  }

  files = originals.search(segments)
  var uncopied = Uncopied {}
  for key in keys {
    upload = state.uploads.get(key) else panic("it was just found")
    file = files.get(upload.segment.sha256) else continue
    is_copied = uncopied.files.is_empty() and copy_original(file, key.0, upload)
    if not is_copied { uncopied.files[upload.segment.sha256] = file }
  }

  uncopied
}

// Returns whether it made the copy.
fn copy_original(file: Str, name: Str, upload: Upload) -> Bool {
  {
    contents = io.open(originals.path_of(file)).read_all()
    write(name, upload, contents.first_items(upload.segment.blob.size))
    true
  } catch e {
    Log.line("stopped copying segments until the next start: {e}")
    false
  }
}

// The files that should hold the segment of an upload that moved a pin, and take no search to find:
// its copy, and its original if the start couldn't copy that.
pub fn known_files(name: Str, upload: Upload) -> List<Path> {
  var paths: List<Path> = [path_of(name, upload)]
  if settings.Given<Uncopied>.get().files.get(upload.segment.sha256) is some(file) {
    paths.push(originals.path_of(file))
  }

  paths
}
