// Reads a file that begins with a segment, which is either its original or its copy.
import codec
import error
import io
import sha256
import tasks

// Passes `f` a file's first `size` bytes, a chunk at a time. Other requests get their turns in
// between. Fails with 503 if the task is stopped.
pub fn read_chunks<E>(path: Path, size: Size, f: fn([u8]) fails E) {
  io.open(path).read_with(0, size, chunk => {
    f(chunk)
    if not tasks.yield_now() { fail error.new(503, "the read was stopped") }
  })
}

// Returns the SHA-256 of a file's first `size` bytes, in hex, or none if it can't be read.
pub fn sha256_of(path: Path, size: Size) -> Text? {
  var hash = sha256.Sha256.new()
  read_chunks(path, size, chunk => hash.add(chunk)) catch io.Error(e) {
    if e.reason != :missing { Log.line("couldn't read a segment: {e}") }
    return none
  }

  codec.hex(hash.digest())
}
