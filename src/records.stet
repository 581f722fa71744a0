// Each line of a segment is a record, and its bytes are hashed as they are, without the line feed
// that ends it. The last line needs no line feed.
import sha256 { Sha256 }
import ./merkle { Hash }

pub data TooMany {}

// Makes a segment's leaves. One record may be as long as the segment, so each is hashed as its
// bytes arrive.
pub type Reader {
  max_records: Size,
  leaves: List<Hash> = [],
  line: Sha256,
  is_mid_line: Bool = false,
}

pub fn Reader.new(max_records: Size) -> Reader {
  Reader { max_records, line: merkle.leaf_hasher() }
}

// Adds the segment's next bytes. Fails with TooMany as soon as it has too many records.
pub fn Reader.add(edit self, chunk: [u8]) {
  var at: Size = 0
  while chunk[at..].find('\n') is some(length) {
    @end_line(chunk[at..at + length])
    at += length + 1
  }

  if at < chunk.size {
    @line.add(chunk[at..])
    @is_mid_line = true
  }
}

pub fn Reader.finish(take self) -> List<Hash> {
  if @is_mid_line { @end_line("") }
  take @leaves
}

fn Reader.end_line(edit self, last_bytes: [u8]) {
  if @leaves.size == @max_records { fail TooMany {} }
  @leaves.push(@line.digest_with(last_bytes))
  @line = merkle.leaf_hasher()
  @is_mid_line = false
}
