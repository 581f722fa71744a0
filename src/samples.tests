// The sample records that the tests share, and their heads and uploads.
import ./consistency { Head }
import ./judging { Submission }
import ./merkle { Hash }
import ./plain_tree { path_from, root_of }
import ./signer

// The records r0, r1 and so on. Up to r9, each takes 3 bytes of a segment.
pub fn numbered(count: Int) -> List<Text> { List.filled_by(count, i => "r{i}") }

// The first records of a log that differs from the numbered one in one place, which they may not
// reach.
pub fn altered(count: Int, at: Int, to: Str = "x") -> List<Text> {
  var records = numbered(count)
  if at < count { records[at] = to }
  records
}

pub fn head_of(records: [Text]) -> Head { Head { size: records.size, root: root_of(records) } }

// The records' leaves.
pub fn hashed(records: [Text]) -> List<Hash> { records.map(record => root_of([record])) }

// A signed upload of these records, whose segment and proof both start at `from`.
pub fn upload_of(records: [Text], from: Int, log: Str = "audit") -> Submission {
  head = head_of(records)
  Submission {
    head,
    signature: signer.sign_head(log, head.size, head.root),
    path: path_from(from, records),
    leaves: hashed(records[from..]),
  }
}
