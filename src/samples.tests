// The sample records that the tests share.

// The records r0, r1 and so on. Up to r9, each takes 3 bytes of a segment.
pub fn numbered(count: Int) -> List<Text> { List.filled_by(count, i => "r{i}") }

// The first records of a log that differs from the numbered one in one place, which they may not
// reach.
pub fn altered(count: Int, at: Int, to: Str = "x") -> List<Text> {
  var records = numbered(count)
  if at < count { records[at] = to }
  records
}
