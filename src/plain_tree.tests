// RFC 6962's definitions, word for word, for tests to compare with. It uses none of the server's
// code.
import sha256

pub fn largest_power_below(n: Int) -> Int {
  var k = 1
  while 2 * k < n { k *= 2 }
  k
}

// The RFC's MTH.
pub fn root_of(records: [Text]) -> [u8; 32] {
  if records.size == 0 { return sha256.sha256("") }
  if records.size == 1 { return sha256.sha256(concat([[u8(0)], records[0]])) }
  k = largest_power_below(records.size)
  sha256.sha256(concat([[u8(1)], root_of(records[..k]), root_of(records[k..])]))
}

pub fn numbered(count: Int) -> List<Text> { List.filled_by(count, i => "record {i}") }
