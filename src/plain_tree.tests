// RFC 6962's definitions, word for word, for tests to compare with. It uses none of the server's
// code.
import sha256

pub fn largest_power_below(n: Int) -> Int {
  var k = 1
  while 2 * k < n { k *= 2 }
  k
}

// The RFC's MTH.
pub fn root_of(records: [Text]) -> [u8; 32] {
  if records.size == 0 { return sha256.sha256("") }
  if records.size == 1 { return sha256.sha256(concat([[u8(0)], records[0]])) }
  k = largest_power_below(records.size)
  sha256.sha256(concat([[u8(1)], root_of(records[..k]), root_of(records[k..])]))
}

// The RFC's PROOF, from the first `m` records to all of them.
pub fn path_from(m: Int, records: [Text]) -> List<[u8; 32]> {
  if m == 0 or m >= records.size { [] } else { subproof(m, records, true) }
}

fn subproof(m: Int, records: [Text], is_known: Bool) -> List<[u8; 32]> {
  if m == records.size {
    return if is_known { [] } else { [root_of(records)] }
  }

  k = largest_power_below(records.size)
  if m <= k {
    subproof(m, records[..k], is_known) + [root_of(records[k..])]
  } else {
    subproof(m - k, records[k..], false) + [root_of(records[..k])]
  }
}
