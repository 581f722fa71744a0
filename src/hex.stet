// Hashes, public keys and signatures are all sent as hex.
import codec

// Returns none unless the text is exactly n bytes in hex.
pub fn to_array<n>(text: Str) -> [u8; n]? {
  bytes = try codec.from_hex(text)
  if bytes.size != n { return none }
  var array: [u8; n] = [0; n]
  for at in 0..n { array[at] = bytes[at] }
  array
}

expect to_array<2>("0aFf") == [10, 255]
expect to_array<2>(each("", "0a", "0aff00", "0af", "0afg", " 0aff")) is none
