// A publisher's signatures, for tests. They're real ones, which FakeKeys' aren't. The secret scalar
// and the nonce are both 1, so that making them takes no curve arithmetic.
import big { Nat }
import codec
import ./ed25519 { PublicKey, Signature }
import ./hex
import ./sha512

const base_point = "5866666666666666666666666666666666666666666666666666666666666666"
const group_order = "1000000000000000000000000000000014def9dea2f79cd65812631a5cf5d3ed"

pub fn public_key() -> PublicKey { hex.to_array<32>(base_point) else panic("it's a key") }

pub fn sign_head(log_name: Str, size: Int, root: [u8; 32]) -> Signature {
  (point, message) = (public_key(), "log-root/v1\n{log_name}\n{size}\n{codec.hex(root)}\n")
  k = Nat.from_bytes(sha512.digest(concat([point[..], point[..], message])).reversed())
  order = Nat.from_bytes(codec.from_hex(group_order) else panic("it's hex"))
  s = k.add(Nat.from_u64(1)).div_rem(order)?.remainder.padded_bytes(32) else panic("s fits")
  hex.to_array<64>(base_point + codec.hex(s.reversed())) else panic("it's 64 bytes")
}
