// A publisher's signatures, for tests. They're real ones, which FakeKeys' aren't. The secret scalar
// is 1 or 2 and the nonce is 1, so that making them takes no curve arithmetic.
import big { Nat }
import codec
import ./ed25519 { PublicKey, Signature }
import ./hex
import ./sha512

const base_point = "5866666666666666666666666666666666666666666666666666666666666666"
const group_order = "1000000000000000000000000000000014def9dea2f79cd65812631a5cf5d3ed"

// `point` is the base point times the scalar.
pub table KeyPair | scalar: u64 | point: Str {
  a               | 1           | base_point
  b               | 2           | "c9a3f86aae465f0e56513864510f3997561fa2c9e85ea21dc2292309f3cd6022"
}

pub fn public_key(pair: KeyPair = :a) -> PublicKey {
  hex.to_array<32>(pair.point) else panic("it's a key")
}

pub fn sign_head(log_name: Str, size: Int, root: [u8; 32], pair: KeyPair = :a) -> Signature {
  (nonce_point, key) = (public_key(:a), public_key(pair))
  message = "log-root/v1\n{log_name}\n{size}\n{codec.hex(root)}\n"
  k = Nat.from_bytes(sha512.digest(concat([nonce_point[..], key[..], message])).reversed())
  order = Nat.from_bytes(codec.from_hex(group_order) else panic("it's hex"))
  sum = k.mul(Nat.from_u64(pair.scalar)).add(Nat.from_u64(1))
  s = sum.div_rem(order)?.remainder.padded_bytes(32) else panic("s fits")
  hex.to_array<64>(base_point + codec.hex(s.reversed())) else panic("it's 64 bytes")
}
