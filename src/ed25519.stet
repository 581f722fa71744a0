// Checks Ed25519 signatures (RFC 8032, section 5.1). Everything here is public, so nothing has to
// take constant time. Don't add signing to it.
import big { Nat }
import ./sha512

pub type PublicKey = [u8; 32]
pub type Signature = [u8; 64]

const zero = Nat.zero()
const one = Nat.from_u64(1)

const prime =
  decimal("57896044618658097711785492504343953926634992332820282019728792003956564819949")

const group_order =
  decimal("7237005577332262213973186563042994240857116359379907606001950938285454250989")

const curve_d = divide(negate(Nat.from_u64(121_665)), Nat.from_u64(121_666))
const root_of_minus_one = power(Nat.from_u64(2), prime.shr(2))
const identity = Point { x: zero, y: one, z: one, t: zero }

const base_point = Point.at(divide(Nat.from_u64(4), Nat.from_u64(5)), is_x_odd: false)
  else panic("it's on the curve")

// Whether this is a point of the curve, and not one of the eight that anyone could sign for.
pub fn is_usable(key: PublicKey) -> Bool { usable_point(key) is not none }

pub fn verify(key: PublicKey, message: [u8], signature: Signature) -> Bool {
  a = usable_point(key) else return false
  r = Point.decode(signature[..32]) else return false
  s = little_endian_number(signature[32..])
  if s.compare(group_order) >= 0 { return false }
  k = remainder(
    little_endian_number(sha512.digest(concat([signature[..32], key[..], message]))),
    group_order,
  )

  combination(s, k, a).is_same_as(r)
}

// Returns s * base_point - k * a, for two numbers that are less than `group_order`.
fn combination(s: Nat, k: Nat, a: Point) -> Point {
  minus_a = Point { ..a, x: negate(a.x), t: negate(a.t) }
  var sum = identity
  for bit in reverse 0..group_order.bit_length() {
    sum = sum.plus(sum)
    if s.has_bit(bit) { sum = sum.plus(base_point) }
    if k.has_bit(bit) { sum = sum.plus(minus_a) }
  }

  sum
}

fn usable_point(key: PublicKey) -> Point? {
  point = try Point.decode(key)
  var eightfold = copy point
  for _ in 0..3 { eightfold = eightfold.plus(eightfold) }
  if eightfold.is_same_as(identity) { none } else { point }
}

// The point (x / z, y / z), where t / z is the product of those two.
data Point { x: Nat, y: Nat, z: Nat, t: Nat }

// A point is sent as its y, and a top bit that says whether its x is odd.
fn Point.decode(bytes: [u8]) -> Point? {
  number = little_endian_number(bytes)
  y = number.low_bits(255)
  if y.compare(prime) >= 0 { return none }
  Point.at(y, is_x_odd: number.has_bit(255))
}

fn Point.at(y: Nat, is_x_odd: Bool) -> Point? {
  y_squared = multiply(y, y)
  x_squared = divide(subtract(y_squared, one), add(multiply(curve_d, y_squared), one))
  var x = power(x_squared, prime.shr(3).add(one))
  if multiply(x, x) != x_squared { x = multiply(x, root_of_minus_one) }
  if multiply(x, x) != x_squared or (x.is_zero() and is_x_odd) { return none }
  if x.is_odd() != is_x_odd { x = negate(x) }
  Point { x, y, z: one, t: multiply(x, y) }
}

// The letters are the RFC's. Its formulas hold for any two points, even equal ones.
fn Point.plus(self, other: Point) -> Point {
  a = multiply(subtract(@y, @x), subtract(other.y, other.x))
  b = multiply(add(@y, @x), add(other.y, other.x))
  c = multiply(multiply(add(@t, @t), curve_d), other.t)
  d = multiply(add(@z, @z), other.z)
  (e, f, g, h) = (subtract(b, a), subtract(d, c), add(d, c), add(b, a))
  Point { x: multiply(e, f), y: multiply(g, h), z: multiply(f, g), t: multiply(e, h) }
}

fn Point.is_same_as(self, other: Point) -> Bool {
  multiply(@x, other.z) == multiply(other.x, @z) and multiply(@y, other.z) == multiply(other.y, @z)
}

// Arithmetic modulo `prime`, on numbers that are less than it.
fn add(a: Nat, b: Nat) -> Nat {
  sum = a.add(b)
  sum.checked_sub(prime) else sum
}

fn subtract(a: Nat, b: Nat) -> Nat {
  a.checked_sub(b) else a.add(prime).checked_sub(b) else panic("b is less than the prime")
}

fn negate(a: Nat) -> Nat { subtract(zero, a) }
fn multiply(a: Nat, b: Nat) -> Nat { remainder(a.mul(b), prime) }
fn divide(a: Nat, b: Nat) -> Nat { multiply(a, power(b, negate(Nat.from_u64(2)))) }

fn power(a: Nat, exponent: Nat) -> Nat {
  big.pow_mod(a, exponent, prime) else panic("the prime isn't 0")
}

fn remainder(a: Nat, modulus: Nat) -> Nat {
  a.div_rem(modulus)?.remainder else panic("no modulus is 0")
}

fn little_endian_number(bytes: [u8]) -> Nat { Nat.from_bytes(bytes.reversed()) }
fn decimal(digits: Str) -> Nat { Nat.parse_decimal(digits) else panic("it's a number") }
