import codec
import ./hex

data Example { key: Text, message: Text, r: Text, s: Text }

// The first three of RFC 8032, section 7.1.
const examples: List<Example> = [
  Example {
    key: "d75a980182b10ab7d54bfed3c964073a0ee172f3daa62325af021a68f707511a",
    message: "",
    r: "e5564300c360ac729086e2cc806e828a84877f1eb8e5d974d873e06522490155",
    s: "5fb8821590a33bacc61e39701cf9b46bd25bf5f0595bbe24655141438e7a100b",
  },
  Example {
    key: "3d4017c3e843895a92b70aa74d1b7ebc9c982ccf2ec4968cc0cd55f12af4660c",
    message: "72",
    r: "92a009a9f0d4cab8720e820b5f642540a2b27b5416503f8fb3762223ebdb69da",
    s: "085ac1e43e15996e458f3613d0f11d8c387b2eaeb4302aeeb00d291612bb0c00",
  },
  Example {
    key: "fc51cd8e6218a1a38da47ed00230f0580816ed13ba3303ac5deb911548908025",
    message: "af82",
    r: "6291d657deec24024827e69c3abe01a30ce548a284743a445e3680d7db5ac3ac",
    s: "18ff9b538d16f290ae67f760984dc6594a7c15e9716ed28dc027beceea1ec40a",
  },
]

fn key_of(text: Str) -> PublicKey { hex.to_array<32>(text) else panic("it's a key") }

fn Example.parts(self) -> (PublicKey, List<u8>, Signature) {
  message = codec.from_hex(@message) else panic("it's hex")
  (key_of(@key), message, hex.to_array<64>(@r + @s) else panic("it's a signature"))
}

test "the RFC's examples pass, but not with another message or key" {
  (key, message, signature) = examples[each(0..3)].parts()
  expect verify(key, message, signature)
  expect not verify(key, concat([message, "x"]), signature)
  expect not verify(key_of("58" + "66".repeat(31)), message, signature)
}

test "a signature fails if any of its bytes is changed" {
  (key, message, signature) = examples[1].parts()
  for at in 0..64 {
    var changed = copy signature
    changed[at] ^= 0x80
    expect not verify(key, message, changed)
  }
}

test "a signature has one spelling, so adding the group's order to s fails" {
  (key, message, signature) = examples[1].parts()
  s = little_endian_number(signature[32..]).add(group_order).bytes().reversed()
  var changed = copy signature
  for at, byte in s { changed[32 + at] = byte }
  expect not verify(key, message, changed)
}

// Nobody can find a signature whose numbers are this large, so no other test sets their top bit.
test "the largest numbers give the right point" {
  minus_one = group_order.checked_sub(one) else panic("the order isn't 0")
  expect combination(minus_one, zero, base_point).plus(base_point).is_same_as(identity)
  expect combination(zero, minus_one, base_point).is_same_as(base_point)
}

test "a key isn't usable if it has small order, is off the curve or is out of range" {
  expect not is_usable(
    key_of(
      each(
        "01" + "00".repeat(31),
        "ec" + "ff".repeat(30) + "7f",
        "00".repeat(32),
        "26e8958fc2b227b045c3f489f2ef98f0d5dfac05d3c63339b13802886d53fc05",
        "02" + "00".repeat(31),
        "f0" + "ff".repeat(30) + "7f",
      )
    )
  )

  // The last of those is this key's y, plus the prime.
  expect is_usable(key_of("03" + "00".repeat(31)))
}

// With the identity as a key, this signature would otherwise fit every message.
test "a key of small order signs nothing" {
  var signature: Signature = [0; 64]
  signature[0] = 1
  expect not verify(key_of("01" + "00".repeat(31)), "anything", signature)
}

test "made-up signatures fail" (key: PublicKey, message: List<u8>, signature: Signature) {
  expect not verify(key, message, signature)
}
