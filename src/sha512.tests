import codec

test "the digest of FIPS 180-4's example" {
  expect codec.hex(digest("abc"))
    == "ddaf35a193617abacc417349ae20413112e6fa4e89a97ea20a9eeee64b55d39a"
      + "2192992a274fc1a836ba3c23a3feebbd454d4423643ce80e2a9ac94fa54ca49f"
}

// Python's hashlib gave this digest of all 300 digests.
test "messages of every length around a block's end" {
  digests = List.filled_by(300, size => digest("a".repeat(size)))
  expect codec.hex(digest(digests.flat_map(each_digest => each_digest)))
    == "31c336adab577370612bbdd2a77b25de07ec8389de752295ba890ce160fc8065"
      + "4d34f23f93a5819b359f2a8ef15f3f274cbfa5becc521e5728397d60265ffb21"
}
