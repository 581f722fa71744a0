import ./samples { hashed }

test "each line is a record, even an empty one or one with no line feed" {
  expect leaves_of("") == []
  expect leaves_of("\n") == hashed([""])
  expect leaves_of(each("a\n\nb\r", "a\n\nb\r\n")) == hashed(["a", "", "b\r"])
  expect leaves_of("a\n\n") == hashed(["a", ""])
}

test "a segment has at most 100,000 records" {
  expect leaves_of("\n".repeat(100_000)).size == 100_000
  expect leaves_of("\n".repeat(100_001)) fails error.Error { status: 413, .. }
}

test "a size is a whole number in range" {
  expect size_of("0") == 0 and size_of("72057594037927936") == 1 << 56
  expect size_of(each("", "-1", "+1", "1.0", " 1", "72057594037927937", "9".repeat(30))) is none
}

test "a proof is a list of at most 64 hashes" {
  hash = "ab".repeat(32)
  expect path_of("")?.size == 0 and path_of("{hash},".repeat(63) + hash)?.size == 64
  expect path_of(each(",", "{hash},", "{hash}00", "{hash},".repeat(64) + hash)) is none
}
