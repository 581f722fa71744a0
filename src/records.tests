import ./samples { hashed }

test "a segment has the same leaves wherever it's cut into chunks" {
  segment: Str = each("ab\n\nc\r\nd", "ab\n\nc\r\nd\n")
  for second in 0..=segment.size {
    for third in second..=segment.size {
      var reader = Reader(max_records: 4)
      for chunk in [segment[..second], segment[second..third], segment[third..]] {
        reader.add(chunk)
      }

      expect reader.finish() == hashed(["ab", "", "c\r", "d"])
    }
  }
}

test "a last line with no line feed counts toward the limit" {
  var reader = Reader(max_records: 1)
  reader.add("a\nb")
  expect reader.finish() fails TooMany {}
}
