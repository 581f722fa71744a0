import ./hex
import ./plain_tree { path_from }
import ./samples { altered, hashed, head_of, numbered, upload_of }

// Why a signed upload is refused by a log that has been pinned at 3 and then 5 numbered records.
fn refusal_of(upload: Submission) -> Refusal? {
  start = upload.head.size - upload.leaves.size
  span = if start is 0 | 3 | 5 {
    Span { base: Frontier.empty().extended(hashed(numbered(start))), start, leaves: upload.leaves }
  } else {
    none
  }

  match judge(upload, true, head_of(numbered(5)), span) {
    :accepted(_) => none
    :refused(reason) => reason
  }
}

test "a tree that extends the pin is accepted" {
  expect refusal_of(upload_of(numbered(each(5..20)), from: 5)) is none
}

test "the upload that set the pin can be sent again" {
  expect refusal_of(upload_of(numbered(5), from: 3)) is none
}

test "a smaller tree is a rewind, even if it was once pinned" {
  expect refusal_of(upload_of(numbered(each(0..5)), from: 0)) == :shrunk
}

test "an altered leaf is a rewind, wherever the segment starts" {
  expect refusal_of(upload_of(altered(each(5..10), at: each(0..5)), from: each(0..=5)))
    == :rewritten
}

test "a publisher who missed a reply isn't blamed for a rewind" {
  stale = upload_of(numbered(8), from: each(0, 3))
  expect refusal_of(stale) == :bad_proof
  expect refusal_of(Submission { ..stale, path: path_from(5, numbered(8)) }) is none
}

test "a good proof doesn't excuse a segment that's wrong, short or long" {
  honest = upload_of(numbered(8), from: 5)
  for records in [
    altered(8, at: 6)[5..],
    altered(8, at: 4)[3..],
    numbered(8)[6..],
    numbered(9)[..],
  ] {
    expect refusal_of(Submission { ..honest, leaves: hashed(records) }) == :bad_segment
  }
}

test "a first upload needs no proof, but its segment has to give its root" {
  first = upload_of(numbered(each(0..5)), from: 0)
  span = Span { base: Frontier.empty(), start: 0, leaves: first.leaves }
  expect judge(first, true, none, span) is :accepted(_)
  wrong = Submission { ..first, head: Head { ..first.head, root: [7; 32] } }
  expect judge(wrong, true, none, span) == :refused(:bad_segment)
}

// OpenSSL made this signature.
test "a signature covers the log's name, the size and the root" {
  key = hex.to_array<32>("63733d039c9ff5660ed462e0bb3b45c7d510568862aa795220a6cde3b2a04835")
    else panic("it's a key")
  signature = hex.to_array<64>(
    "891c604add33de84faa39a96b72a1a0b3c2a79530fcc8a725a33ba682812d768"
      + "7cc6f50a02a0e5c714d4eefd085851c2eb98990571d99d5686488363ecca5e02"
  ) else panic("it's a signature")

  head = Head { size: 3, root: [0xab; 32] }
  expect is_signed("audit", key, head, signature)
  expect not is_signed("other", key, head, signature)
  expect not is_signed("audit", key, Head { ..head, size: 2 }, signature)
  expect not is_signed("audit", key, Head { ..head, root: [0xac; 32] }, signature)
}
