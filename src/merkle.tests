import codec
import ./plain_tree { largest_power_below, root_of }
import ./samples { numbered }

fn leaf_hash(record: [u8]) -> Hash { leaf_hasher().digest_with(record) }

test "a tree splits at the largest power of two below its size" {
  for size in 2..1100 { expect split(size) == largest_power_below(size) }
  expect split(1 << 62) == 1 << 61 and split(Int.max_value()) == 1 << 62
}

test "the roots are those of Certificate Transparency's reference tree" {
  records: List<Text> = [
    "", "00", "10", "2021", "3031", "40414243", "5051525354555657",
    "606162636465666768696a6b6c6d6e6f",
  ]

  leaves = records.map(record => leaf_hash(codec.from_hex(record) else panic("it's hex")))
  roots = [0, 1, 3, 8].map(size => codec.hex(Frontier.empty().extended(leaves[..size]).root()))
  expect roots == [
    "e3b0c44298fc1c149afbf4c8996fb92427ae41e4649b934ca495991b7852b855",
    "6e340b9cffb37a989ca544e6bb780a2c78901d3fb33738768511a30617afa01d",
    "aeb6bcfe274b70a14fb067a5e5578264db0fa9b51af5e0ba159158f329e06e77",
    "5dc9da79a70659a9ad559cb701ded9a2ab9d823aad2f4960cfe370eff4604328",
  ]
}

test "a frontier has the plain tree's root after every leaf" {
  records = numbered(130)
  var frontier = Frontier.empty()
  for at, record in records {
    frontier.add(leaf_hash(record))
    expect frontier.root() == root_of(records[..at + 1])
  }
}
