import ./plain_tree { root_of }
import ./samples { hashed, numbered }

test "a span has the plain tree's root at each of its sizes, and at no other" {
  leaves = hashed(numbered(9))
  var span = Span { base: Frontier.empty().extended(leaves[..3]), start: 3, leaves: leaves[3..] }
  for size in [3, 3, 4, 8, 9] {
    expect span.advance_to(size) == root_of(numbered(size))
    for outside in [size - 1, 10] { expect span.advance_to(outside) is none }
    expect span.end().root() == root_of(numbered(9))
  }
}
