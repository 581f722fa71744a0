// A segment's place in its log's tree.
import ./consistency { Head }
import ./merkle { Frontier, Hash, Tree }

// A segment's leaves, after the `start` earlier ones that `base` stands for.
pub data Span { base: Frontier, start: Int, leaves: [Hash] }

// Whether `earlier` has all of the leaves before the span.
pub spec fn Span.comes_after(self, earlier: Tree) -> Bool {
  @base.stands_for(earlier) and earlier.leaves.size == @start
}

// Whether the span is the place of a segment with these leaves, in the tree of `head`.
pub spec fn Span.is_of(self, head: Head, leaves: [Hash]) -> Bool {
  @start == first_leaf(head, leaves) and @leaves == leaves
}

// Where a segment starts in the tree of `head`. It's negative if the tree is too small to hold it.
pub spec fn first_leaf(head: Head, leaves: [Hash]) -> Int { head.size - leaves.size }

// Moves leaves into the base until it has `size` of them, and returns their root. Returns none if
// that size is outside the span.
pub fn Span.advance_to(edit self, size: Size) -> Hash? {
  spec before = old self
  spec moved = size - before.start

  claim (result is not none) == (0 <= moved <= before.leaves.size)
  claim if result is not none { @start == size and @leaves == before.leaves[moved..] }
  claim every earlier: Tree {
    if before.comes_after(earlier) and result is some(root) {
      tree = earlier.plus(before.leaves[..moved])
      @comes_after(tree) and root == merkle.tree_hash(tree.leaves)
    }
  }

  count = size - @start
  if not (0 <= count <= @leaves.size) { return none }
  @base = @base.extended(@leaves[..count])
  @start = size
  @leaves = @leaves[count..]
  @base.root()
}

// The frontier of the tree that ends with the span.
pub fn Span.end(self) -> Frontier { @base.extended(@leaves) }
