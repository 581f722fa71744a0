// The Merkle tree of RFC 6962, section 2.1. A leaf is always given by its hash.
part merkle_lemmas

import sha256
import server/store

pub type Hash = [u8; 32]

pub const empty_root: Hash = sha256.sha256("")

// Its digest is the leaf of the record that's added to it.
pub fn leaf_hasher() -> sha256.Sha256 {
  var hash = sha256.Sha256.new()
  hash.add([0])
  hash
}

pub fn node_hash(left: Hash, right: Hash) -> Hash {
  var input: [u8; 65] = [1; 65]
  for at in 0..32 {
    input[1 + at] = left[at]
    input[33 + at] = right[at]
  }

  sha256.sha256(input)
}

// Returns how many of a tree's leaves are in its left half.
pub fn split(size: Int) -> Int {
  proved require size >= 2
  claim result.is_power_of_two() and result < size <= 2 * result
  claim result == left_size(size)
  claim never panics
  claim terminates

  proof shift_is_complete(63 - (size - 1).leading_zeros())
  proof left_size_is(size, 1 << (63 - (size - 1).leading_zeros()))
  1 << (63 - (size - 1).leading_zeros())
}

// The root of the tree that has these leaves, as the RFC defines it.
pub spec fn tree_hash(leaves: [Hash]) -> Hash {
  decreases leaves.size

  if leaves.size == 0 { return empty_root }
  if leaves.size == 1 { return leaves[0] }
  half = left_size(leaves.size)
  node_hash(tree_hash(leaves[..half]), tree_hash(leaves[half..]))
}

// The largest power of two that's less than `size`.
pub spec fn left_size(size: Int) -> Int {
  decreases max(size, 0)
  claim if size >= 2 { 1 <= result < size <= 2 * result }

  if size <= 2 { 1 } else { 2 * left_size((size + 1) / 2) }
}

// A complete subtree.
data Peak { size: Size, root: Hash }

// The right edge of a tree: the largest complete subtrees that its leaves make, from left to right.
// That's enough to add leaves and to find the root, without the leaves themselves.
pub type Frontier { peaks: List<Peak> = [] }
pub Frontier is store.Row

pub fn Frontier.empty() -> Frontier {
  claim result.stands_for(Tree { leaves: [] })

  Frontier {}
}

// A whole tree, of any size. Only claims speak of one, since the server never holds all the leaves.
pub spec data Tree { leaves: List<Hash> }

pub spec fn Tree.plus(self, added: [Hash]) -> Tree { Tree { leaves: @leaves + added } }

pub spec fn Frontier.stands_for(self, tree: Tree) -> Bool { are_peaks_of(@peaks, tree.leaves) }

spec fn are_peaks_of(peaks: [Peak], leaves: [Hash]) -> Bool {
  peak = peaks.last() else return leaves.size == 0
  (rest, start) = (peaks[..peaks.size - 1], leaves.size - peak.size)
  start >= 0
    and is_complete(peak.size)
    and peak.root == tree_hash(leaves[start..])
    and (rest.size == 0 or rest[rest.size - 1].size > peak.size)
    and are_peaks_of(rest, leaves[..start])
}

// Whether a tree of this size is complete, which makes the size a power of two.
spec fn is_complete(size: Int) -> Bool {
  if size <= 1 { size == 1 } else { size % 2 == 0 and is_complete(size / 2) }
}

pub fn Frontier.add(edit self, leaf: Hash) {
  claim every tree: Tree {
    if (old self).stands_for(tree) { @stands_for(tree.plus([leaf])) }
  }

  var top = Peak { size: 1, root: leaf }
  while @peaks.last() is some(last) and last.size == top.size {
    invariant is_complete(top.size)
    invariant every tree: Tree {
      if (old self).stands_for(tree) {
        are_peaks_before(@peaks, top.size, top.root, tree.leaves + [leaf])
      }
    }

    prove every tree: Tree {
      if (old self).stands_for(tree) {
        are_peaks_before(
          @peaks[..@peaks.size - 1],
          2 * top.size,
          node_hash(last.root, top.root),
          tree.leaves + [leaf],
        )
      }
    } by {
      last_peak_joins(@peaks, top.size, top.root, tree.leaves + [leaf])
    }

    top = Peak { size: 2 * top.size, root: node_hash(last.root, top.root) }
    _ = @peaks.pop()
  }

  @peaks.push(top)
}

pub fn Frontier.extended(self, added: [Hash]) -> Frontier {
  claim every tree: Tree {
    if @stands_for(tree) { result.stands_for(tree.plus(added)) }
  }

  var frontier = copy self
  for leaf in added { frontier.add(leaf) }
  frontier
}

pub fn Frontier.root(self) -> Hash {
  claim every tree: Tree {
    if @stands_for(tree) { result == tree_hash(tree.leaves) }
  }

  last = @peaks.last() else return empty_root
  var root = last.root
  spec var size: Int = last.size
  for at in reverse 0..@peaks.size - 1 {
    invariant every tree: Tree {
      if @stands_for(tree) { are_peaks_before(@peaks[..at], size, root, tree.leaves) }
    }

    prove every tree: Tree {
      if @stands_for(tree) {
        are_peaks_before(
          @peaks[..at],
          @peaks[at].size + size,
          node_hash(@peaks[at].root, root),
          tree.leaves,
        )
      }
    } by {
      last_peak_joins(@peaks[..at + 1], size, root, tree.leaves)
    }

    root = node_hash(@peaks[at].root, root)
    spec size += @peaks[at].size
  }

  root
}
