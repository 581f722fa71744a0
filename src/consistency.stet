// Checks the consistency proofs of RFC 6962, section 2.1.2.
part consistency_lemmas

import ./merkle { Hash, Tree, left_size, tree_hash }

// What a publisher signs: how many leaves the tree has, and its root.
pub data Head { size: Size, root: Hash }

pub spec fn Head.is_of(self, leaves: [Hash]) -> Bool {
  @size == leaves.size and @root == tree_hash(leaves)
}

pub spec fn Head.is_of_start_of(self, leaves: [Hash]) -> Bool {
  @size <= leaves.size and @is_of(leaves[..@size])
}

// The RFC's PROOF, from the first `shared` leaves to all of them.
pub spec fn honest_path(shared: Int, leaves: [Hash]) -> [Hash] {
  if 0 < shared < leaves.size { subproof(shared, leaves, is_known: true) } else { [] }
}

// The RFC's SUBPROOF.
spec fn subproof(shared: Int, leaves: [Hash], is_known: Bool) -> [Hash] {
  decreases leaves.size

  if not (0 < shared < leaves.size) {
    return if is_known { [] } else { [tree_hash(leaves)] }
  }

  half = left_size(leaves.size)
  if shared <= half {
    subproof(shared, leaves[..half], is_known) + [tree_hash(leaves[half..])]
  } else {
    subproof(shared - half, leaves[half..], is_known: false) + [tree_hash(leaves[..half])]
  }
}

// Returns whether `path` shows that the tree of `later` begins with the tree of `earlier`. Every
// tree begins with itself and with the empty tree, so those need no proof, and `path` is ignored.
pub fn is_proved(earlier: Head, later: Head, path: [Hash]) -> Bool {
  claim if result { earlier.size < later.size or earlier == later }

  // An honest proof passes, whatever the two sizes are.
  claim every tree: Tree {
    if earlier.is_of_start_of(tree.leaves) and later.is_of(tree.leaves) {
      if path == honest_path(earlier.size, tree.leaves) { result }
    }
  } by {
    if 0 < earlier.size < later.size { honest_path_folds(earlier.size, tree.leaves, earlier.root) }
  }

  // No proof passes for a tree that begins differently, unless it shows a collision in SHA-256.
  claim every tree: Tree {
    if result and earlier.size > 0 and later.is_of(tree.leaves) {
      earlier.is_of_start_of(tree.leaves)
        or shows_collision(path, earlier.size, tree.leaves, earlier.root)
    }
  } by {
    if earlier.size < later.size {
      folded_is_true(path, earlier.size, tree.leaves, earlier.root)
    }
  }

  if later.size <= earlier.size { return later == earlier }
  if earlier.size == 0 { return true }
  roots_from(path, earlier.size, later.size, known: earlier.root) == (earlier.root, later.root)
}

// Returns whether `path` is a valid proof to `later` from the size of `earlier`, but for another
// root of that size. A proof from a power of two leaves that root out, and so never shows this.
pub fn is_disproved(earlier: Head, later: Head, path: [Hash]) -> Bool {
  claim if result { earlier.size < later.size }

  // No proof counts against a tree that does begin with `earlier`, unless it shows a collision.
  claim every tree: Tree {
    if result and later.is_of(tree.leaves) and earlier.is_of_start_of(tree.leaves) {
      shows_collision(path, earlier.size, tree.leaves, earlier.root)
    }
  } by {
    if 0 < earlier.size < later.size {
      folded_is_true(path, earlier.size, tree.leaves, earlier.root)
    }
  }

  if not (0 < earlier.size < later.size) { return false }
  roots_from(path, earlier.size, later.size, known: earlier.root) is some((first, whole))
    and whole == later.root
    and first != earlier.root
}

// Runs the RFC's SUBPROOF backward. Returns the roots of a subtree's first `shared` leaves and of
// all its `size` leaves, or none if `path` is too long or too short. A proof leaves out the earlier
// root when that's a node of the later tree, so it's passed as `known` down the left edge.
// allow(deep-input): each call goes one level down a tree that has at most 57.
fn roots_from(path: [Hash], shared: Int, size: Int, known: Hash?) -> (Hash, Hash)? {
  proved require 1 <= shared <= size
  claim terminates
  claim result == folded(path, shared, size, known)

  if shared == size {
    return match (known, path) {
      (some(root), []) | (none, [root]) => (root, root)
      else => none
    }
  }

  sibling = try path.last()
  (rest, half) = (path[..path.size - 1], merkle.split(size))
  if shared <= half {
    (earlier, later) = try roots_from(rest, shared, half, known)
    (earlier, merkle.node_hash(later, sibling))
  } else {
    (earlier, later) = try roots_from(rest, shared - half, size - half, known: none)
    (merkle.node_hash(sibling, earlier), merkle.node_hash(sibling, later))
  }
}
