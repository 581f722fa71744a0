// Why checking a proof agrees with the RFC's definition of one.
part of consistency

// What `roots_from` returns, in a form that lemmas can look inside.
spec fn folded(path: [Hash], shared: Int, size: Int, known: Hash?) -> (Hash, Hash)? {
  decreases path.size

  if shared == size {
    return match (known, path) {
      (some(root), []) | (none, [root]) => (root, root)
      else => none
    }
  }

  sibling = try path.last()
  (rest, half) = (path[..path.size - 1], left_size(size))
  if shared <= half {
    (earlier, later) = try folded(rest, shared, half, known)
    (earlier, merkle.node_hash(later, sibling))
  } else {
    (earlier, later) = try folded(rest, shared - half, size - half, known: none)
    (merkle.node_hash(sibling, earlier), merkle.node_hash(sibling, later))
  }
}

proof fn honest_path_folds(shared: Int, leaves: [Hash], known: Hash?) {
  require 1 <= shared <= leaves.size, known is none or known == tree_hash(leaves[..shared])
  decreases leaves.size
  claim folded(subproof(shared, leaves, known is not none), shared, leaves.size, known)
    == (tree_hash(leaves[..shared]), tree_hash(leaves))

  if shared == leaves.size { return }
  half = left_size(leaves.size)
  if shared <= half {
    honest_path_folds(shared, leaves[..half], known)
  } else {
    honest_path_folds(shared - half, leaves[half..], none)
    merkle.start_has_same_left(leaves, shared)
  }
}

// Whether `path` gives some node of this tree its true hash, from children that aren't its own.
// It only looks at the hashes that the check works out, since some collision always exists.
pub spec fn shows_collision(path: [Hash], shared: Int, leaves: [Hash], known: Hash?) -> Bool {
  decreases path.size

  if not (0 < shared < leaves.size) { return false }
  sibling = path.last() else return false
  (rest, half) = (path[..path.size - 1], left_size(leaves.size))
  own = (tree_hash(leaves[..half]), tree_hash(leaves[half..]))
  if shared <= half {
    (_, left) = folded(rest, shared, half, known) else return false
    collide((left, sibling), own) or shows_collision(rest, shared, leaves[..half], known)
  } else {
    (_, right) = folded(rest, shared - half, leaves.size - half, none) else return false
    collide((sibling, right), own) or shows_collision(rest, shared - half, leaves[half..], none)
  }
}

spec fn collide(a: (Hash, Hash), b: (Hash, Hash)) -> Bool {
  a != b and merkle.node_hash(a.0, a.1) == merkle.node_hash(b.0, b.1)
}

proof fn folded_is_true(path: [Hash], shared: Int, leaves: [Hash], known: Hash?) {
  require 1 <= shared <= leaves.size
  decreases path.size
  claim if folded(path, shared, leaves.size, known) is some((earlier, later))
      and later == tree_hash(leaves) {
    earlier == tree_hash(leaves[..shared]) or shows_collision(path, shared, leaves, known)
  }

  if shared == leaves.size or path.size == 0 { return }
  (rest, half) = (path[..path.size - 1], left_size(leaves.size))
  if shared <= half {
    folded_is_true(rest, shared, leaves[..half], known)
  } else {
    folded_is_true(rest, shared - half, leaves[half..], none)
    merkle.start_has_same_left(leaves, shared)
  }
}
