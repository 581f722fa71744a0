// Why checking a proof agrees with the RFC's definition of one.
part of consistency

// What `roots_from` returns, in a form that lemmas can look inside.
spec fn folded(path: [Hash], shared: Int, size: Int, known: Hash?) -> (Hash, Hash)? {
  decreases path.size

  if shared == size {
    return match (known, path) {
      (some(root), []) | (none, [root]) => (root, root)
      else => none
    }
  }

  sibling = try path.last()
  (rest, half) = (path[..path.size - 1], left_size(size))
  if shared <= half {
    (earlier, later) = try folded(rest, shared, half, known)
    (earlier, merkle.node_hash(later, sibling))
  } else {
    (earlier, later) = try folded(rest, shared - half, size - half, known: none)
    (merkle.node_hash(sibling, earlier), merkle.node_hash(sibling, later))
  }
}

proof fn honest_path_folds(shared: Int, leaves: [Hash], known: Hash?) {
  require 1 <= shared <= leaves.size, known is none or known == tree_hash(leaves[..shared])
  decreases leaves.size
  claim folded(subproof(shared, leaves, known is not none), shared, leaves.size, known)
    == (tree_hash(leaves[..shared]), tree_hash(leaves))

  if shared == leaves.size { return }
  half = left_size(leaves.size)
  if shared <= half {
    honest_path_folds(shared, leaves[..half], known)
  } else {
    honest_path_folds(shared - half, leaves[half..], none)
    merkle.start_has_same_left(leaves, shared)
  }
}
