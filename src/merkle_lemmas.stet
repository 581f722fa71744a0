// Why adding to a frontier, or folding it into a root, agrees with `tree_hash`.
part of merkle

// A complete tree, followed by one that's no larger, are the two halves of the tree they make.
proof fn halves_join(leaves: [Hash], half: Int) {
  require is_complete(half), half < leaves.size <= 2 * half
  claim tree_hash(leaves) == node_hash(tree_hash(leaves[..half]), tree_hash(leaves[half..]))

  left_size_is(leaves.size, half)
}

proof fn left_size_is(size: Int, half: Int) {
  require is_complete(half), half < size <= 2 * half
  claim left_size(size) == half

  if size > 2 { left_size_is((size + 1) / 2, half / 2) }
}

proof fn shift_is_complete(bits: Int) {
  require bits >= 0
  claim is_complete(1 << bits)

  if bits > 0 { shift_is_complete(bits - 1) }
}

proof fn left_size_is_complete(size: Int) {
  decreases max(size, 0)
  claim is_complete(left_size(size))

  if size > 2 { left_size_is_complete((size + 1) / 2) }
}

// The first leaves of a tree, if they reach into its right half, have the same left half.
pub proof fn start_has_same_left(leaves: [Hash], count: Int) {
  spec half = left_size(leaves.size)

  require leaves.size >= 2, half < count <= leaves.size

  claim tree_hash(leaves[..count])
    == node_hash(tree_hash(leaves[..half]), tree_hash(leaves[half..][..count - half]))

  left_size_is_complete(leaves.size)
  halves_join(leaves[..count], half)
}

proof fn smaller_is_at_most_half(small: Int, large: Int) {
  require is_complete(small), is_complete(large), small < large
  claim 2 * small <= large

  if small > 1 { smaller_is_at_most_half(small / 2, large / 2) }
}

// Whether `peaks` stand for all but the last `size` leaves, `root` is the root of those last ones,
// and no peak is smaller than they are.
spec fn are_peaks_before(peaks: [Peak], size: Int, root: Hash, leaves: [Hash]) -> Bool {
  1 <= size <= leaves.size
    and root == tree_hash(leaves[leaves.size - size..])
    and are_peaks_of(peaks, leaves[..leaves.size - size])
    and (peaks.size == 0 or peaks[peaks.size - 1].size >= size)
}

// Joining the last peak to what follows it leaves the other peaks before the two.
proof fn last_peak_joins(peaks: [Peak], size: Int, root: Hash, leaves: [Hash]) {
  require peaks.size > 0, are_peaks_before(peaks, size, root, leaves)

  spec last = peaks[peaks.size - 1]
  claim are_peaks_before(
    peaks[..peaks.size - 1],
    last.size + size,
    node_hash(last.root, root),
    leaves,
  )

  halves_join(leaves[leaves.size - size - last.size..], last.size)
  if peaks.size > 1 {
    smaller_is_at_most_half(last.size, peaks[peaks.size - 2].size)
  }
}
