// The words that the claims about recording and about honest publishers use.
part of pinning

// Whether the log's next upload is old news, of an outcome that already has 100 records of it or
// 16 MiB of their segments.
pub spec fn is_past_allowance(state: State, name: Str, upload: Upload) -> Bool {
  spent = state.spent(upload.allowance(name))
  state.is_old_news((name, state.uploads.count_under(name) + 1), upload)
    and (spent.records >= 100 or spent.bytes >= 16 * 1024 * 1024)
}

// Whether the log's next upload is a rewind that isn't old news, and fewer than 10 of those have
// passed a quota.
pub spec fn is_spared_rewind(state: State, name: Str, upload: Upload) -> Bool {
  upload.is_rewind()
    and not state.is_old_news((name, state.uploads.count_under(name) + 1), upload)
    and state.uploads.count_by(it => it.past_quota, name) < 10
}

// Whether the log holds nothing but the start of `whole`. A log with no uploads follows any tree.
spec fn follows(state: State, name: Str, whole: Tree) -> Bool {
  pin = state.logs.row(name)?.pin
  (if pin is some(last) {
    last.head.is_of_start_of(whole.leaves) and was_pinned_at(state, name, last.head.size)
  })
    and every number: Int {
      if state.uploads.row((name, number)) is some(upload)
          and upload.verdict is :accepted(frontier) {
        pin is some(last)
          and upload.head.size <= last.head.size
          and frontier.stands_for(Tree { leaves: whole.leaves[..upload.head.size] })
      }
    }
}

spec fn was_pinned_at(state: State, name: Str, size: Int) -> Bool {
  any number: Int {
    state.uploads.row((name, number)) is some(upload)
      and upload.verdict is :accepted(_)
      and upload.head.size == size
      and upload.pinned_before != upload.head
  }
}

// Whether the head is that of the first leaves of `whole`, and the segment has the last of those.
spec fn is_cut_from(sent: Submission, whole: Tree) -> Bool {
  start = first_leaf(sent.head, sent.leaves)
  sent.head.is_of_start_of(whole.leaves)
    and start >= 0
    and sent.leaves == whole.leaves[start..sent.head.size]
}

// The same, for a tree that's no smaller than the pin, and a segment that starts where one may.
spec fn is_next_of(state: State, name: Str, sent: Submission, whole: Tree) -> Bool {
  start = first_leaf(sent.head, sent.leaves)
  is_cut_from(sent, whole)
    and (state.logs.row(name)?.pin?.head.size else 0) <= sent.head.size
    and (start == 0 or was_pinned_at(state, name, start))
}

// Whether `tree` begins with the pinned one, and the upload has the RFC's proof of that.
spec fn has_honest_path(state: State, name: Str, sent: Submission, tree: Tree) -> Bool {
  pin = state.logs.row(name)?.pin else return true
  pin.head.is_of_start_of(tree.leaves)
    and sent.path == consistency.honest_path(pin.head.size, tree.leaves)
}

// Whether every signed record of the log has a head of `whole`.
spec fn signs_only(state: State, name: Str, whole: Tree) -> Bool {
  every number: Int {
    if state.uploads.row((name, number)) is some(upload) and upload.is_signed() {
      upload.head.is_of_start_of(whole.leaves)
    }
  }
}

// Whether an upload could come to a log that only signs heads of `whole`. Anyone may have sent it,
// with any proof and any segment, so long as neither makes a collision in SHA-256.
spec fn fits(upload: Upload, leaves: [Hash], whole: Tree) -> Bool {
  (head, start) = (upload.head, first_leaf(upload.head, leaves))
  if not upload.is_signed() { return true }
  head.is_of_start_of(whole.leaves)
    and (if upload.verdict is :accepted(_) {
      start >= 0 and leaves == whole.leaves[start..head.size]
    })
    and (if start >= 0 and head.is_of(Tree { leaves: whole.leaves[..start] }.plus(leaves).leaves) {
      leaves == whole.leaves[start..head.size]
    })
    and if upload.pinned_before is some(pinned) {
      not consistency.shows_collision(
        upload.path,
        pinned.size,
        whole.leaves[..head.size],
        pinned.root,
      )
    }
}

// Whether a refused upload's signed tree is larger than the pin, doesn't begin with it, and is made
// of the first leaves of `whole` and a segment that starts where one may.
spec fn reveals_rewrite(
  state: State,
  name: Str,
  upload: Upload,
  leaves: [Hash],
  whole: Tree,
) -> Bool {
  (head, start) = (upload.head, first_leaf(upload.head, leaves))
  pinned = state.logs.row(name)?.pin?.head else return false
  if not (start == 0 or was_pinned_at(state, name, start)) { return false }
  signed = Tree { leaves: whole.leaves[..start] }.plus(leaves)
  upload.verdict is :refused(_)
    and upload.is_signed()
    and upload.pinned_before == pinned
    and pinned.size < head.size
    and head.is_of(signed.leaves)
    and not pinned.is_of_start_of(signed.leaves)
}

// Whether the head that was read from the log's segments, if any, is one of `whole`.
spec fn was_read_from(pinned_prefix: Head?, whole: Tree) -> Bool {
  if pinned_prefix is some(head) { head.is_of_start_of(whole.leaves) }
}
