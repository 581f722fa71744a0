// What's true of all the saved data. A new server starts out with it, and `State.rules` has every
// change prove that it stays true.
part of state

pub proof fn new_state_is_valid() {
  claim State {}.has_true_trees() and State {}.has_true_signatures()
}

// Each accepted upload has a tree, which gives its signed root and its saved frontier, and whose
// first pinned-size leaves give the root that was pinned before it.
pub spec fn State.has_true_trees(self) -> Bool {
  every key: UploadKey {
    if @uploads.row(key) is some(upload) and upload.verdict is :accepted(_) {
      any tree: Tree { upload.has_tree(tree) }
    }
  }
}

pub spec fn Upload.has_tree(self, tree: Tree) -> Bool {
  @verdict is :accepted(frontier)
    and frontier.stands_for(tree)
    and @head.is_of(tree.leaves)
    and if @pinned_before is some(pinned) { pinned.is_of_start_of(tree.leaves) }
}

// An upload that wasn't refused for its signature was signed by its own log's key. That covers
// those that were accepted, count as rewinds or have a standing.
// The check isn't proved to return, so this also has to say that it did.
spec fn State.has_true_signatures(self) -> Bool {
  every key: UploadKey {
    if @uploads.row(key) is some(upload) and upload.is_signed() {
      @logs.row(key.0) is some(log)
        and judging.is_signed(key.0, log.public_key, upload.head, upload.signature) returns _
        and judging.is_signed(key.0, log.public_key, upload.head, upload.signature)
    }
  }
}
