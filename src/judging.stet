// Decides whether an upload is accepted, and if not, whether it's a rewind.
import codec
import ./consistency { Head }
import ./ed25519 { PublicKey, Signature }
import ./merkle { Frontier, Hash, Tree, tree_hash }
import ./spans { Span }

// What an upload says. `leaves` are its segment's, which are the last ones in the tree of `head`.
pub data Submission { head: Head, signature: Signature, path: List<Hash>, leaves: List<Hash> }

pub table Refusal | is_rewind: Bool | explanation: Str {
  bad_signature   | false           | "the log's key didn't sign this size and root"
  shrunk          | true            | "the tree is smaller than the pinned one"
  rewritten       | true            | "the tree doesn't begin with the pinned one"
  bad_proof       | false           | "the proof doesn't lead from the pinned root to this one"
  bad_segment     | false           | "the segment doesn't have the leaves that lead to this root"
}

// An accepted upload has its tree's frontier, which the next segment is added to.
pub type Verdict = accepted(Frontier) | refused(Refusal)

// The message names the log, so that a head can't be replayed at another log with the same key.
pub fn is_signed(log_name: Str, key: PublicKey, head: Head, signature: Signature) -> Bool {
  message = "log-root/v1\n{log_name}\n{head.size}\n{codec.hex(head.root)}\n"
  ed25519.verify(key, message, signature)
}

// `span` is the segment's place in the tree, or none if the log was never pinned where it starts.
//
// The proof and the segment each show whether the tree extends the pinned one. An upload needs both
// to be accepted, but either is enough to clear its publisher of a rewind.
pub fn judge(upload: Submission, has_signature: Bool, pinned: Head?, span: Span?) -> Verdict {
  spec is_rewind = result is :refused(reason) and reason.is_rewind
  spec has_proof = proves(upload, pinned)

  proved require if span is some(place) { place.is_of(upload.head, upload.leaves) }

  // Nobody moves a pin, or gets a log blamed, without its signature.
  claim (result == :refused(:bad_signature)) == not has_signature

  // A smaller tree is a rewind, and so is another tree of the same size.
  claim if has_signature and pinned is some(pin) and upload.head.size < pin.size { is_rewind }
  claim if has_signature and pinned is some(pin) and upload.head.size == pin.size {
    is_rewind == (upload.head != pin)
  }

  claim if result is :accepted(_) and pinned is some(pin) {
    pin.size < upload.head.size or pin == upload.head
  }

  // The rest is in terms of all the tree's leaves, whatever the earlier ones were.
  claim if result is :accepted(_) { span is not none }
  claim every earlier: Tree {
    if span is some(place) and place.comes_after(earlier) {
      is_honest = extends_pin(earlier, upload, pinned)
      (result is :accepted(_)) == (has_signature and has_proof and is_honest)
        and is_rewind == (has_signature and not has_proof and not is_honest)
    }
  }

  claim every earlier: Tree {
    if span is some(place) and place.comes_after(earlier) and result is :accepted(frontier) {
      frontier.stands_for(earlier.plus(upload.leaves))
    }
  }

  if not has_signature { return :refused(:bad_signature) }
  if pinned is some(pin) and upload.head.size < pin.size { return :refused(:shrunk) }
  is_proved = match pinned {
    some(pin) => consistency.is_proved(pin, upload.head, upload.path)
    none => true
  }

  match (is_proved, grown(span, pinned, upload.head)) {
    (true, some(frontier)) => :accepted(frontier)
    (true, none) => :refused(:bad_segment)
    (false, some(_)) => :refused(:bad_proof)
    (false, none) => :refused(:rewritten)
  }
}

// Returns the frontier that the segment ends at, or none unless it passes through the pinned root
// and ends at the signed one. It repeats pinned leaves if its publisher missed an earlier reply.
fn grown(span: Span?, pinned: Head?, signed: Head) -> Frontier? {
  var rest = try span
  if pinned is some(pin) and rest.advance_to(pin.size) != pin.root { return none }
  frontier = rest.end()
  if frontier.root() == signed.root { frontier } else { none }
}

spec fn proves(upload: Submission, pinned: Head?) -> Bool {
  pin = pinned else return true
  consistency.is_proved(pin, upload.head, upload.path)
}

// Whether `earlier` and the segment make a tree that has the signed root, and whose first
// pinned-size leaves have the pinned root. The segment can't start beyond the pin.
spec fn extends_pin(earlier: Tree, upload: Submission, pinned: Head?) -> Bool {
  leaves = earlier.plus(upload.leaves).leaves
  if tree_hash(leaves) != upload.head.root { return false }
  pin = pinned else return true
  earlier.leaves.size <= pin.size <= leaves.size and tree_hash(leaves[..pin.size]) == pin.root
}
