// Works out which signed heads the pinned tree contradicts.
//
// No standing is saved. The change that takes a pin to a recorded head's size, or records a head
// that the pin has reached, also lists that head if it's forked. So the rest are consistent.
import ./consistency { Head }
import ./merkle { Tree }
import ./spans { Span }
import ./state { State, Upload }

pub type Standing = consistent | forked | pending

// The standing of a head that the log's key signed. `is_listed` is whether it's among the log's
// forks. `pinned_prefix` is the head of the pinned tree's first `head.size` records, if that has
// been read from its segments. Returns none if there's no telling without it.
pub fn standing_of(
  state: State,
  name: Str,
  head: Head,
  is_listed: Bool,
  pinned_prefix: Head?,
) -> Standing? {
  spec pin_size = state.logs.row(name)?.pin?.head.size

  claim (result == :pending)
    == (not is_listed and not (pin_size is some(size) and head.size <= size))
  claim if result is none { pinned_prefix is none }

  // An unlisted head is only forked if another root is pinned, or was read, at its size.
  claim if result == :forked and not is_listed {
    (pinned_prefix is some(other) and other.size == head.size and other.root != head.root)
      or any number: Int {
        state.uploads.row((name, number)) is some(upload)
          and upload.verdict is :accepted(_)
          and upload.head.size == head.size
          and upload.head.root != head.root
      }
  }

  if is_listed { return :forked }
  pin = state.logs.get(name)?.pin else return :pending
  if head.size > pin.head.size { return :pending }
  if state.first_signed(name, head) is not none { return :consistent }
  pinned = try (state.uploads.find(it => it.pin, (name, head.size))?.1.head else pinned_prefix)
  if pinned.size != head.size { panic("it was read for this head") }
  if pinned.root == head.root { :consistent } else { :forked }
}

// Whether this record's own proof shows that its head doesn't extend the pin that it met.
pub fn proof_shows_fork(upload: Upload) -> Bool {
  upload.is_signed()
    and upload.pinned_before is some(pinned)
    and consistency.is_disproved(pinned, upload.head, upload.path)
}

// Whether a segment leads to its upload's root, which is larger than the pin that it met, by way of
// another root of the pinned size.
pub fn segment_shows_fork(upload: Upload, span: Span) -> Bool {
  claim every earlier: Tree {
    if span.comes_after(earlier) and span.is_of(upload.head, span.leaves) {
      result
        == (upload.pinned_before is some(pinned)
          and earlier.leaves.size <= pinned.size < upload.head.size
          and upload.head.is_of(earlier.plus(span.leaves).leaves)
          and not pinned.is_of_start_of(earlier.plus(span.leaves).leaves))
    }
  }

  pinned = upload.pinned_before else return false
  if upload.head.size <= pinned.size { return false }
  var rest = copy span
  root_at_pin = rest.advance_to(pinned.size) else return false
  root_at_pin != pinned.root and rest.end().root() == upload.head.root
}

// The smallest size that an upload takes the pin to, or past, for the first time.
fn first_size_reached(pinning: Upload) -> Int {
  if pinning.pinned_before is some(pinned) { pinned.size + 1 } else { 0 }
}

// Whether an upload that set a pin reached any signed record's head, apart from its own.
pub fn reaches_other_heads(state: State, name: Str, pinning: Upload) -> Bool {
  rows =
    state.uploads.all_by(it => it.signed_head).under(name).from((name, first_size_reached(pinning)))
  for row in rows.through((name, pinning.head.size)) {
    if row.value().head != pinning.head { return true }
  }

  false
}

// Of the heads that an upload takes the pin to or past, returns the first signed record of each
// that its tree contradicts, in order of size and then root. `span` is its segment's.
pub fn contradicted(state: State, name: Str, pinning: Upload, span: Span) -> List<Int> {
  claim every earlier: Tree {
    if span.comes_after(earlier) {
      every record in result {
        is_contradicted(state, name, record, earlier.plus(span.leaves))
      }
    }
  }

  var rest = copy span, previous: Head? = none, found = List<Int>()
  rows =
    state.uploads.all_by(it => it.signed_head).under(name).from((name, first_size_reached(pinning)))
  for row in rows.through((name, pinning.head.size)) {
    invariant 0 <= rest.start - span.start <= span.leaves.size
    invariant rest.leaves == span.leaves[rest.start - span.start..]
    invariant every earlier: Tree {
      if span.comes_after(earlier) {
        rest.comes_after(earlier.plus(span.leaves[..rest.start - span.start]))
          and every record in found {
            is_contradicted(state, name, record, earlier.plus(span.leaves))
          }
      }
    }

    head = row.value().head
    if previous == head { continue }
    previous = head
    root = rest.advance_to(head.size) else panic("the sizes come in order, and the span has them")
    if root == head.root { continue }

    record = row.key().1
    spec added = span.leaves[..head.size - span.start]
    prove state.uploads.row((name, record)) is some(upload)
      and upload.is_signed()
      and upload.head == head
    prove every earlier: Tree {
      if span.comes_after(earlier) {
        earlier.plus(span.leaves).leaves[..head.size] == earlier.plus(added).leaves
          and rest.comes_after(earlier.plus(added))
          and is_contradicted(state, name, record, earlier.plus(span.leaves))
      }
    }

    found.push(record)
  }

  found
}

// Whether this is a signed record, whose size the tree reaches with another root.
pub spec fn is_contradicted(state: State, name: Str, record: Int, tree: Tree) -> Bool {
  state.uploads.row((name, record)) is some(upload)
    and upload.is_signed()
    and upload.head.size <= tree.leaves.size
    and not upload.head.is_of_start_of(tree.leaves)
}
