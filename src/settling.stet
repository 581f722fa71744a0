// Works out which signed heads the pinned tree contradicts.
//
// No standing is saved. The change that takes a pin to a recorded head's size, or records a head
// that the pin has reached, also lists that head if it's forked. So the rest are consistent.
import ./consistency { Head }
import ./merkle { Frontier, Hash }
import ./state { State, Upload }

pub type Standing = consistent | forked | pending

// The standing of a head that the log's key signed. `is_listed` is whether it's among the log's
// forks, and `stored` is the pinned tree's head at that size, if that has been read from its
// segments. Returns none if there's no telling without it.
pub fn standing_of(
  state: State,
  name: Str,
  head: Head,
  is_listed: Bool,
  stored: Head?,
) -> Standing? {
  if is_listed { return :forked }
  pin = state.logs.get(name)?.pin else return :pending
  if head.size > pin.head.size { return :pending }
  if state.first_signed(name, head) is not none { return :consistent }
  pinned = try (state.uploads.find(it => it.pin, (name, head.size))?.1.head else stored)
  if pinned.size != head.size { panic("it was read for this head") }
  if pinned.root == head.root { :consistent } else { :forked }
}

// Whether this record's own proof shows that its head doesn't extend the pin that it met.
pub fn shows_fork(upload: Upload) -> Bool {
  upload.is_signed()
    and upload.pinned_before is some(pinned)
    and consistency.is_disproved(pinned, upload.head, upload.path)
}

// The smallest size that an upload takes the pin to, or past, for the first time.
fn first_size_reached(pinning: Upload) -> Int {
  if pinning.pinned_before is some(pinned) { pinned.size + 1 } else { 0 }
}

// Whether an upload that set a pin reached any signed record's head, apart from its own.
pub fn reaches_other_heads(state: State, name: Str, pinning: Upload) -> Bool {
  rows = state.uploads.all_by(it => it.signed_head).from((name, first_size_reached(pinning)))
  for row in rows.through((name, pinning.head.size)) {
    if row.value().head != pinning.head { return true }
  }

  false
}

// Of the heads that an upload takes the pin to or past, returns the first signed record of each
// that its tree contradicts, in order of size and then root. `leaves` are its segment's, and `base`
// stands for those before them.
pub fn contradicted(
  state: State,
  name: Str,
  pinning: Upload,
  base: Frontier,
  leaves: [Hash],
) -> List<Int> {
  start = pinning.head.size - leaves.size
  var frontier = copy base, added = 0, previous: Head? = none, found = List<Int>()
  rows = state.uploads.all_by(it => it.signed_head).from((name, first_size_reached(pinning)))
  for row in rows.through((name, pinning.head.size)) {
    head = row.value().head
    if previous == head { continue }
    frontier = frontier.extended(leaves[added..head.size - start])
    added = head.size - start
    previous = head
    if frontier.root() != head.root { found.push(row.key().1) }
  }

  found
}
