// Works out which signed heads the pinned tree contradicts.
//
// No standing is saved. The change that takes a pin to a recorded head's size, or records a head
// that the pin has reached, also lists that head if it's forked. So the rest are consistent.
import ./consistency { Head }
import ./merkle { Frontier, Hash }
import ./state { Fork, Forks, State, Upload, UploadKey, fork_number }

pub type Standing = consistent | forked | pending

// The standing of a head that the log's key signed. `stored` is the pinned tree's head at that
// size, if that has been read from its segments. Returns none if there's no telling without it.
pub fn standing_of(state: State, forks: Forks, name: Str, head: Head, stored: Head?) -> Standing? {
  if fork_number(forks, name, head) is not none { return :forked }
  pin = state.logs.get(name)?.pin else return :pending
  if head.size > pin.head.size { return :pending }
  if state.first_signed(name, head) is not none { return :consistent }
  pinned = try (state.uploads.find(it => it.pin, (name, head.size))?.1.head else stored)
  if pinned.size != head.size { panic("it was read for this head") }
  if pinned.root == head.root { :consistent } else { :forked }
}

// Whether this record's own proof shows that its head doesn't extend the pin that it met.
pub fn shows_fork(upload: Upload) -> Bool {
  upload.is_signed()
    and upload.pinned_before is some(pinned)
    and consistency.is_disproved(pinned, upload.head, upload.path)
}

// The fork that a signed record's head would be. `key` is where it's recorded, or will be.
pub fn as_fork(state: State, key: UploadKey, upload: Upload, now: Moment) -> Fork {
  (name, number) = key
  first = state.first_signed(name, upload.head) else number
  signature = state.uploads.get((name, first))?.signature else upload.signature
  Fork { head: upload.head, signature, upload: first, found_at: now }
}

// The heads of signed records that are larger than `pinned` and no larger than `last_size`, each as
// the fork that it would be, in order of size and then root.
pub fn suspects(state: State, name: Str, pinned: Head?, last_size: Int, now: Moment) -> List<Fork> {
  first_size = if pinned is some(head) { head.size + 1 } else { 0 }
  rows = state.uploads.all_by(it => it.signed_head).from((name, first_size))
  var found = List<Fork>()
  for row in rows.through((name, last_size)) {
    upload = row.value()
    if found.last()?.head == upload.head { continue }
    found.push(Fork {
      head: upload.head,
      signature: upload.signature,
      upload: row.key().1,
      found_at: now,
    })
  }

  found
}

// Returns those of `suspects` that a tree contradicts. `base` stands for its first `start` leaves,
// and `leaves` are the rest. The suspects are in order of size, and none is smaller than `start`.
pub fn contradicted(suspects: [Fork], base: Frontier, start: Int, leaves: [Hash]) -> List<Fork> {
  var frontier = copy base, added = 0, found = List<Fork>()
  for suspect in suspects {
    frontier = frontier.extended(leaves[added..suspect.head.size - start])
    added = suspect.head.size - start
    if frontier.root() != suspect.head.root { found.push(suspect) }
  }

  found
}
