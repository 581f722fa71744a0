// Records an upload, moves its log's pin if it's accepted, and lists the forks that it shows.
part pinning_terms

import error
import server/attachments
import ./consistency { Head }
import ./judging { Refusal, Submission }
import ./merkle { Frontier, Hash, Tree }
import ./quotas { Quota }
import ./settling
import ./spans { Span, first_leaf }
import ./state { State, Upload, max_rewinds_past_quota }

// What became of an upload once it was judged. Only `recorded` saves anything.
pub type Fate =
  | recorded(Int)             // under this number
  | repeats_pin(Int, Upload)  // old news past its allowance, with the record that pinned its head
  | dropped(Refusal)          // the same, but refused
  | over(Quota)

// What came of trying to record an upload. One that `needs_prefix` changed nothing, since its
// standing takes the pinned tree's head at its size, and only a stored segment can give that.
pub type Attempt = decided(Fate) | needs_prefix

// Returns what came of the attempt, and the record that the upload has or would have had. `passed`
// is the quota that it would pass, if any, and `pinned_prefix` is as for `settling.standing_of`.
// Fails with 404 if there's no such log.
pub fn record(
  edit state: State,
  name: Str,
  sent: Submission,
  segment: attachments.File,
  passed: Quota?,
  now: Moment,
  pinned_prefix: Head? = none,
) -> (Attempt, Upload) {
  claim fails == ((old state).logs.row(name) is none)
  claim if succeeds {
    identical(result.1, judged(old state, name, sent, segment, passed, now))
  }

  // The segment goes in one new row, under this log, or else nothing changes.
  claim if succeeds {
    if result.0 is :decided(:recorded(number)) {
      (old state).uploads.row((name, number)) is none
        and state.uploads.differs_only_at((old state).uploads, (name, number))
        and state.uploads.row((name, number)) is some(row)
        and identical(row, result.1)
        and state.logs.differs_only_at((old state).logs, name)
    } else {
      identical(state, old state)
    }
  }

  // An allowance only stops old news of its own outcome, and does so whatever the quotas are.
  claim if succeeds {
    (result.0 is :decided(:repeats_pin(_, _) | :dropped(_)))
      == is_past_allowance(old state, name, result.1)
  }

  // An upload only spends its own allowance, and only if it's old news.
  claim if succeeds and result.0 is :decided(:recorded(number)) {
    if (old state).is_old_news((name, number), result.1) {
      state.old_news.differs_only_at((old state).old_news, result.1.allowance(name))
    } else {
      identical(state.old_news, (old state).old_news)
    }
  }

  // A quota stops any other upload, except a log's first 10 rewinds that aren't old news.
  claim if succeeds and not is_past_allowance(old state, name, result.1) {
    if passed is some(quota) and not is_spared_rewind(old state, name, result.1) {
      result.0 is :decided(:over(named)) and named == quota
    } else {
      result.0 is :decided(:recorded(_)) or (result.0 is :needs_prefix and pinned_prefix is none)
    }
  }

  // Old news that isn't recorded is still told its verdict.
  claim if succeeds and result.0 is :decided(:dropped(reason)) {
    result.1.verdict == :refused(reason)
  }

  claim if succeeds and result.0 is :decided(:repeats_pin(number, first)) {
    result.1.verdict is :accepted(_)
      and state.logs.row(name)?.pin?.upload == number
      and state.uploads.row((name, number)) is some(row)
      and identical(row, first)
  }

  // A refused upload changes no pin, and an accepted one leaves its own head pinned, unless a
  // quota stopped it.
  claim if succeeds {
    match result.1.verdict {
      :refused(_) => identical(state.logs, (old state).logs)
      :accepted(_) => result.0 is :decided(:over(_)) or state.logs.row(name)?.pin?.head == sent.head
    }
  }

  // A log that only appends goes on following its publisher's tree, whatever is refused in between.
  claim every whole: Tree {
    if succeeds and follows(old state, name, whole) {
      if result.1.verdict is :refused(_) or is_cut_from(sent, whole) { follows(state, name, whole) }
    }
  }

  // A publisher who only signs heads of one list never gets a fork, whatever anyone sends.
  claim every whole: Tree {
    if succeeds
        and follows(old state, name, whole)
        and signs_only(old state, name, whole)
        and fits(result.1, sent.leaves, whole)
        and was_read_from(pinned_prefix, whole) {
      identical(state.forks, (old state).forks) and signs_only(state, name, whole)
    }
  }

  // `State.rules` asks this of every change.
  claim if (old state).has_true_trees() { state.has_true_trees() }

  upload = judged(state, name, sent, segment, passed, now)
  number = state.uploads.count_under(name) + 1
  is_old_news = state.is_old_news((name, number), upload)
  if is_old_news and not state.spent(upload.allowance(name)).has_room() {
    if upload.refusal() is some(reason) { return (:decided(:dropped(reason)), upload) }
    first = state.logs.get(name)?.pin?.upload
      else panic("an accepted upload that sets no pin repeats one")
    first_record = state.uploads.get((name, first)) else panic("a pin has its record")
    return (:decided(:repeats_pin(first, first_record)), upload)
  }

  if passed is some(quota) {
    is_spared = upload.is_rewind()
      and not is_old_news
      and state.uploads.count_by(it => it.past_quota, name) < max_rewinds_past_quota
    if not is_spared { return (:decided(:over(quota)), upload) }
  }

  forks = forks_shown(state, name, number, upload, sent.leaves, pinned_prefix)
    else return (:needs_prefix, upload)
  state.add_upload((name, number), upload)
  if upload.pin(number) is some(pin) { _ = state.logs.update(name, log => log.pin = pin) }
  state.list_records(name, forks, now)

  (:decided(:recorded(number)), upload)
}

// Returns the first record of each fork that an upload shows, before it's recorded as `number`.
// Some may be listed already. `leaves` are its segment's. Returns none if there's no telling
// without `pinned_prefix`.
fn forks_shown(
  state: State,
  name: Str,
  number: Int,
  upload: Upload,
  leaves: [Hash],
  pinned_prefix: Head?,
) -> List<Int>? {
  claim if result is none { pinned_prefix is none }
  claim every whole: Tree {
    if follows(state, name, whole)
        and signs_only(state, name, whole)
        and fits(upload, leaves, whole)
        and was_read_from(pinned_prefix, whole)
        and upload.pinned_before == state.logs.row(name)?.pin?.head {
      if result is some(found) { found.is_empty() }
    }
  }

  // No rewrite is missed that the segment shows, whatever the proof and the pinned size are.
  claim every whole: Tree {
    if follows(state, name, whole) and reveals_rewrite(state, name, upload, leaves, whole) {
      state.saved_fork_number(name, upload.head) is not none
        or (result is some(found) and not found.is_empty())
    }
  }

  span = span_of(state, name, upload.head, leaves)
  if upload.pin(number) is not none {
    place = span else panic("an accepted segment starts at a pin")
    return settling.contradicted(state, name, upload, place)
  }

  if not upload.is_signed() or state.saved_fork_number(name, upload.head) is not none { return [] }
  is_forked = settling.proof_shows_fork(upload)
    or (span is some(place) and settling.segment_shows_fork(upload, place))
    or (try settling.standing_of(state, name, upload.head, is_listed: false, pinned_prefix))
      == :forked
  if is_forked { [state.first_signed(name, upload.head) else number] } else { [] }
}

// Returns the record of an upload that arrives now. Fails with 404 if there's no such log.
fn judged(
  state: State,
  name: Str,
  sent: Submission,
  segment: attachments.File,
  passed: Quota?,
  now: Moment,
) -> Upload {
  claim fails == (state.logs.row(name) is none)

  // It has the segment, with what was sent beside it.
  claim if succeeds {
    identical(result.segment, segment)
      and (result.head, result.signature, result.path) == (sent.head, sent.signature, sent.path)
      and result.is_past_quota == (passed is not none)
  }

  // An accepted upload's segment ends a tree that has the signed root, and whose first pinned-size
  // leaves have the root that this log had pinned.
  claim if succeeds and result.verdict is :accepted(frontier) and state.has_true_trees() {
    any earlier: Tree {
      tree = earlier.plus(sent.leaves)
      sent.head.is_of(tree.leaves)
        and frontier.stands_for(tree)
        and if state.logs.row(name)?.pin is some(pin) { pin.head.is_of_start_of(tree.leaves) }
    }
  }

  // A signed upload is called a rewind unless its proof or its segment clears it. Nothing
  // clears a smaller tree, or another of the same size.
  claim if succeeds and state.logs.row(name)?.pin is some(pin) {
    if not result.is_rewind() and result.verdict != :refused(:bad_signature) {
      (pin.head.size < sent.head.size or pin.head == sent.head)
        and (consistency.is_proved(pin.head, sent.head, sent.path)
          or not state.has_true_trees()
          or any earlier: Tree {
            leaves = earlier.plus(sent.leaves).leaves
            sent.head.is_of(leaves) and pin.head.is_of_start_of(leaves)
          })
    }
  }

  // A tree that extends the pin, and has the RFC's proof, is never called a rewind.
  claim every tree: Tree {
    if succeeds and sent.head.is_of(tree.leaves) and has_honest_path(state, name, sent, tree) {
      not result.is_rewind()
    }
  }

  // A publisher who only appends is never called a rewinder, and with the RFC's proof is never
  // refused. `whole` is all that they'll ever write.
  claim every whole: Tree {
    if succeeds and follows(state, name, whole) and is_next_of(state, name, sent, whole) {
      tree = Tree { leaves: whole.leaves[..sent.head.size] }
      not result.is_rewind()
        and if has_honest_path(state, name, sent, tree) {
          result.verdict is :accepted(_) | :refused(:bad_signature)
        }
    }
  }

  // What's accepted from them is saved with the frontier of their own tree.
  claim every whole: Tree {
    if succeeds
        and follows(state, name, whole)
        and is_cut_from(sent, whole)
        and result.verdict is :accepted(frontier) {
      frontier.stands_for(Tree { leaves: whole.leaves[..sent.head.size] })
    }
  }

  // Without the log's signature, it can't move the pin or count as a rewind. With it, it's judged.
  claim if succeeds and state.logs.row(name) is some(log) {
    judging.is_signed(name, log.public_key, sent.head, sent.signature)
      != (result.verdict == :refused(:bad_signature))
  }

  log = error.found(state.logs.get(name))
  pinned = log.pin?.head
  has_signature = judging.is_signed(name, log.public_key, sent.head, sent.signature)
  span = span_of(state, name, sent.head, sent.leaves)
  Upload {
    head: sent.head,
    signature: sent.signature,
    path: sent.path,
    segment,
    leaf_count: sent.leaves.size,
    pinned_before: pinned,
    verdict: judging.judge(sent, has_signature, pinned, span),
    received_at: now,
    is_past_quota: passed is not none,
  }
}

// Returns the place of a segment with these leaves, which are the last ones in the tree of `head`.
// It has none unless it starts at 0, or at a size that the log was once pinned at.
pub fn span_of(state: State, name: Str, head: Head, leaves: [Hash]) -> Span? {
  start = head.size - leaves.size
  Span { base: try frontier_at(state, name, start), start, leaves }
}

// Returns the frontier of a log's first `size` leaves, if it was ever pinned at that size.
fn frontier_at(state: State, name: Str, size: Int) -> Frontier? {
  claim if size == 0 or was_pinned_at(state, name, size) { result is not none }

  // What it finds was saved by this log, at this size.
  claim if result is some(frontier) and size != 0 {
    any number: Int {
      state.uploads.row((name, number)) is some(upload)
        and upload.head.size == size
        and upload.verdict == :accepted(frontier)
    }
  }

  claim if result is some(frontier) and state.has_true_trees() {
    any tree: Tree { frontier.stands_for(tree) and tree.leaves.size == size }
  }

  if size == 0 { return Frontier.empty() }
  (_, upload) = try state.uploads.find(it => it.pin, (name, size))
  :accepted(frontier) = upload.verdict else panic("only an accepted upload sets a pin")
  frontier
}
