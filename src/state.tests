// These break each rule in `State.rules` on purpose, since the routes never do.
import server/attachments { fake_file }
import ./merkle { Frontier }
import ./plain_tree { path_from }
import ./samples { altered, hashed, head_of, numbered }

// An accepted upload of these records, to a log that's pinned at 5 numbered ones.
fn accepted(records: [Text]) -> Upload {
  Upload {
    head: head_of(records),
    signature: [0; 64],
    path: path_from(5, records),
    segment: fake_file(records.join("\n")),
    leaf_count: records.size,
    pinned_before: head_of(numbered(5)),
    verdict: :accepted(Frontier.empty().extended(hashed(records))),
    received_at: Moment.epoch(),
  }
}

fn refused(records: [Text]) -> Upload {
  Upload { ..accepted(records), verdict: :refused(:rewritten) }
}

fn State.edit_log(edit self, change: fn(edit AuditLog)) { _ = @logs.update("audit", change) }

// Saves an upload, and pins its head whatever its verdict is.
fn State.pin(edit self, number: Int, upload: Upload) {
  @uploads.put(("audit", number), upload)
  pin = Pin { head: upload.head, signature: [0; 64], upload: number, pinned_at: Moment.epoch() }
  @edit_log(log => log.pin = pin)
}

// Edits a State whose one log is pinned at size 5, and names the first rule that this breaks.
fn rule_broken_by(make_edit: fn(edit State)) -> Text? {
  rule_broken_after(_ => {}, make_edit)
}

// The same, once `prepare` has made edits that no rule sees.
fn rule_broken_after(prepare: fn(edit State), make_edit: fn(edit State)) -> Text? {
  var before = State {}
  before.logs.insert("audit", AuditLog { owner: "ann", public_key: [1; 32], has_saved_forks: true })
  before.pin(1, Upload { ..accepted(numbered(5)), pinned_before: none })
  prepare(edit before)
  var after = copy before, tx = saved_state.fake_tx("ann", Moment.epoch())
  make_edit(edit after)
  saved_state.run_rules(before, after, edit tx)
  tx.broken_rule.map(broken => "{broken.text()}")
}

test "a new log, an accepted upload, a repeated one and a refused one break no rule" {
  expect rule_broken_by(state => {
    state.logs.insert("new", AuditLog { owner: "bo", public_key: [2; 32] })
  }) is none

  expect rule_broken_by(state => state.pin(2, accepted(numbered(6)))) is none
  repeated = Upload { ..accepted(numbered(5)), segment: fake_file("again") }
  for upload in [repeated, refused(altered(6, at: 0))] {
    expect rule_broken_by(state => state.add_upload(("audit", 2), upload)) is none
  }
}

test "a log keeps its name and its owner" {
  rule = "a log keeps its name and its owner"
  expect rule_broken_by(state => state.logs.remove("audit")) == rule
  expect rule_broken_by(state => state.edit_log(log => log.owner = "bo")) == rule
}

fn State.replace_key(edit self) { @edit_log(log => log.public_key = [2; 32]) }

fn State.unpin(edit self) {
  @uploads.remove(("audit", 1))
  @edit_log(log => log.pin = none)
}

test "a key that's in use never changes" {
  rule = "a key that's in use never changes"
  expect rule_broken_by(state => state.replace_key()) == rule

  first = Upload { ..accepted(numbered(5)), pinned_before: none }
  expect rule_broken_after(
    state => state.unpin(),
    state => {
      state.replace_key()
      state.pin(1, first)
    },
  ) == rule

  reason = each(Refusal.bad_signature, Refusal.bad_segment)
  broken = rule_broken_after(
    state => {
      state.unpin()
      state.add_upload(("audit", 1), Upload { ..first, verdict: :refused(reason) })
    },
    state => state.replace_key(),
  )

  expect if reason == :bad_signature { broken is none } else { broken == rule }
}

test "only its owner replaces a log's key" {
  expect rule_broken_after(
    state => {
      state.unpin()
      state.edit_log(log => log.owner = "bo")
    },
    state => state.replace_key(),
  ) == "only its owner replaces a log's key"
}

test "private segments stay private" {
  expect rule_broken_by(state => state.edit_log(log => log.has_public_segments = true))
    == "private segments stay private"
}

test "a pin is only replaced by a larger one" {
  rule = "a pin is only replaced by a larger one"
  expect rule_broken_by(state => state.pin(2, accepted(altered(each(4, 5), at: 0)))) == rule
  expect rule_broken_by(state => state.edit_log(log => log.pin = none)) == rule
}

test "only an accepted upload moves a pin" {
  rule = "only an accepted upload moves a pin"
  expect rule_broken_by(state => state.pin(2, refused(numbered(6)))) == rule
  expect rule_broken_by(state => {
    state.pin(2, accepted(numbered(6)))
    state.uploads.put(("audit", 2), accepted(altered(6, at: 5)))
  }) == rule

  expect rule_broken_by(state => {
    state.pin(2, Upload { ..accepted(numbered(6)), signature: [1; 64] })
  }) == rule

  expect rule_broken_by(state => {
    state.pin(2, accepted(numbered(6)))
    state.uploads.remove(("audit", 2))
  }) == rule
}

test "an upload belongs to a log, and never changes" {
  rule = "an upload belongs to a log, and never changes"
  upload = accepted(altered(5, at: 0))
  expect rule_broken_by(state => state.uploads.insert(("missing", 1), upload)) == rule
  expect rule_broken_by(state => state.uploads.put(("audit", 1), upload)) == rule
  expect rule_broken_by(state => state.uploads.remove(("audit", 1))) == rule
}

test "an upload records the pin that it met and left" {
  rule = "an upload records the pin that it met and left"
  pinned_before = each(none, some(head_of(numbered(3))), some(head_of(altered(5, at: 0))))
  fork = altered(6, at: 0)
  expect rule_broken_by(state => state.pin(2, Upload { ..accepted(fork), pinned_before })) == rule
  expect rule_broken_by(state => {
    state.uploads.insert(("audit", 2), Upload { ..refused(fork), pinned_before })
  }) == rule

  expect rule_broken_by(state => state.uploads.insert(("audit", 2), accepted(numbered(6)))) == rule
}

test "an accepted upload has a proof from the pin" {
  rule = "an accepted upload has a proof from the pin"
  expect rule_broken_by(state => state.pin(2, accepted(altered(6, at: 0)))) == rule
  expect rule_broken_by(state => state.pin(2, Upload { ..accepted(numbered(6)), path: [] })) == rule
}

test "old news is counted, and fits its allowance" {
  rule = "old news is counted, and fits its allowance"
  repeated = Upload { ..accepted(numbered(5)), segment: fake_file("again") }
  expect rule_broken_by(state => state.uploads.insert(("audit", 2), repeated)) == rule
  for (records, bytes, fits) in [
    (99, (16 << 20) - 1, true),
    (100, 0, false),
    (1, 16 << 20, false),
  ] {
    broken = rule_broken_after(
      state => state.old_news.put(("audit", "accepted"), Spent { records, bytes }),
      state => state.add_upload(("audit", 2), repeated),
    )

    expect if fits { broken is none } else { broken == rule }
  }
}

test "an allowance is never renewed" {
  allowance: AllowanceKey = ("audit", "shrunk")
  lowered = each(none, some(Spent { records: 1, bytes: 9 }), some(Spent { records: 2, bytes: 8 }))
  expect rule_broken_after(
    state => state.old_news.put(allowance, Spent { records: 2, bytes: 9 }),
    state => match lowered {
      some(spent) => state.old_news.put(allowance, spent)
      none => state.old_news.remove(allowance)
    },
  ) == "an allowance is never renewed"
}

test "only a few new rewinds pass a quota" {
  rule = "only a few new rewinds pass a quota"
  fork = Upload { ..refused(altered(6, at: 0)), is_past_quota: true }
  for (earlier, fits) in [(9, true), (10, false)] {
    broken = rule_broken_after(
      state => for n in 0..earlier {
        other = Upload { ..refused(altered(7 + n, at: 0)), is_past_quota: true }
        state.add_upload(("audit", 2 + n), other)
      },
      state => state.add_upload(("audit", 2 + earlier), fork),
    )

    expect if fits { broken is none } else { broken == rule }
  }

  expect rule_broken_by(state => {
    state.pin(2, Upload { ..accepted(numbered(6)), is_past_quota: true })
  }) == rule

  expect rule_broken_after(
    state => state.add_upload(("audit", 2), Upload { ..fork, segment: fake_file("first") }),
    state => state.add_upload(("audit", 3), fork),
  ) == rule
}

test "no two uploads hold the same segment" {
  rule = "no two uploads hold the same segment"
  taken = accepted(numbered(5)).segment
  fork = refused(altered(6, at: 0))
  expect rule_broken_by(state => state.pin(2, Upload { ..accepted(numbered(6)), segment: taken }))
    == rule
  expect rule_broken_by(state => {
    state.logs.insert("new", AuditLog { owner: "bo", public_key: [2; 32], has_saved_forks: true })
    state.uploads.insert(("new", 1), Upload { ..fork, segment: taken, pinned_before: none })
  }) == rule

  expect rule_broken_by(state => {
    for number in [2, 3] { state.uploads.insert(("audit", number), fork) }
  }) == rule
}

// A log with a refused head as its uploads 2 and 3, and the fork that this would be.
fn State.add_forked_uploads(edit self) -> Fork {
  upload = refused(altered(5, at: 0))
  for number in [2, 3] {
    @add_upload(("audit", number), Upload { ..upload, segment: fake_file("{number}") })
  }

  Fork { head: upload.head, signature: upload.signature, upload: 2, found_at: Moment.epoch() }
}

test "a fork belongs to a log, and never changes" {
  rule = "a fork belongs to a log, and never changes"
  fork = checked_fork("x")
  expect rule_broken_by(state => state.list_fork("missing", fork)) == rule
  replacement = each(none, some(Fork { ..fork, found_at: Moment.epoch() + 1s }))
  expect rule_broken_after(
    state => state.list_fork("audit", fork),
    state => match replacement {
      some(other) => state.forks.put(("audit", 1), other)
      none => state.forks.remove(("audit", 1))
    },
  ) == rule
}

test "a fork names the first signed record of its head" {
  var scratch = State {}
  fork = scratch.add_forked_uploads()
  for listed in [
    fork,
    Fork { ..fork, upload: 3 },
    Fork { ..fork, upload: 4 },
    Fork { ..fork, upload: none },
    Fork { ..fork, signature: [1; 64] },
    Fork { ..fork, head: head_of(["x"]) },
  ] {
    broken = rule_broken_after(
      state => _ = state.add_forked_uploads(),
      state => state.list_fork("audit", listed),
    )

    expect if listed == fork {
      broken is none
    } else {
      broken == "a fork names the first signed record of its head"
    }
  }
}

fn checked_fork(record: Str) -> Fork {
  Fork { head: head_of([record]), signature: [0; 64], upload: none, found_at: Moment.epoch() }
}

test "checks only add a few forks" {
  for (earlier, fits) in [(99, true), (100, false)] {
    broken = rule_broken_after(
      state => for n in 0..earlier { state.list_fork("audit", checked_fork("{n}")) },
      state => state.list_fork("audit", checked_fork("last")),
    )

    expect if fits { broken is none } else { broken == "checks only add a few forks" }
  }
}

test "a log's old forks are saved before it gets anything new" {
  is_upload = each(true, false)
  expect rule_broken_after(
    state => state.edit_log(log => log.has_saved_forks = false),
    state => if is_upload {
      state.pin(2, accepted(numbered(6)))
    } else {
      state.list_fork("audit", checked_fork("x"))
    },
  ) == "a log's old forks are saved before it gets anything new"
}
