// These break each rule in `State.rules` on purpose, since the routes never do.
import server/attachments { fake_file }
import ./merkle { Frontier }

fn accepted(size: Size, root: u8) -> Upload {
  Upload {
    head: Head { size, root: [root; 32] },
    signature: [0; 64],
    path: [],
    segment: fake_file("{size} {root}"),
    leaf_count: 0,
    pinned_before: none,
    verdict: :accepted(Frontier.empty()),
    received_at: Moment.epoch(),
  }
}

fn State.edit_log(edit self, change: fn(edit AuditLog)) { _ = @logs.update("audit", change) }

// Saves an upload, and pins its head whatever its verdict is.
fn State.pin(edit self, number: Int, upload: Upload) {
  @uploads.put(("audit", number), upload)
  pin = Pin { head: upload.head, signature: [0; 64], upload: number, pinned_at: Moment.epoch() }
  @edit_log(log => log.pin = pin)
}

// Returns whether the rules allow this edit of a State whose one log is pinned at size 5.
fn is_allowed(make_edit: fn(edit State)) -> Bool {
  var before = State {}
  before.logs.insert("audit", AuditLog { owner: "ann", public_key: [1; 32] })
  before.pin(1, accepted(5, root: 1))
  var after = copy before, tx = saved_state.fake_tx("ann", Moment.epoch())
  make_edit(edit after)
  saved_state.run_rules(before, after, edit tx)
  tx.broken_rule is none
}

test "a log keeps its name, its owner and its key" {
  expect is_allowed(state => {
    state.logs.insert("new", AuditLog { owner: "bo", public_key: [2; 32] })
  })

  expect not is_allowed(state => state.logs.remove("audit"))
  expect not is_allowed(state => state.edit_log(log => log.owner = "bo"))
  expect not is_allowed(state => state.edit_log(log => log.public_key = [2; 32]))
}

test "a pin is only replaced by a larger one" {
  expect is_allowed(state => state.pin(2, accepted(6, root: 2)))
  expect not is_allowed(state => state.pin(2, accepted(each(4, 5), root: 2)))
  expect not is_allowed(state => state.edit_log(log => log.pin = none))
}

test "only an accepted upload moves a pin" {
  refused = Upload { ..accepted(6, root: 2), verdict: :refused(:rewritten) }
  expect is_allowed(state => state.uploads.insert(("audit", 2), refused))
  expect not is_allowed(state => state.pin(2, refused))
  expect not is_allowed(state => {
    state.pin(2, accepted(6, root: 2))
    state.uploads.put(("audit", 2), accepted(6, root: 3))
  })

  expect not is_allowed(state => {
    state.pin(2, accepted(6, root: 2))
    state.uploads.remove(("audit", 2))
  })
}

test "an upload belongs to a log, and never changes" {
  expect not is_allowed(state => state.uploads.insert(("missing", 1), accepted(6, root: 2)))
  expect not is_allowed(state => state.uploads.put(("audit", 1), accepted(5, root: 2)))
  expect not is_allowed(state => state.uploads.remove(("audit", 1)))
}
