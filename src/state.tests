// These break each rule in `State.rules` on purpose, since the routes never do.

// Returns whether the rules allow this edit of a State that has one log, "audit".
fn is_allowed(make_edit: fn(edit State)) -> Bool {
  var before = State {}
  before.logs.insert("audit", AuditLog { owner: "ann", public_key: [1; 32] })
  var after = copy before, tx = saved_state.fake_tx("ann", Moment.epoch())
  make_edit(edit after)
  saved_state.run_rules(before, after, edit tx)
  tx.broken_rule is none
}

fn State.edit_log(edit self, change: fn(edit AuditLog)) { _ = @logs.update("audit", change) }

test "a log keeps its name, its owner and its key" {
  expect is_allowed(state => state.logs.insert("new", AuditLog {
    owner: "bo",
    public_key: [2; 32],
  }))

  expect not is_allowed(state => state.logs.remove("audit"))
  expect not is_allowed(state => state.edit_log(log => log.owner = "bo"))
  expect not is_allowed(state => state.edit_log(log => log.public_key = [2; 32]))
}
