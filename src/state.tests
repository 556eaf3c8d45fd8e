// These tests break each rule in `State.rules` on purpose. The mutations never do, so nothing else
// would notice if a rule were weakened or removed.

// Returns whether the rules let someone make this edit. Sue is a supervisor, and the rest count.
fn is_allowed(before: State, user_id: Str, make_edit: fn(edit State)) -> Bool {
  role: Role = if user_id == "sue" { :supervisor } else { :counter }
  var after = copy before, tx = saved_state.fake_tx(user_id, Moment.epoch(), role.rank())
  make_edit(edit after)
  saved_state.run_rules(before, after, edit tx)
  tx.broken_rule is none
}

test "only a supervisor can set someone else's name" {
  expect is_allowed(State {}, each("ann", "sue"), db => db.names.put("ann", "Ann"))
  expect not is_allowed(State {}, "bo", db => db.names.put("ann", "Ann"))
}

test "only a supervisor changes the register" {
  expect is_allowed(State {}, "sue", db => db.shelves.put("a-1", "A-1"))
  expect not is_allowed(State {}, "ann", db => db.shelves.put("a-1", "A-1"))
}
