// These tests break each rule in `State.rules` on purpose. The mutations never do, so nothing else
// would notice if a rule were weakened or removed.

// Returns whether the rules let someone make this edit to an empty State.
fn is_allowed(user_id: Str, role: Role, make_edit: fn(edit State)) -> Bool {
  before = State {}
  var after = copy before, tx = saved_state.fake_tx(user_id, Moment.epoch(), role.rank())
  make_edit(edit after)
  saved_state.run_rules(before, after, edit tx)
  tx.broken_rule is none
}

test "only a manager can set someone else's name" {
  expect is_allowed("ann", :editor, db => db.names.put("ann", "Ann"))
  expect not is_allowed("bo", :editor, db => db.names.put("ann", "Ann"))
  expect is_allowed("max", :manager, db => db.names.put("ann", "Ann"))
}

test "only a manager sets up the newsroom" {
  expect is_allowed("max", :manager, db => db.desks.put("arts", "Arts"))
  expect not is_allowed("ann", :editor, db => db.editor_desks.put("ann", "arts"))
  expect not is_allowed("ann", :editor, db => db.desks.put("arts", "Arts"))
}
