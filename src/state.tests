// These tests break each rule in `State.rules` on purpose. The mutations never do, so nothing else
// would notice if a rule were weakened or removed.

// Returns the name of the rule that this edit breaks, if there is one.
fn broken_rule(user_id: Str, role: Role, make_edit: fn(edit State)) -> Text? {
  before = State {}
  var after = copy before, tx = saved_state.fake_tx(user_id, Moment.epoch(), role.rank())
  make_edit(edit after)
  saved_state.run_rules(before, after, edit tx)
  tx.broken_rule.map(rule => "{rule.text()}")
}

test "only assistants set someone else's name" {
  expect broken_rule("ann", :student, db => db.names.put("ann", "Ann")) is none
  expect broken_rule("bo", :assistant, db => db.names.put("ann", "Ann")) is none
  expect broken_rule("bo", :student, db => db.names.put("ann", "Ann"))
    == "only assistants set someone else's name"
}

test "only assistants change the catalog" {
  expect broken_rule("bo", :assistant, db => db.sizes.put(PanelSize(1, 2), ())) is none
  expect broken_rule("ann", :student, db => db.sizes.put(PanelSize(1, 2), ()))
    == "only assistants change the catalog"
}
