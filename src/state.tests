// These tests break each rule on purpose. The mutations never do, so nothing else would notice if a
// rule were weakened or removed.

fn is_allowed(user_id: Str, role: Role = :member, make_edit: fn(edit State)) -> Bool {
  before = State {}
  var after = copy before, tx = saved_state.fake_tx(user_id, Moment.epoch(), role.rank())
  make_edit(edit after)
  saved_state.run_rules(before, after, edit tx)
  tx.broken_rule is none
}

test "only the committee sets someone else's name" {
  expect is_allowed("ann", db => db.names.put("ann", "Ann"))
  expect not is_allowed("bo", db => db.names.put("ann", "Ann"))
  expect is_allowed("bo", :committee, db => db.names.put("ann", "Ann"))
}

test "only the committee changes the list of outings" {
  zoo = Outing { details: Details { title: "Zoo" } }
  expect is_allowed("ann", :committee, db => db.outings.put("zoo", zoo))
  expect not is_allowed("ann", db => db.outings.put("zoo", zoo))
}
