// These tests break each rule in `State.rules` on purpose. The mutations never do, so nothing else
// would notice if a rule were weakened or removed.
import ./rodeos { details }

fn is_allowed(user_id: Str, role: Role, make_edit: fn(edit State)) -> Bool {
  before = State {}
  var after = copy before, tx = saved_state.fake_tx(user_id, Moment.epoch(), role.rank())
  make_edit(edit after)
  saved_state.run_rules(before, after, edit tx)
  tx.broken_rule is none
}

test "only a supervisor can set someone else's name" {
  expect is_allowed("ann", :driver, db => db.names.put("ann", "Ann"))
  expect not is_allowed("bo", :marshal, db => db.names.put("ann", "Ann"))
  expect is_allowed("bo", :supervisor, db => db.names.put("ann", "Ann"))
}

test "only a supervisor sets up a rodeo" {
  role = each(Role.driver, Role.marshal, Role.supervisor)
  expect is_allowed("ann", role, db => db.rodeos.put("1", Rodeo { details: details() }))
    == (role is :supervisor)
}
