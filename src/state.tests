// These tests break each rule in `State.rules` on purpose. The mutations never do, so nothing else
// would notice if a rule were weakened or removed.
import ./rodeos { details }

fn is_allowed(user_id: Str, role: Role, make_edit: fn(edit State)) -> Bool {
  before = State {}
  var after = copy before, tx = saved_state.fake_tx(user_id, Moment.epoch(), role.rank())
  make_edit(edit after)
  saved_state.run_rules(before, after, edit tx)
  tx.broken_rule is none
}

test "only staff can set someone else's name" {
  expect is_allowed("ann", :member, db => db.names.put("ann", "Ann"))
  expect not is_allowed("bo", :member, db => db.names.put("ann", "Ann"))
  expect is_allowed("bo", :staff, db => db.names.put("ann", "Ann"))
}

test "only a supervisor sets up a rodeo" {
  role = each(Role.member, Role.staff, Role.admin)
  expect is_allowed("ann", role, db => db.rodeos.put("1", Rodeo { details: details() }))
    == (role is :admin)
}
