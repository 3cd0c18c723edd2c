// These tests break each rule in `State.rules` on purpose. The mutations never do, so nothing else
// would notice if a rule were weakened or removed.
import ./rodeos { details }

// Ann and Bo have signed up for the rodeo "open", and have been drawn in "drawn".
fn sample() -> State {
  var db = State {}
  db.rodeos.put("open", rodeo_with(["ann", "bo"]))
  db.rodeos.put("drawn", rodeo_with(["ann", "bo"], is_drawn: true))
  db
}

fn rodeo_with(lineup: List<Text>, is_drawn: Bool = false) -> Rodeo {
  Rodeo { details: details(), lineup, is_drawn }
}

fn is_allowed(user_id: Str, role: Role, make_edit: fn(edit State)) -> Bool {
  before = sample()
  var after = copy before, tx = saved_state.fake_tx(user_id, Moment.epoch(), role.rank())
  make_edit(edit after)
  saved_state.run_rules(before, after, edit tx)
  tx.broken_rule is none
}

test "only a supervisor can set someone else's name" {
  expect is_allowed("ann", :driver, db => db.names.put("ann", "Ann"))
  expect not is_allowed("bo", :marshal, db => db.names.put("ann", "Ann"))
  expect is_allowed("bo", :supervisor, db => db.names.put("ann", "Ann"))
}

test "only a supervisor sets up a rodeo" {
  role = each(Role.driver, Role.marshal, Role.supervisor)
  expect is_allowed("ann", role, db => db.rodeos.put("1", Rodeo { details: details() }))
    == (role is :supervisor)
}

test "a driver can only join or leave a rodeo, and only before the draw" {
  expect is_allowed("cy", :driver, db => db.rodeos.put("open", rodeo_with(["ann", "bo", "cy"])))
  expect is_allowed("bo", :driver, db => db.rodeos.put("open", rodeo_with(["ann"])))
  expect not is_allowed("cy", :marshal, db => db.rodeos.put("open", rodeo_with(["ann"])))
  expect not is_allowed("cy", :marshal, db => db.rodeos.put("open", rodeo_with(["bo", "ann"])))
  expect not is_allowed("bo", :driver, db => db.rodeos.put("open", rodeo_with(["ann", "bo"], true)))
  expect not is_allowed("bo", :driver, db => db.rodeos.put("drawn", rodeo_with(["ann", "bo"])))
  expect not is_allowed("bo", :driver, db => db.rodeos.remove("open"))
}

expect rodeo.Lineup.of(["ann", "bo", "ann"]) is none
