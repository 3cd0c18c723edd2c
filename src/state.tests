// These tests break each rule in `State.rules` on purpose. The mutations never do, so nothing else
// would notice if a rule were weakened or removed.
import ../share/heat { Run, Slot }
import ../share/scoring { Score }
import ./duel { Action, Step }
import ./rodeos { details }

// Ann and Bo have signed up for the rodeo "open", and have been drawn in "drawn".
fn sample() -> State {
  var db = State {}
  db.rodeos.put("open", rodeo_with(["ann", "bo"]))
  db.rodeos.put("drawn", rodeo_with(["ann", "bo"], is_drawn: true))
  db
}

fn rodeo_with(lineup: List<Text>, is_drawn: Bool = false) -> Rodeo {
  Rodeo { details: details(), lineup, is_drawn }
}

fn is_allowed(user_id: Str, role: Role, from: State = sample(), make_edit: fn(edit State)) -> Bool {
  var after = copy from, tx = saved_state.fake_tx(user_id, Moment.epoch(), role.rank())
  make_edit(edit after)
  saved_state.run_rules(from, after, edit tx)
  tx.broken_rule is none
}

test "only a supervisor can set someone else's name" {
  expect is_allowed("ann", :driver, db => db.names.put("ann", "Ann"))
  expect not is_allowed("bo", :marshal, db => db.names.put("ann", "Ann"))
  expect is_allowed("bo", :supervisor, db => db.names.put("ann", "Ann"))
}

test "only a supervisor sets up a rodeo" {
  role = each(Role.driver, Role.marshal, Role.supervisor)
  expect is_allowed("ann", role, db => db.rodeos.put("1", Rodeo { details: details() }))
    == (role is :supervisor)
}

test "a driver can only join or leave a rodeo, and only before the draw" {
  expect is_allowed("cy", :driver, db => db.rodeos.put("open", rodeo_with(["ann", "bo", "cy"])))
  expect is_allowed("bo", :driver, db => db.rodeos.put("open", rodeo_with(["ann"])))
  expect not is_allowed("cy", :marshal, db => db.rodeos.put("open", rodeo_with(["ann"])))
  expect not is_allowed("cy", :marshal, db => db.rodeos.put("open", rodeo_with(["bo", "ann"])))
  expect not is_allowed("bo", :driver, db => db.rodeos.put("open", rodeo_with(["ann", "bo"], true)))
  expect not is_allowed("bo", :driver, db => db.rodeos.put("drawn", rodeo_with(["ann", "bo"])))
  expect not is_allowed("bo", :driver, db => db.rodeos.remove("open"))
}

expect rodeo.Lineup.of(["ann", "bo", "ann"]) is none

// ## Duels

const final = ("drawn", 1)

// Takes a step in Ann and Bo's duel, with none of the mutations' checks.
fn force(edit db: State, action: Action, slot: Slot, touches: Int = 1) {
  var duel = db.duel("drawn", 1) else never
  duel.take_step(Step { action, slot, score: Score { touches, time: 5_000 } }, "", Moment.epoch())
  db.duels.put(final, duel)
}

// The sample, once the first `count` runs have been left as `action` leaves them. They're all
// level.
fn after_runs(count: Int, action: Action = :accept) -> State {
  var db = sample()
  for slot in Slot.all[..count] { force(edit db, action, slot) }
  db
}

fn edit_final(edit db: State, change: fn(edit Duel)) {
  var duel = db.duels.get(final) else never
  change(edit duel)
  db.duels.put(final, duel)
}

test "only a marshal who isn't in the duel enters a run" {
  expect is_allowed("mo", :marshal, db => force(edit db, :enter, :first))
  expect not is_allowed("cy", :driver, db => force(edit db, :enter, :first))
  expect not is_allowed(each("ann", "bo"), :supervisor, db => force(edit db, :enter, :first))
}

test "only its driver accepts or disputes a run, and that leaves its score alone" {
  (entered, action) = (after_runs(1, :enter), each(Action.accept, Action.dispute))
  expect is_allowed("ann", :driver, entered, db => force(edit db, action, :first))
  expect not is_allowed(
    each("bo", "su"),
    :supervisor,
    entered,
    db => force(edit db, action, :first),
  )
  expect not is_allowed("ann", :driver, entered, db => force(edit db, action, :first, touches: 0))
  expect not is_allowed("ann", :driver, db => force(edit db, action, :first))
  expect not is_allowed(
    "ann",
    :driver,
    after_runs(1, :review),
    db => force(edit db, action, :first),
  )
}

test "only a supervisor who isn't in the duel changes a run that its driver has answered" {
  answered = after_runs(1, each(Action.accept, Action.dispute, Action.review))
  expect is_allowed("su", :supervisor, answered, db => force(edit db, :review, :first, 0))
  expect not is_allowed("bo", :supervisor, answered, db => force(edit db, :review, :first, 0))
  action = each(Action.correct, Action.review)
  expect not is_allowed("mo", :marshal, answered, db => force(edit db, action, :first, 0))
}

test "a corrected entry has to get a new revision" {
  expect not is_allowed("mo", :marshal, after_runs(1, :enter), db => {
    force(edit db, :correct, :first, 5)
    edit_final(edit db, duel => {
      duel.heat.first = duel.heat.first.map(it => Run { ..it, revision: 1 })
    })
  })
}

test "the last run waits for the first three to be settled" {
  expect is_allowed("mo", :marshal, after_runs(3), db => force(edit db, :enter, :last))
  expect not is_allowed("mo", :marshal, after_runs(3, :enter), db => force(edit db, :enter, :last))
}

test "a decided duel never changes" {
  var decided = after_runs(3)
  force(edit decided, :accept, :last, touches: 0)
  expect not is_allowed("su", :supervisor, decided, db => force(edit db, :review, :last, 5))
}

fn force_run_off(edit db: State) {
  edit_final(edit db, duel => duel.start_run_off("", Moment.epoch()))
}

test "only a dead heat is run again, and only by a marshal" {
  expect is_allowed("mo", :marshal, after_runs(4), db => force_run_off(edit db))
  expect not is_allowed("ann", :marshal, after_runs(4), db => force_run_off(edit db))
  expect not is_allowed("su", :supervisor, after_runs(4, :enter), db => force_run_off(edit db))
}

test "nothing is taken out of a duel's log" {
  expect not is_allowed("su", :supervisor, after_runs(1), db => db.duels.remove(final))
  expect not is_allowed("su", :supervisor, after_runs(1), db => {
    force(edit db, :review, :first)
    edit_final(edit db, duel => { duel.log[0].by_id = "someone else" })
  })
}

test "a duel's drivers were drawn there, or won their way" {
  expect not is_allowed("mo", :marshal, after_runs(each(0, 1), :enter), db => {
    force(edit db, :enter, :second)
    edit_final(edit db, duel => { duel.lower = "cy" })
  })
}

test "the draw stands once a run has been entered" {
  (count, is_drawn) = (each(0, 1), each(true, false))
  expect is_allowed("su", :supervisor, after_runs(count), db => {
    db.rodeos.put("drawn", rodeo_with(["bo", "ann"], is_drawn))
  }) == (count == 0)

  expect is_allowed("su", :supervisor, after_runs(count), db => db.rodeos.remove("drawn"))
    == (count == 0)
}

test "a driver's reason is their own, and never changes" {
  key = ("drawn", 1, 1)
  reason = Private("ann", Objection { reason: "I missed that cone." })
  expect is_allowed("ann", :driver, db => db.objections.put(key, reason))
  expect not is_allowed("su", :supervisor, db => db.objections.put(key, reason))
  var asked = sample()
  asked.objections.put(key, reason)
  expect not is_allowed(each("ann", "su"), :supervisor, asked, db => db.objections.remove(key))
}
