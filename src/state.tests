// These tests break each rule in `State.rules` on purpose. The mutations never do, so nothing else
// would notice if a rule were weakened or removed.
import ../share/heat { Protest, Run, Side, Slot }
import ../share/rodeo_details { Details }
import ../share/scoring { Score }
import ./duel { Action, Event, Happening, Step }
import ./rodeo { Renaming }
import ./rodeos { details }

// Ann and Bo have signed up for the rodeo "open", and have been drawn in "drawn".
fn sample() -> State {
  var db = State {}
  db.rodeos.put("open", rodeo_with(["ann", "bo"]))
  db.rodeos.put("drawn", rodeo_with(["ann", "bo"], is_drawn: true))
  db
}

fn rodeo_with(lineup: List<Text>, is_drawn: Bool = false) -> Rodeo {
  Rodeo { details: details(), lineup, is_drawn }
}

// Returns the name of the first rule that the edit breaks. The tests say which that has to be,
// since one rule could otherwise hide a hole in another.
fn broken_by(user_id: Str, role: Role, from: State = sample(), make_edit: fn(edit State)) -> Text? {
  var after = copy from, tx = saved_state.fake_tx(user_id, Moment.epoch(), role.rank())
  make_edit(edit after)
  saved_state.run_rules(from, after, edit tx)
  tx.broken_rule.map(rule => "{rule.text()}")
}

test "only a supervisor can set someone else's name" {
  expect broken_by("ann", :driver, db => db.names.put("ann", "Ann")) is none
  expect broken_by("bo", :supervisor, db => db.names.put("ann", "Ann")) is none
  expect broken_by("bo", :marshal, db => db.names.put("ann", "Ann"))
    == "only a supervisor can set someone else's name"
}

const name_taken = "nobody is given a name that another account has"

// Ann and Bo have their names, and two accounts from an earlier release share one.
fn named(take db: State = sample()) -> State {
  for (id, name) in [("ann", "Ann"), ("bo", "Bo K"), ("cy", "Dave"), ("di", "Dave"), ("mo", "Mo")] {
    db.names.put(id, name)
  }

  db
}

test "nobody is given a name that another account has, however it's spaced or disguised" {
  (id, name) = (each("ann", "new"), each("Bo K", "bo  k", "BOK", "B\u{200B}o K ", "Ｂo K", "Dave"))
  expect broken_by("su", :supervisor, named(), db => db.names.put(id, name)) == name_taken
  expect broken_by("su", :supervisor, named(), db => db.names.put(id, "Bo")) is none
}

test "two accounts aren't given the same name at once" {
  expect broken_by("su", :supervisor, named(), db => {
    for id in ["ann", "bo"] { db.names.put(id, "Robin") }
  }) == name_taken
}

test "a name can be respelled, and one that's shared can be kept or given up" {
  expect broken_by("su", :supervisor, named(), db => db.names.put("bo", "BO K")) is none
  expect broken_by("cy", :driver, named(), db => db.names.put("cy", each("Dave", "Dave C"))) is none
  expect broken_by("cy", :driver, named(), db => db.names.put("cy", "DAVE")) == name_taken
}

test "only a supervisor renames someone in a draw or a log" {
  var db = named()
  force(edit db, "mo", :enter, :first)
  force_names(edit db, "Toyota 8", "Linde", recorded_as: "di")
  db.rodeos.put("open", rodeo_with(["cy"]))

  id = each("bo", "mo", "di")
  expect broken_by(id, :marshal, db, it => it.names.put(id, "Robin"))
    == "only a supervisor renames someone in a draw or a log"
  expect broken_by(each(id, "su"), :supervisor, db, it => it.names.put(id, "Robin")) is none
  expect broken_by("cy", :driver, db, it => it.names.put("cy", "Robin")) is none
}

// ## Rodeos

const not_their_rodeo = "only a supervisor changes a rodeo, but for joining or leaving it"

fn after_saving(user_id: Str, role: Role, id: Str, saved: Rodeo) -> Text? {
  broken_by(user_id, role, db => db.rodeos.put(id, saved))
}

test "only a supervisor sets up a rodeo" {
  expect after_saving("ann", :supervisor, "new", rodeo_with([])) is none
  expect after_saving("ann", each(Role.driver, Role.marshal), "new", rodeo_with([]))
    == not_their_rodeo
}

test "a driver can only join or leave a rodeo, and only before the draw" {
  expect after_saving("cy", :driver, "open", rodeo_with(["ann", "bo", "cy"])) is none
  expect after_saving("bo", :driver, "open", rodeo_with(["ann"])) is none
  expect after_saving("cy", :marshal, "open", rodeo_with(["ann"])) == not_their_rodeo
  expect after_saving("cy", :marshal, "open", rodeo_with(["bo", "ann"])) == not_their_rodeo
  expect after_saving("bo", :driver, "open", rodeo_with(["ann", "bo"], true)) == not_their_rodeo
  expect after_saving("bo", :driver, "drawn", rodeo_with(["ann", "bo"])) == not_their_rodeo
  expect broken_by("bo", :driver, db => db.rodeos.remove("open")) == not_their_rodeo
}

test "a driver can't rename a rodeo as they join it" {
  renamed = Rodeo { details: details("Cy's rodeo"), lineup: ["ann", "bo", "cy"] }
  expect after_saving("cy", :marshal, "open", renamed) == not_their_rodeo
}

test "a driver can't choose their own seed" {
  expect after_saving("cy", :driver, "open", rodeo_with(["cy", "ann", "bo"])) == not_their_rodeo
  expect after_saving("bo", :driver, "open", rodeo_with(["bo", "ann"])) == not_their_rodeo
}

expect rodeo.Lineup.of(["ann", "bo", "ann"]) is none

test "the draw stands once a run has been entered" {
  (count, is_drawn) = (each(0, 1), each(true, false))
  expected: Text? = if count == 0 { none } else { "the draw stands once a run has been entered" }
  expect broken_by("su", :supervisor, after_runs(count), db => {
    db.rodeos.put("drawn", rodeo_with(["bo", "ann"], is_drawn))
  }) == expected

  expect broken_by("su", :supervisor, after_runs(count), db => db.rodeos.remove("drawn"))
    == expected
}

test "the draw can't be undone once a run has been entered, even with its lineup kept" {
  expect broken_by("su", :supervisor, after_runs(1), db => {
    db.rodeos.put("drawn", rodeo_with(["ann", "bo"]))
  }) == "the draw stands once a run has been entered"
}

// ## Trucks

const same_name = "a truck never takes the other's name"
const unrecorded = "once a run has been entered, a truck's new name is recorded"

// Renames the drawn rodeo's trucks, which start as Toyota and Linde, with none of the checks.
fn force_names(edit db: State, truck_a: Text, truck_b: Text, recorded_as: Text? = "su") {
  var saved = db.rodeos.get("drawn") else never
  to = Details { ..saved.details, truck_a, truck_b }
  if recorded_as is some(by_id) {
    saved.renamings.push(Renaming { at: Moment.epoch(), by_id, from: saved.details, to })
  }

  db.rodeos.put("drawn", Rodeo { ..saved, details: to })
}

fn after_naming(from: State, truck_a: Text, truck_b: Text, recorded_as: Text? = "su") -> Text? {
  broken_by("su", :supervisor, from, db => force_names(edit db, truck_a, truck_b, recorded_as))
}

test "the trucks can swap names until the first run, and never have the same one" {
  expect after_naming(sample(), "Linde", "Toyota", recorded_as: none) is none
  expect after_naming(sample(), "Hyster", "hyster ", recorded_as: none) == same_name
  expect after_naming(after_runs(1), "Hyster", "hyster ") == same_name
  expect after_naming(after_runs(1), "Linde", "Toyota") == same_name
}

test "a truck can go back to a name of its own, but not to one that the other has had" {
  var renamed = after_runs(1)
  force_names(edit renamed, "Red", "Blue")
  expect after_naming(renamed, "Toyota", "Linde") is none
  expect after_naming(renamed, each("LINDE", "Blue"), "Green") == same_name
  expect after_naming(renamed, "Green", each("toyota", "Red")) == same_name
}

test "a name is still the other truck's, with a space or anything unseen put anywhere in it" {
  unseen = each(" ", "\t", "\u{A0}", "\u{AD}", "\u{200B}", "\u{200E}", "\u{3164}", "\u{FE0F}")
  at = each(0..=5)
  disguised = "Linde"[..at] + unseen + "Linde"[at..]
  expect after_naming(sample(), disguised, "Linde", recorded_as: none) == same_name
  expect after_naming(after_runs(1), disguised, "Hyster") == same_name
}

test "no person or truck is given a name that doesn't show, or that controls the text" {
  (flawed, name) = (
    "a new name shows, and has no control or change of direction",
    each("\u{34F}", "E\nd", "\u{202E}Ed"),
  )
  expect broken_by("su", :supervisor, db => db.names.put("ed", name)) == flawed
  expect after_naming(sample(), name, "Linde", recorded_as: none) == flawed
  expect after_naming(after_runs(1), "Toyota", name) == flawed
}

test "a name that an earlier release saved can stay while another is changed" {
  var db = named(after_runs(1))
  db.names.put("ed", "\u{202E}nna")
  force_names(edit db, "Linde\u{2800}", "Toyota\u{1}")
  expect broken_by("su", :supervisor, db, it => it.names.put("ed", each("\u{202E}nna", "Ed")))
    is none
  expect after_naming(db, "Red", "Toyota\u{1}") is none
  expect after_naming(db, "Linde\u{2800}", "Blue") is none
  expect after_naming(db, "Linde", "Toyota\u{1}") == same_name
}

test "names that a driver can tell apart are allowed" {
  (one, other) = each(("1.5 t", "15 t"), ("Truck 1", "Truck 2"), ("🔴", "🔵"), ("赤", "青"))
  expect after_naming(after_runs(1), one, other) is none
}

test "after the first run, each renaming is recorded truly, and stays so" {
  expect after_naming(after_runs(1), "Toyota", "Linde H20") is none
  expect after_naming(after_runs(1), "Toyota", "Linde H20", recorded_as: none) == unrecorded
  expect after_naming(after_runs(1), "Toyota 8", "Linde", recorded_as: "mo") == unrecorded

  var renamed = after_runs(1)
  force_names(edit renamed, "Red", "Blue")
  expect broken_by("su", :supervisor, renamed, db => {
    _ = db.rodeos.update("drawn", saved => saved.renamings.clear())
  }) == unrecorded
}

// ## Duels

const final = ("drawn", 1)
const unfair = "a marshal enters, its driver accepts, and a supervisor reviews a run"

// Takes a step in Ann and Bo's duel, with none of the mutations' checks.
fn force(
  edit db: State,
  by_id: Str,
  action: Action,
  slot: Slot,
  touches: Int = 1,
  time: Int = 5_000,
  sets_last_aside: Bool = false,
) {
  var duel = db.duel("drawn", 1) else never
  note = if action is :review { "On the video." } else { "" }
  step = Step { action, slot, score: Score { touches, time }, note, sets_last_aside }
  if action is :dispute {
    db.objections.put(("drawn", 1, duel.log.size), Private(by_id, Objection { reason: "No." }))
  }

  duel.take_step(step, by_id, Moment.epoch())
  db.duels.put(final, duel)
}

fn after_step(
  user_id: Str,
  role: Role,
  from: State,
  action: Action,
  slot: Slot = :first,
  touches: Int = 1,
) -> Text? {
  broken_by(user_id, role, from, db => force(edit db, user_id, action, slot, touches))
}

// The sample, once the first `count` runs have been left as `action` leaves them. They're all
// level.
fn after_runs(count: Int, action: Action = :accept) -> State {
  var db = sample()
  for slot in Slot.all[..count] { force(edit db, "", action, slot) }
  db
}

fn edit_final(edit db: State, change: fn(edit Duel)) {
  var duel = db.duels.get(final) else never
  change(edit duel)
  db.duels.put(final, duel)
}

test "only a marshal who isn't in the duel enters a run" {
  expect after_step("mo", :marshal, sample(), :enter) is none
  expect after_step("cy", :driver, sample(), :enter) == unfair
  expect after_step(each("ann", "bo"), :supervisor, sample(), :enter) == unfair
}

test "only its driver accepts or disputes a run, and that leaves its score alone" {
  (entered, action) = (after_runs(1, :enter), each(Action.accept, Action.dispute))
  expect after_step("ann", :driver, entered, action) is none
  expect after_step(each("bo", "su"), :supervisor, entered, action) == unfair
  expect after_step("ann", :driver, entered, action, touches: 0) == unfair
  expect after_step("ann", :driver, sample(), action) == unfair
  expect after_step("ann", :driver, after_runs(1, :review), action) == unfair
}

test "only a supervisor who isn't in the duel changes a run that its driver has answered" {
  answered = after_runs(1, each(Action.accept, Action.dispute, Action.review))
  expect after_step("su", :supervisor, answered, :review, touches: 0) is none
  expect after_step("bo", :supervisor, answered, :review, touches: 0) == unfair
  expect after_step("mo", :marshal, answered, each(Action.correct, Action.review), touches: 0)
    == unfair
}

test "not even a supervisor settles a run that wasn't entered, or takes one away" {
  expect after_step("su", :supervisor, sample(), :review) == unfair
  expect broken_by("su", :supervisor, after_runs(2), db => {
    force(edit db, "su", :review, :first)
    edit_final(edit db, duel => { duel.heat.second = none })
  }) == unfair
}

test "a corrected entry has to get a new revision" {
  expect broken_by("mo", :marshal, after_runs(1, :enter), db => {
    force(edit db, "mo", :correct, :first, 5)
    edit_final(edit db, duel => {
      duel.heat.first = duel.heat.first.map(it => Run { ..it, revision: 1 })
    })
  }) == unfair
}

test "nobody passes off a run as a forfeit" {
  expect broken_by("su", :supervisor, after_runs(1), db => {
    force(edit db, "su", :review, :first)
    edit_final(edit db, duel => {
      duel.heat.first = duel.heat.first.map(it => Run { ..it, is_forfeit: true })
    })
  }) == unfair
}

test "runs are entered in order" {
  expect after_step("mo", :marshal, after_runs(1, :enter), :enter, :second) is none
  expect after_step("mo", :marshal, sample(), :enter, :second) == "runs are entered in order"
  expect after_step("mo", :marshal, after_runs(1), :enter, :third) == "runs are entered in order"
}

test "the last run waits for the first three to be settled" {
  expect after_step("mo", :marshal, after_runs(3), :enter, :last) is none
  expect after_step("mo", :marshal, after_runs(3, :enter), :enter, :last)
    == "the last run waits for the first three to be settled"
}

const target_moved = "the target that a last run was driven to never changes"

test "the first three runs are closed while the last is unsettled" {
  slot = each(Slot.first, Slot.second, Slot.third)
  before_last = after_runs(3, each(Action.enter, Action.accept))
  expect after_step("su", :supervisor, before_last, :review, slot, touches: 0) is none

  var driven = after_runs(3)
  force(edit driven, "", each(Action.enter, Action.dispute), :last)
  expect after_step("su", :supervisor, driven, :review, :last, touches: 0) is none
  expect after_step("su", :supervisor, driven, :review, slot, touches: 0) == target_moved
}

test "a ruling on four settled runs keeps the target that was told" {
  expect after_step("su", :supervisor, after_runs(4), :review, :first, touches: 0) is none
  expect broken_by("su", :supervisor, after_runs(4), db => {
    force(edit db, "su", :review, :first, touches: 0)
    edit_final(edit db, duel => { duel.heat.told = none })
  }) == target_moved
}

fn after_setting_aside(user_id: Str, role: Role, from: State, slot: Slot, touches: Int) -> Text? {
  broken_by(
    user_id,
    role,
    from,
    db => force(edit db, user_id, :review, slot, touches, sets_last_aside: true),
  )
}

test "nobody loses, or is left level, with a last run that meets the target that they were told" {
  var db = decided()
  if each(true, false) {
    force(edit db, "su", :review, :second, touches: 2, time: 4_999)
  }

  expect after_step("su", :supervisor, db, :review, :first, touches: 0)
    == "a last run that meets the target that was told wins"
  expect after_setting_aside("su", :supervisor, db, :first, 0) is none
}

test "a last run is only set aside by a supervisor, if it doesn't win and its target has moved" {
  unjust = "a last run stands if it wins, or its target hasn't moved"
  expect after_setting_aside("su", :supervisor, after_runs(4), :first, 0) is none
  expect after_setting_aside("su", :supervisor, after_runs(4), :first, each(1, 2)) == unjust
  expect after_setting_aside("su", :supervisor, decided(), :last, 5) == unjust

  var moved = after_runs(4)
  force(edit moved, "su", :review, :first, touches: 0, time: 5_001)
  expect after_setting_aside("su", :supervisor, moved, :last, 0) == unjust
  expect after_setting_aside("su", :supervisor, moved, :last, 2) is none
  (user_id, role) = each(("mo", Role.marshal), ("bo", Role.supervisor))
  expect after_setting_aside(user_id, role, moved, :last, 2) == unfair
}

test "setting a run aside is logged, and holds up the fresh one" {
  is_logged = each(true, false)
  expect broken_by("su", :supervisor, decided(), db => {
    force(edit db, "su", :review, :first, touches: 0, sets_last_aside: true)
    edit_final(edit db, duel => if is_logged {
      duel.heat.awaits_confirmation = false
    } else {
      :step(step) = copy duel.log[4].what else never
      duel.log[4].what = :step(Step { ..step, sets_last_aside: false })
    })
  }) == if is_logged { unconfirmed } else { untrue }
}

const unconfirmed = "the last run waits for a changed target to be confirmed"

fn after_new_target() -> State {
  var db = after_runs(3)
  force(edit db, "su", :review, :first, touches: 0)
  db
}

fn force_confirmation(edit db: State, by_id: Str) {
  edit_final(
    edit db,
    duel => duel.confirm_target(duel.heat.target() else never, by_id, Moment.epoch()),
  )
}

test "the last run waits for a changed target to be confirmed" {
  var changed = after_new_target()
  expect after_step("mo", :marshal, changed, :enter, :last) == unconfirmed
  force_confirmation(edit changed, "mo")
  expect after_step("mo", :marshal, changed, :enter, :last) is none
}

test "each change of target is counted and starts a wait, and nothing else does" {
  touches = each(0, 1)  // With 1, the ruling leaves the target as it was.
  expect broken_by("su", :supervisor, after_runs(3), db => {
    force(edit db, "su", :review, :first, touches)
    edit_final(edit db, duel => if each(true, false) {
      duel.heat.awaits_confirmation = touches == 1
    } else {
      duel.heat.target_changes = touches
    })
  }) == unconfirmed
}

test "only a marshal who isn't in the duel confirms a target" {
  expect broken_by("mo", :marshal, after_new_target(), db => force_confirmation(edit db, "mo"))
    is none
  (user_id, role) = each(("ann", Role.marshal), ("bo", Role.supervisor), ("cy", Role.driver))
  expect broken_by(user_id, role, after_new_target(), db => force_confirmation(edit db, user_id))
    == unfair
}

// Bo has won by a touch.
fn decided() -> State {
  var db = after_runs(3)
  force(edit db, "", :accept, :last, touches: 0)
  db
}

fn force_declaration(edit db: State, by_id: Str) {
  edit_final(edit db, duel => duel.declare(by_id, Moment.epoch()))
}

const official = "an official result never changes"

test "a final never changes once it's declared, or if it was won before there were declarations" {
  var db = decided()
  if each(true, false) {
    force_declaration(edit db, "su")
  } else {
    edit_final(edit db, duel => {
      duel = Duel { upper: duel.upper, lower: duel.lower, heat: duel.heat, log: duel.log }
    })
  }

  expect after_step("su", :supervisor, db, :review, :last, 5) == official
}

// Bo has beaten Cy in duel 3, and is to meet Ann in the final.
fn after_semifinal() -> State {
  var db = sample(), semifinal = decided().duels.get(final) else never
  (semifinal.upper, semifinal.lower) = ("cy", "bo")
  db.rodeos.put("drawn", rodeo_with(["ann", "cy", "bo"], is_drawn: true))
  db.duels.put(("drawn", 3), semifinal)
  db
}

// Gives Bo's last run 5 touches, so that Cy wins.
fn overturn_semifinal(edit db: State) {
  step = Step {
    action: :review,
    slot: :last,
    score: Score { touches: 5, time: 5_000 },
    note: "So.",
  }

  _ = db.duels.update(("drawn", 3), duel => duel.take_step(step, "su", Moment.epoch()))
}

test "a semifinal never changes once the final has a run" {
  var db = after_semifinal()
  expect broken_by("su", :supervisor, db, it => overturn_semifinal(edit it)) is none
  force(edit db, "mo", :enter, :first)
  expect broken_by("su", :supervisor, db, it => overturn_semifinal(edit it)) == official
}

test "a driver doesn't get a run in the final as their semifinal is overturned" {
  expect broken_by("su", :supervisor, after_semifinal(), db => {
    force(edit db, "su", :enter, :first)
    overturn_semifinal(edit db)
  }) == not_earned
}

test "a final is only made official by the declaration of a supervisor who isn't in it" {
  undeclared = "a final is only made official by a supervisor's declaration"
  expect broken_by("su", :supervisor, decided(), db => force_declaration(edit db, "su")) is none
  (user_id, role) = each(("ann", Role.supervisor), ("bo", Role.supervisor), ("mo", Role.marshal))
  expect broken_by(user_id, role, decided(), db => force_declaration(edit db, user_id))
    == undeclared
  expect broken_by("su", :supervisor, after_runs(4), db => force_declaration(edit db, "su"))
    == undeclared
  expect broken_by("su", :supervisor, decided(), db => {
    force(edit db, "su", :review, :last, touches: 0)
    edit_final(edit db, duel => { duel.awaits_declaration = false })
  }) == undeclared
}

fn force_run_off(edit db: State, by_id: Str) {
  edit_final(edit db, duel => duel.start_run_off(by_id, Moment.epoch()))
}

test "only a dead heat is run again, and only by a marshal" {
  expect broken_by("mo", :marshal, after_runs(4), db => force_run_off(edit db, "mo")) is none
  (user_id, role) = each(("ann", Role.marshal), ("bo", Role.supervisor), ("cy", Role.driver))
  expect broken_by(user_id, role, after_runs(4), db => force_run_off(edit db, user_id)) == unfair
  expect broken_by("su", :supervisor, after_runs(4, :enter), db => force_run_off(edit db, "su"))
    == unfair
}

const not_earned = "a duel's drivers were drawn there, or won their way"

test "a duel's drivers were drawn there, or won their way" {
  count = each(0, 1)
  expect broken_by("mo", :marshal, after_runs(count, :enter), db => {
    force(edit db, "mo", :enter, Slot.all[count])
    edit_final(edit db, duel => if each(true, false) {
      duel.upper = "cy"
    } else {
      duel.lower = "cy"
    })
  }) == not_earned
}

test "nothing is taken out of a duel's log" {
  expect broken_by("su", :supervisor, after_runs(1), db => db.duels.remove(final)) == not_earned
  expect broken_by("su", :supervisor, after_runs(1), db => {
    force(edit db, "su", :review, :first)
    edit_final(edit db, duel => { duel.log[0].by_id = "someone else" })
  }) == "each change adds to the duel's log, and takes nothing out"
}

const untrue = "the log says who did what, and when"

test "the log names whoever made the change, and its time" {
  expect broken_by("mo", :marshal, db => force(edit db, "su", :enter, :first)) == untrue
  expect broken_by("mo", :marshal, after_runs(4), db => force_run_off(edit db, "ann")) == untrue
  expect broken_by("mo", :marshal, db => {
    force(edit db, "mo", :enter, :first)
    edit_final(edit db, duel => { duel.log[0].at = Moment.epoch() + 1s })
  }) == untrue
}

// Su reviews the first run at 0 touches, but this is what's logged.
fn after_logging(what: Happening) -> Text? {
  broken_by("su", :supervisor, after_runs(2), db => {
    force(edit db, "su", :review, :first, touches: 0)
    edit_final(edit db, duel => { duel.log[2].what = what })
  })
}

test "the log has the run, the action and the score that were saved, and a ruling's note" {
  truth = Step {
    action: :review,
    slot: :first,
    score: Score { touches: 0, time: 5_000 },
    note: "So.",
  }

  expect after_logging(:step(truth)) is none
  expect after_logging(:step(Step { ..truth, slot: :second })) == untrue
  expect after_logging(:step(Step { ..truth, action: :correct })) == untrue
  expect after_logging(:step(Step { ..truth, score: Score { touches: 1, time: 5_000 } })) == untrue
  expect after_logging(:step(Step { ..truth, note: " " })) == untrue
  expect after_logging(:run_off) == untrue
}

test "the log has each change of target, and each confirmation, just as it was" {
  expect broken_by("su", :supervisor, after_runs(3), db => {
    force(edit db, "su", :review, :first, touches: 0)
    edit_final(edit db, duel => {
      :step(step) = copy duel.log[3].what else never
      duel.log[3].what = :step(Step { ..step, target_change: none })
    })
  }) == untrue

  expect broken_by("mo", :marshal, after_runs(3), db => force_confirmation(edit db, "mo")) == untrue
  expect broken_by("mo", :marshal, after_new_target(), db => {
    edit_final(edit db, duel => duel.confirm_target(:any_time(9), "mo", Moment.epoch()))
  }) == untrue

  expect broken_by("su", :supervisor, after_new_target(), db => {
    force(edit db, "su", :review, :first, touches: 0)
    edit_final(edit db, duel => { duel.heat.awaits_confirmation = false })
  }) == untrue
}

test "the log has each change of result" {
  expect after_step("su", :supervisor, decided(), :review, :last, touches: 5) is none
  expect broken_by("su", :supervisor, decided(), db => {
    force(edit db, "su", :review, :last, touches: 5)
    edit_final(edit db, duel => {
      :step(step) = copy duel.log[4].what else never
      duel.log[4].what = :step(Step { ..step, result_change: none })
    })
  }) == untrue
}

test "a correction isn't logged as a first entry, or the other way round" {
  expect after_step("mo", :marshal, after_runs(1, :enter), :correct, touches: 5) is none
  expect after_step("mo", :marshal, after_runs(1, :enter), :enter, touches: 5) == untrue
  expect after_step("mo", :marshal, sample(), :correct) == untrue
}

test "nothing is left out of the log, and nothing is made up" {
  expect broken_by("su", :supervisor, after_runs(2), db => {
    force(edit db, "su", :review, :first)
    force(edit db, "su", :review, :second)
    edit_final(edit db, duel => duel.log.truncate(3))
  }) == untrue

  expect broken_by("mo", :marshal, after_runs(1, :enter), db => {
    step = Step { action: :correct, slot: :first, score: Score { touches: 1, time: 5_000 } }
    edit_final(edit db, duel => duel.log.push(Event {
      at: Moment.epoch(),
      by_id: "mo",
      what: :step(step),
    }))
  }) == untrue
}

// ## Protests

fn force_protest(edit db: State, by_id: Str, slot: Slot, side: Side = :upper, number: Int = 1) {
  var duel = db.duels.get(("drawn", number)) else never
  db.objections.put(("drawn", number, duel.log.size), Private(by_id, Objection { reason: "No." }))
  duel.add_protest(Protest { slot, side }, by_id, Moment.epoch())
  db.duels.put(("drawn", number), duel)
}

fn protested(take db: State, slot: Slot = :first) -> State {
  force_protest(edit db, "ann", slot)
  db
}

fn after_protest(user_id: Str, from: State, slot: Slot, side: Side) -> Text? {
  broken_by(user_id, :supervisor, from, db => force_protest(edit db, user_id, slot, side))
}

test "each of its duel's drivers may protest a settled run once, and has to say why" {
  unentitled = "each of its duel's drivers may protest a settled run once"
  expect after_protest("bo", protested(after_runs(2)), :first, :lower) is none
  expect after_protest("ann", protested(after_runs(2)), :second, :upper) is none
  expect after_protest("ann", protested(after_runs(2)), :first, each(Side.all)) == unentitled
  expect after_protest("su", after_runs(2), :first, :upper) == unentitled
  expect after_protest("ann", after_runs(1, :enter), each(Slot.first, Slot.second), :upper)
    == unentitled
  expect broken_by("ann", :driver, after_runs(1), db => {
    force_protest(edit db, "ann", :first)
    db.objections.remove(("drawn", 1, 1))
  }) == no_reason
}

test "a protest is logged, is open until its run is ruled on, and is then remembered" {
  unheard = "a protest is logged, and is open until it's ruled on"
  db = protested(after_runs(2))
  expect after_step("su", :supervisor, db, :review, each(Slot.first, Slot.second)) is none
  expect broken_by("su", :supervisor, db, it => {
    force(edit it, "su", :review, :second)
    edit_final(edit it, duel => duel.open_protests.clear())
  }) == unheard

  expect broken_by("su", :supervisor, db, it => {
    force(edit it, "su", :review, :first)
    edit_final(edit it, duel => duel.protests.clear())
  }) == unheard

  expect broken_by("mo", :marshal, after_runs(2), it => {
    force(edit it, "mo", :enter, :third)
    edit_final(edit it, duel => duel.open_protests.push(Protest { slot: :first, side: :upper }))
  }) == unheard
}

test "the last run and a run-off wait for a protest, and the other runs don't" {
  held = "the last run and a run-off wait for a protest"
  expect after_step("mo", :marshal, protested(after_runs(2)), :enter, :third) is none
  expect after_step("mo", :marshal, protested(after_runs(3)), :enter, :last) == held
  expect broken_by("mo", :marshal, protested(after_runs(4)), db => force_run_off(edit db, "mo"))
    == held
}

test "no result becomes official while it's under protest" {
  too_soon = "no result becomes official while it's under protest"
  expect broken_by("su", :supervisor, protested(decided()), db => force_declaration(edit db, "su"))
    == too_soon

  var db = after_semifinal()
  expect after_step("mo", :marshal, db, :enter) is none
  force_protest(edit db, "cy", :last, number: 3)
  expect after_step("mo", :marshal, db, :enter) == too_soon
}

// ## Reasons

const no_reason = "a request for a review, or a protest, has a reason"
const not_their_words = "a driver's reason is their own, and never changes"

test "a driver's reason is their own, and never changes" {
  key = ("drawn", 1, 1)
  reason = Private("ann", Objection { reason: "I missed that cone." })
  var asked = after_runs(1, :enter)
  force(edit asked, "ann", :dispute, :first)
  expect broken_by(each("ann", "su"), :supervisor, asked, db => db.objections.remove(key))
    == not_their_words
  expect broken_by("ann", :driver, asked, db => db.objections.put(key, reason)) == not_their_words

  asked.objections.remove(key)
  expect broken_by("ann", :driver, asked, db => db.objections.put(key, reason)) is none
  expect broken_by("su", :supervisor, asked, db => db.objections.put(key, reason))
    == not_their_words
}

test "a reason belongs to its owner's request for a review, and each request has one" {
  var asked = after_runs(1, :enter)
  force(edit asked, "ann", :dispute, :first)
  asked.objections.remove(("drawn", 1, 1))
  (user_id, position) = each(("bo", 1), ("ann", 0), ("ann", 2))
  expect broken_by(user_id, :driver, asked, db => {
    db.objections.put(("drawn", 1, position), Private(user_id, Objection { reason: "No." }))
  }) == not_their_words

  expect broken_by("ann", :driver, after_runs(1, :enter), db => {
    force(edit db, "ann", :dispute, :first)
    db.objections.remove(("drawn", 1, 1))
  }) == no_reason
}

// ## Withdrawals

fn force_withdrawal(edit db: State, driver_id: Str, by_id: Str = "su", rodeo_id: Str = "drawn") {
  db.withdrawals.put((rodeo_id, driver_id), Withdrawal { at: Moment.epoch(), by_id, note: "Gone." })
}

fn without(driver_id: Str, take db: State = sample()) -> State {
  force_withdrawal(edit db, driver_id)
  db
}

test "only a supervisor withdraws a driver, and under their own name" {
  unentitled = "only a supervisor withdraws a driver, and that's recorded"
  expect broken_by("su", :supervisor, db => force_withdrawal(edit db, "bo")) is none
  expect broken_by("mo", :marshal, db => force_withdrawal(edit db, "bo", "mo")) == unentitled
  expect broken_by("vi", :supervisor, db => force_withdrawal(edit db, "bo")) == unentitled
}

const has_a_stake = "nobody withdraws a driver from a rodeo that they could still win"

test "a supervisor who is in the draw withdraws nobody until their loss is official" {
  user_id = each("ann", "bo")
  expect broken_by(user_id, :supervisor, db => force_withdrawal(edit db, "bo", user_id))
    == has_a_stake

  var db = after_semifinal()
  expect broken_by("cy", :supervisor, db, it => force_withdrawal(edit it, each("ann", "bo"), "cy"))
    == has_a_stake
  force(edit db, "mo", :enter, :first)
  expect broken_by("cy", :supervisor, db, it => force_withdrawal(edit it, "bo", "cy")) is none
  expect broken_by("ann", :supervisor, decided(), it => force_withdrawal(edit it, "bo", "ann"))
    == has_a_stake
}

test "a withdrawal is of a driver who is still in, and only goes with its rodeo" {
  rule = "a withdrawal is of a driver who is still in, and is never undone"
  (driver_id, rodeo_id) = each(("cy", "drawn"), ("di", "drawn"), ("bo", "open"))
  expect broken_by(
    "su",
    :supervisor,
    after_semifinal(),
    db => force_withdrawal(edit db, driver_id, "su", rodeo_id),
  ) == rule
  expect broken_by("vi", :supervisor, without("bo"), db => force_withdrawal(edit db, "bo", "vi"))
    == rule
  expect broken_by("su", :supervisor, without("bo"), db => db.withdrawals.remove(("drawn", "bo")))
    == rule
  expect broken_by("su", :supervisor, without("bo"), db => {
    db.withdrawals.remove(("drawn", "bo"))
    db.rodeos.remove("drawn")
  }) is none
}

test "a change saves the forfeits that were due, and a marshal can't enter over one" {
  expect after_step("mo", :marshal, without("ann"), :enter, :second) is none
  expect after_step("mo", :marshal, without("ann"), :enter, :first) == unfair

  var made_up = without("ann")
  force(edit made_up, "su", :enter, :second)
  expect broken_by(
    "su",
    :supervisor,
    db => db.duels.put(final, made_up.duels.get(final) else never),
  ) == unfair
}

test "a duel only begins with an entry or a ruling" {
  expect after_step("su", :supervisor, without("ann"), :review, :first) is none
  expect broken_by("mo", :marshal, without("bo", without("ann")), db => {
    var duel = db.duel("drawn", 1) else never
    duel.start_run_off("mo", Moment.epoch())
    db.duels.put(final, duel)
  }) == "a duel only begins with an entry or a ruling"
}

test "a forfeit doesn't make official a final that began before there were declarations" {
  var db = without("bo", after_runs(3))
  edit_final(edit db, duel => { duel.awaits_declaration = false })
  expect db.occupant("drawn", 1) == "ann" and not db.is_official("drawn", 1)
}

expect without("bo").is_on_record("su") and not sample().is_on_record("su")
