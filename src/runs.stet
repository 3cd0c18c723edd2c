// What marshals, drivers and supervisors do to a run. Each mutation is passed the turn as the
// person saw it, and is refused if that has changed since.
import calls { Seen }
import server/backend { Tx, User }
import server/private_rows { Private }
import ../share/heat { Effect, Heat, Protest, Run, Side, Slot, Status }
import ../share/rodeo_details { Details }
import ../share/scoring { Score, Target }
import ../share/wording
import ./access
import ./account
import ../share/bracket { DuelNumber }
import ./duel { Action, Duel, Note, Step }
import ./refusals
import ./roles { Role }
import ./state { Objection, State }

// One driver's go on one truck. People know a truck by its name, and the two may swap names until a
// run is entered. `run` is none until a marshal has entered it. `restarts` counts the times that
// the last run has had to start afresh, because its target changed.
pub data Turn {
  rodeo_id: Text,
  number: DuelNumber,
  run_offs: Int,
  slot: Slot,
  driver_id: Text,
  truck_name: Text,
  run: Run?,
  restarts: Int,
}

pub fn turn(rodeo_id: Str, rodeo: Details, number: DuelNumber, duel: Duel, slot: Slot) -> Turn {
  Turn {
    rodeo_id,
    number,
    run_offs: duel.run_offs,
    slot,
    driver_id: duel.driver(slot.side),
    truck_name: rodeo.truck_name(slot.truck),
    run: duel.heat.run(slot),
    restarts: if slot is :last { duel.heat.target_changes } else { 0 },
  }
}

// Enters a run, or corrects an entry that its driver hasn't answered.
export mutation enter(user: User, edit db: State, edit tx: Tx, seen: Seen<Turn>, score: Score) {
  spec was = seen.value.run
  claim succeeds
    == (is_current(old db, seen.value)
      and officiates(old db, user, seen.value, :marshal)
      and if was is some(entry) {
        entry.status is :entered
      } else {
        is_up_next(old db, seen.value)
          and not waits_for_protest(old db, seen.value)
          and not is_withdrawn(old db, seen.value, seen.value.slot.side)
      })

  claim if succeeds { now_has(db, seen.value, score, :entered) }

  action = if seen.value.run is none { Action.enter } else { Action.correct }
  duel = if action is :enter {
    duel_to_enter(db, user, seen)
  } else {
    duel_as_seen(db, user, seen, action)
  }

  // Saving an entry as it was mustn't make its driver look at it again.
  if seen.value.run?.score == score { return }
  save(edit db, tx, seen.value, duel, Step { action, slot: seen.value.slot, score })
}

export mutation accept(user: User, edit db: State, edit tx: Tx, seen: Seen<Turn>) {
  // What's accepted is just what the driver saw: the same score, and no revision since.
  claim succeeds
    == (is_current(old db, seen.value)
      and user.id == seen.value.driver_id
      and seen.value.run?.status is some(:entered | :disputed))
  claim if succeeds { now_has(db, seen.value, seen.value.run?.score, :accepted) }

  duel = duel_as_seen(db, user, seen, :accept)
  save(edit db, tx, seen.value, duel, answer(seen.value, :accept))
}

export mutation ask_for_review(
  user: User,
  edit db: State,
  edit tx: Tx,
  seen: Seen<Turn>,
  reason: Note,
) {
  claim succeeds
    == (is_current(old db, seen.value)
      and user.id == seen.value.driver_id
      and seen.value.run?.status == :entered)
  claim if succeeds { now_has(db, seen.value, seen.value.run?.score, :disputed) }
  claim if succeeds and duel_of(old db, seen.value)?.log.size is some(position) {
    db.objections.row((seen.value.rodeo_id, seen.value.number, position)) is some(stored)
      and identical(stored, Private(user.id, Objection { reason }))
  }

  duel = duel_as_seen(db, user, seen, :dispute)
  key = (seen.value.rodeo_id, Int(seen.value.number), Int(duel.log.size))
  db.objections.insert(key, Private(user.id, Objection { reason }))
  save(edit db, tx, seen.value, duel, answer(seen.value, :dispute))
}

export mutation protest(user: User, edit db: State, edit tx: Tx, seen: Seen<Turn>, reason: Note) {
  // Either driver may protest each settled run once, from when the duel begins until its result is
  // official.
  spec shown = seen.value
  claim succeeds
    == (is_current(old db, shown)
      and shown.run?.status is some(:accepted | :reviewed)
      and (old db).duels.row((shown.rodeo_id, shown.number)) is not none
      and not (old db).is_official(shown.rodeo_id, shown.number)
      and duel_of(old db, shown) is some(was)
      and (user.id == was.upper or user.id == was.lower)
      and not was.protests.has(protest_of(was, user, shown)))
  claim if succeeds and duel_of(old db, shown) is some(was) {
    duel_of(db, shown) is some(now)
      and now.heat == was.heat
      and now.open_protests.has(protest_of(was, user, shown))
      and db.objections.row((shown.rodeo_id, shown.number, was.log.size)) is some(stored)
      and identical(stored, Private(user.id, Objection { reason }))
  }

  Turn { rodeo_id, number, slot, .. } = seen.value
  var duel = access.duel(db, rodeo_id, number)
  made = access.protest_by(user, duel, slot)
  check_as_seen(db, seen, duel)
  refusals.check(refusals.of_protest(duel, made, refusals.setting_of(db, rodeo_id, number, duel)))
  db.objections.insert((rodeo_id, number, duel.log.size), Private(user.id, Objection { reason }))
  duel.add_protest(made, user.id, tx.now)
  db.duels.put((rodeo_id, number), duel)
}

// What a supervisor sees when they rule. `protests` are the run's open ones. `effect` is what their
// form says that the ruling would do, so it also says whether they choose to set the last run
// aside.
pub data Hearing { turn: Turn, protests: List<Protest>, effect: Effect }

// Settles a run at this score, which may be the one that was entered. A form that showed no
// warning says `must_keep_target`, since a target may have been set that it doesn't know of.
export mutation review(
  user: User,
  edit db: State,
  edit tx: Tx,
  seen: Seen<Hearing>,
  score: Score,
  note: Note,
  must_keep_target: Bool = false,
) {
  // A ruling never overwrites a score or answers a protest that the supervisor didn't see, or does
  // what they didn't foresee. Any run can be put right until the result is official, but for the
  // first three while the last is unsettled.
  spec shown = seen.value.turn
  spec foreseen = seen.value.effect
  claim succeeds
    == (is_current(old db, shown)
      and officiates(old db, user, shown, :supervisor)
      and shown.run is not none
      and duel_of(old db, shown)?.open_protests.filter(it => it.slot == shown.slot)
        == seen.value.protests
      and not (old db).is_official(shown.rodeo_id, shown.number)
      and duel_of(old db, shown)?.heat is some(was)
      and (shown.slot is :last or was.last?.status is not some(:entered | :disputed))
      and was.effect(shown.slot, score, foreseen is :sets_aside(_)) == foreseen
      and not (must_keep_target and was.target_change(shown.slot, score) is not none))
  claim if succeeds and must_keep_target and duel_of(old db, shown)?.heat.target() is some(told) {
    as_saved(db, shown)?.heat.target() == told
  }

  claim if succeeds {
    as_saved(db, shown)?.heat is some(now) and match foreseen {
      :leaves(outcome) => now.outcome() == outcome
      :sets_aside(target) => now.last is none and now.target() == target and now.awaits_confirmation
    }
  }

  claim if succeeds {
    as_saved(db, shown)?.open_protests.all(it => it.slot != shown.slot) == true
  }

  claim if succeeds and not (shown.slot is :last and foreseen is :sets_aside(_)) {
    now_has(db, shown, score, :reviewed)
  }

  claim if succeeds {
    as_saved(db, shown)?.log.last()?.what is some(:step(ruling))
      and ruling.note == note
      and ruling.score == score
  }

  (slot, sets_last_aside) = (seen.value.turn.slot, seen.value.effect is :sets_aside(_))
  duel = duel_as_seen(db, user, Seen.of(seen.value.turn), :review)
  seen.check_unchanged(
    Hearing { ..seen.value, protests: duel.open_protests_of(slot) },
    message: "This run has just been protested. Read why before you rule.",
  )
  seen.check_unchanged(
    Hearing { ..seen.value, effect: duel.heat.effect(slot, score, sets_last_aside) },
    message: "This ruling would now do something else. Check it again.",
  )
  if must_keep_target and duel.heat.target_change(slot, score) is not none {
    fail calls.invalid("This ruling would now change the last run's target. Check it again.")
  }

  save(edit db, tx, seen.value.turn, duel, Step {
    action: :review,
    slot,
    score,
    note,
    sets_last_aside,
  })
}

// What an official sees when they confirm a target. `last` is its driver's turn.
pub data NewTarget { last: Turn, target: Target }

// Says that the last driver has been told their new target, and will start afresh.
export mutation confirm_target(user: User, edit db: State, edit tx: Tx, seen: Seen<NewTarget>) {
  // What's confirmed is the very target that the official saw, with no change since.
  spec last = seen.value.last
  claim succeeds
    == (is_current(old db, last)
      and officiates(old db, user, last, :marshal)
      and last.slot is :last
      and duel_of(old db, last)?.heat.target() == seen.value.target
      and duel_of(old db, last)?.heat.awaits_confirmation == true)
  claim if succeeds {
    duel_of(old db, last) is some(was)
      and as_saved(db, last) is some(now)
      and now == Duel { ..was, heat: Heat { ..was.heat, awaits_confirmation: false }, log: now.log }
      and now.heat.target() == seen.value.target
      and now.log.last()?.what is some(:confirmed(logged))
      and logged == seen.value.target
  }

  Turn { rodeo_id, number, .. } = seen.value.last
  var duel = access.duel_to_change(db, user, rodeo_id, number, :enter, :last)
  current = turn(rodeo_id, access.rodeo(db, rodeo_id).details, number, duel, :last)
  (some(target), true) = (duel.heat.target(), duel.heat.awaits_confirmation)
    else fail calls.invalid("There's no new target to confirm. Someone may have just done it.")
  seen.check_unchanged(
    NewTarget { last: current, target },
    message: what_changed(db, seen.value.last, current),
  )
  duel.confirm_target(target, user.id, tx.now)
  db.duels.put((rodeo_id, number), duel)
}

// `seen` is the dead heat's last turn.
export mutation start_run_off(user: User, edit db: State, edit tx: Tx, seen: Seen<Turn>) {
  // A press that was meant for one dead heat never clears the next.
  claim succeeds
    == (is_current(old db, seen.value)
      and officiates(old db, user, seen.value, :marshal)
      and seen.value.slot is :last
      and duel_of(old db, seen.value)?.heat.outcome() == :dead_heat
      and not (is_withdrawn(old db, seen.value, :upper)
        and is_withdrawn(old db, seen.value, :lower))
      and duel_of(old db, seen.value)?.open_protests.size == 0)
  claim if succeeds { as_saved(db, seen.value)?.heat == Heat {} }

  Turn { rodeo_id, number, .. } = seen.value
  var duel = access.duel_to_change(db, user, rodeo_id, number, :enter, :first)
  refusals.check(refusals.of_run_off(duel, db.withdrawals_in(rodeo_id, duel)))
  seen.check_unchanged(turn(rodeo_id, access.rodeo(db, rodeo_id).details, number, duel, :last))
  duel.start_run_off(user.id, tx.now)
  db.duels.put((rodeo_id, number), duel)
}

fn duel_as_seen(db: State, user: User, seen: Seen<Turn>, action: Action) -> Duel {
  claim if succeeds {
    duel_of(db, seen.value) is some(shown) and identical(shown, result)
  }

  Turn { rodeo_id, number, slot, .. } = seen.value
  duel = access.duel_to_change(db, user, rodeo_id, number, action, slot)
  check_as_seen(db, seen, duel)
  refusals.check(refusals.of_action(duel.heat, action, slot, db.is_official(rodeo_id, number)))
  duel
}

// A run's first entry can also be stopped by a withdrawal or a protest. A withdrawal is told first,
// since its forfeit would otherwise be reported as a supervisor's review.
fn duel_to_enter(db: State, user: User, seen: Seen<Turn>) -> Duel {
  claim if succeeds {
    duel_of(db, seen.value) is some(shown) and identical(shown, result)
  }

  Turn { rodeo_id, number, slot, driver_id, .. } = seen.value
  duel = access.duel_to_change(db, user, rodeo_id, number, :enter, slot)
  if db.is_withdrawn(rodeo_id, driver_id) {
    fail calls.invalid("Not entered. {account.name_of(db, driver_id)} has been withdrawn.")
  }

  check_as_seen(db, seen, duel)
  if refusals.hold_up(db, rodeo_id, number, duel, slot) is some(why) {
    fail calls.invalid("Not entered. {why}")
  }

  refusals.check(refusals.of_action(duel.heat, :enter, slot, db.is_official(rodeo_id, number)))
  duel
}

fn check_as_seen(db: State, seen: Seen<Turn>, duel: Duel) {
  Turn { rodeo_id, number, slot, .. } = seen.value
  current = turn(rodeo_id, access.rodeo(db, rodeo_id).details, number, duel, slot)
  seen.check_unchanged(current, message: what_changed(db, seen.value, current))
}

fn what_changed(db: State, seen: Turn, current: Turn) -> Text {
  place = 2 * current.number + Int(current.slot.side)
  if seen.driver_id != current.driver_id and db.duels.has((current.rodeo_id, place)) {
    return "Someone else has gone through to this duel since you saw it."
  }

  if seen.run_offs != current.run_offs { return "A run-off has started since you saw this run." }
  if seen.truck_name != current.truck_name { return wording.truck_renamed(current.truck_name) }

  if seen.restarts != current.restarts {
    return "The target has changed since you saw it, so the last run has to start afresh."
  }

  run = current.run else return "The draw has changed since you saw this duel."
  match run.status {
    :entered if seen.run is none => "Another marshal has just entered this run."
    :entered => "The marshal has changed this entry since you saw it. Check it again."
    :disputed => "This run has just been sent for review."
    :accepted => "This run has just been accepted."
    :reviewed => "A supervisor has just reviewed this run."
  }
}

// A driver's answer leaves the score as it was entered.
fn answer(seen: Turn, action: Action) -> Step {
  run = seen.run else panic("only a run that has been entered can be answered")
  Step { action, slot: seen.slot, score: run.score }
}

fn save(edit db: State, tx: Tx, seen: Turn, take duel: Duel, step: Step) {
  duel.take_step(step, tx.user_id, tx.now)
  db.duels.put((seen.rodeo_id, seen.number), duel)
}

// ## What the claims are written in
// These use neither `turn`, access.stet nor refusals.stet, so a mistake in those can't change the
// claims too.

spec fn duel_of(db: State, seen: Turn) -> Duel? { db.duel(seen.rodeo_id, seen.number) }

// The duel as a change leaves it. Any forfeits follow, as the claims of `with_forfeits` say.
spec fn as_saved(db: State, seen: Turn) -> Duel? { db.duels.row((seen.rodeo_id, seen.number)) }

// Whether it's still that driver's turn on that truck in that heat, its run has the same score,
// status and revision, and if it's the last, its target hasn't changed even once.
spec fn is_current(db: State, seen: Turn) -> Bool {
  duel_of(db, seen) is some(duel)
    and duel.run_offs == seen.run_offs
    and duel.driver(seen.slot.side) == seen.driver_id
    and duel.heat.run(seen.slot) == seen.run
    and seen.restarts == (if seen.slot is :last { duel.heat.target_changes } else { 0 })
    and db.rodeos.row(seen.rodeo_id)?.details is some(rodeo)
    and seen.truck_name == if seen.slot.truck is :a { rodeo.truck_a } else { rodeo.truck_b }
}

// Whether the user has this role or a higher one, and doesn't drive in the duel.
spec fn officiates(db: State, user: User, seen: Turn, role: Role) -> Bool {
  user.role >= role.rank()
    and duel_of(db, seen) is some(duel)
    and user.id != duel.upper
    and user.id != duel.lower
}

// Whether the runs before this one have been entered. Before the last they have to be settled too,
// and a new target has to have been confirmed.
spec fn is_up_next(db: State, seen: Turn) -> Bool {
  if seen.slot is :last and duel_of(db, seen)?.heat.awaits_confirmation == true { return false }
  every earlier: Slot {
    if earlier.number < seen.slot.number {
      duel_of(db, seen)?.heat.run(earlier) is some(run)
        and (seen.slot is not :last or run.status is :accepted | :reviewed)
    }
  }
}

// A protest holds up its own duel's last run, and all of the next duel.
spec fn waits_for_protest(db: State, seen: Turn) -> Bool {
  (seen.slot is :last and duel_of(db, seen)?.open_protests.size != 0)
    or db.protested_feeder(seen.rodeo_id, seen.number) is not none
}

spec fn is_withdrawn(db: State, seen: Turn, side: Side) -> Bool {
  duel_of(db, seen) is some(duel)
    and db.withdrawals.row((seen.rodeo_id, duel.driver(side))) is not none
}

spec fn protest_of(duel: Duel, user: User, seen: Turn) -> Protest {
  Protest { slot: seen.slot, side: if user.id == duel.upper { :upper } else { :lower } }
}

spec fn now_has(db: State, seen: Turn, score: Score?, status: Status) -> Bool {
  as_saved(db, seen)?.heat.run(seen.slot) is some(run)
    and run.score == score
    and run.status == status
}
