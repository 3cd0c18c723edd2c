// What marshals, drivers and supervisors do to a run. Each mutation is passed the turn as the
// person saw it, and is refused if that has changed since.
import calls { Seen }
import server/backend { Tx, User }
import server/private_rows { Private }
import ../share/heat { Run, Slot }
import ../share/scoring { Score }
import ./access
import ../share/bracket { DuelNumber }
import ./duel { Action, Duel, Note, Step }
import ./state { Objection, State }

// One driver's go on one truck. `run` is none until a marshal has entered it.
pub data Turn {
  rodeo_id: Text,
  number: DuelNumber,
  run_offs: Int,
  slot: Slot,
  driver_id: Text,
  run: Run?,
}

pub fn turn(rodeo_id: Str, number: DuelNumber, duel: Duel, slot: Slot) -> Turn {
  Turn {
    rodeo_id,
    number,
    run_offs: duel.run_offs,
    slot,
    driver_id: duel.driver(slot.side),
    run: duel.heat.run(slot),
  }
}

// Enters a run, or corrects an entry that its driver hasn't answered.
export mutation enter(user: User, edit db: State, edit tx: Tx, seen: Seen<Turn>, score: Score) {
  action = if seen.value.run is none { Action.enter } else { Action.correct }
  duel = duel_as_seen(db, user, seen, action)

  // Saving an entry as it was mustn't make its driver look at it again.
  if seen.value.run?.score == score { return }
  save(edit db, tx, seen.value, duel, Step { action, slot: seen.value.slot, score })
}

export mutation accept(user: User, edit db: State, edit tx: Tx, seen: Seen<Turn>) {
  spec key = (seen.value.rodeo_id, Int(seen.value.number))
  spec entry = (old db).duels.row(key)?.heat.run(seen.value.slot)

  // What's accepted is just what the driver saw: the same score, and no revision since.
  claim if succeeds {
    entry == seen.value.run
      and (old db).duels.row(key)?.run_offs == seen.value.run_offs
      and db.duels.row(key)?.heat.run(seen.value.slot) is some(now)
      and now.status == :accepted
      and now.score == seen.value.run?.score
  }

  duel = duel_as_seen(db, user, seen, :accept)
  save(edit db, tx, seen.value, duel, answer(seen.value, :accept))
}

export mutation ask_for_review(
  user: User,
  edit db: State,
  edit tx: Tx,
  seen: Seen<Turn>,
  reason: Note,
) {
  duel = duel_as_seen(db, user, seen, :dispute)
  key = (seen.value.rodeo_id, Int(seen.value.number), Int(duel.log.size))
  db.objections.insert(key, Private(user.id, Objection { reason }))
  save(edit db, tx, seen.value, duel, answer(seen.value, :dispute))
}

// Settles a run at this score, which may be the one that was entered.
export mutation review(
  user: User,
  edit db: State,
  edit tx: Tx,
  seen: Seen<Turn>,
  score: Score,
  note: Note,
) {
  duel = duel_as_seen(db, user, seen, :review)
  save(edit db, tx, seen.value, duel, Step { action: :review, slot: seen.value.slot, score, note })
}

// `seen` is the dead heat's last turn.
export mutation start_run_off(user: User, edit db: State, edit tx: Tx, seen: Seen<Turn>) {
  Turn { rodeo_id, number, .. } = seen.value
  var duel = access.duel_to_run_off(db, user, rodeo_id, number)
  seen.check_unchanged(turn(rodeo_id, number, duel, :last))
  duel.start_run_off(user.id, tx.now)
  db.duels.put((rodeo_id, number), duel)
}

fn duel_as_seen(db: State, user: User, seen: Seen<Turn>, action: Action) -> Duel {
  Turn { rodeo_id, number, slot, .. } = seen.value
  duel = access.duel_to_change(db, user, rodeo_id, number, action, slot)
  current = turn(rodeo_id, number, duel, slot)
  seen.check_unchanged(current, message: what_changed(seen.value, current))
  if duel.refusal(action, slot) is some(reason) { fail calls.invalid(reason) }
  duel
}

fn what_changed(seen: Turn, current: Turn) -> Text {
  if seen.run_offs != current.run_offs { return "A run-off has started since you saw this run." }
  run = current.run else return "The draw has changed since you saw this duel."
  match run.status {
    :entered if seen.run is none => "Another marshal has just entered this run."
    :entered => "The marshal has changed this entry since you saw it. Check it again."
    :disputed => "This run has just been sent for review."
    :accepted => "This run has just been accepted."
    :reviewed => "A supervisor has just reviewed this run."
  }
}

// A driver's answer leaves the score as it was entered.
fn answer(seen: Turn, action: Action) -> Step {
  run = seen.run else panic("only a run that has been entered can be answered")
  Step { action, slot: seen.slot, score: run.score }
}

fn save(edit db: State, tx: Tx, seen: Turn, take duel: Duel, step: Step) {
  duel.take_step(step, tx.user_id, tx.now)
  db.duels.put((seen.rodeo_id, seen.number), duel)
}
