// Why something can't be done to a duel as things stand. Each list gives its first reason, or none.
// A call fails with that, and a screen offers what has none. Who may do it is for access.stet.
import calls
import ../share/bracket { DuelNumber }
import ../share/heat { Heat, Protest, Slot, Status }
import ./access
import ./duel { Action, Duel, Withdrawals }
import ./state { State }

// What the rest of its rodeo means for a duel.
pub data Setting { has_begun: Bool, is_official: Bool, withdrawals: Withdrawals }

pub fn setting_of(db: State, rodeo_id: Str, number: DuelNumber, duel: Duel) -> Setting {
  Setting {
    has_begun: db.has_begun(rodeo_id, number),
    is_official: db.is_official(rodeo_id, number),
    withdrawals: db.withdrawals_in(rodeo_id, duel),
  }
}

pub fn check(refusal: Str?) {
  if refusal is some(why) { fail calls.invalid(why) }
}

// ## Runs

pub fn of_action(heat: Heat, action: Action, slot: Slot, is_official: Bool) -> Str? {
  if is_official { return "This result is official, so its runs can't change." }
  if action is :review and slot is not :last and heat.last is some(last) and not last.is_settled() {
    return "The last run has been entered, so the first three can't change until it's settled."
  }

  if heat.run(slot) is some(run) { return once_entered(action, run.status) }
  if action is not :enter { return "That run hasn't been entered yet." }
  if heat.next_slot() != slot { return "An earlier run has to be entered first." }
  if slot is :last and not heat.is_ready_for_last() {
    return "The last run waits until the first three are accepted or reviewed."
  }

  if slot is :last and heat.awaits_confirmation {
    return "The target has changed. First confirm that its driver has been told the new one."
  }

  none
}

// The first row that matches wins.
table once_entered(action: Action, status: Status) -> Str? {
  :enter  | _         => "That run has already been entered."
  :review | _         => none
  _       | :entered  => none
  :accept | :disputed => none
  _       | :disputed => "That run is waiting for a supervisor's review."
  _       | :accepted => "That run has been accepted, so only a supervisor can change it."
  _       | :reviewed => "That run has been reviewed, so only a supervisor can change it."
}

// Says which protest stops this run from being entered, if any does. Its form is still offered,
// since the run may be under way.
pub fn hold_up(db: State, rodeo_id: Str, number: DuelNumber, duel: Duel, slot: Slot) -> Text? {
  if slot is :last and duel.is_under_protest() {
    return "This duel is under protest, so its last run waits for a supervisor's ruling."
  }

  feeder = try db.protested_feeder(rodeo_id, number)
  name = bracket.duel_name(access.rodeo(db, rodeo_id).lineup.size, feeder)
  "{name} is under protest, so this duel waits for a supervisor's ruling."
}

// ## Protests, run-offs and declarations

pub fn of_protest(duel: Duel, protest: Protest, setting: Setting) -> Str? {
  if setting.is_official { return "This result is official, so it can't be protested." }
  if not duel.heat.is_settled(protest.slot) {
    return "Only an accepted or reviewed run can be protested."
  }

  if duel.protests.has(protest) { return "You've already protested that run." }

  // Saving it would begin the duel, and so let a driver make their own last result official.
  if not setting.has_begun {
    return "This duel hasn't begun. Protest once a run has been entered."
  }

  none
}

pub fn of_run_off(duel: Duel, withdrawals: Withdrawals) -> Str? {
  if duel.heat.outcome() is not :dead_heat {
    return "This duel isn't a dead heat. Its run-off may have started already."
  }

  if withdrawals.has_both() {
    return "Both drivers have been withdrawn, so a supervisor has to score one ahead."
  }

  if duel.is_under_protest() {
    return "This duel is under protest, so its run-off waits for a supervisor's ruling."
  }

  none
}

pub fn of_declaration(final: Duel) -> Str? {
  if final.winner() is none { return "The final hasn't been decided." }
  if not final.awaits_declaration { return "This result is already official." }
  if final.is_under_protest() {
    return "The final is under protest, so it can't be declared until that's ruled on."
  }

  none
}
