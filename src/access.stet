// Who may see and do what. Queries and mutations get their rows from these functions, and don't
// test the user themselves. An export that only supervisors may call takes `Staff`.
import calls
import server/backend { User }
import server/private_rows { Private }
import ../share/heat { Slot }
import ../share/bracket { DuelNumber }
import ./duel { Action, Duel, Protest, Withdrawals }
import ./rodeo { Rodeo }
import ./roles { Role }
import ./state { Objection, State }

pub fn is_supervisor(user: User) -> Bool { user.role >= Role.supervisor.rank() }

// Every screen shows today's names, so a new one changes who seems to have done what.
pub fn may_rename_self(db: State, user: User) -> Bool {
  is_supervisor(user) or not db.is_on_record(user.id)
}

// Everyone who is signed in may see every rodeo.
pub fn rodeos(db: State) -> List<(Text, Rodeo)> { db.rodeos.all().to_list() }

pub fn rodeo(db: State, id: Str) -> Rodeo {
  db.rodeos.get(id) else fail calls.not_found("There's no such rodeo. It may have been deleted.")
}

// Everyone who is signed in may see every duel.
pub fn duel(db: State, rodeo_id: Str, number: DuelNumber) -> Duel {
  db.duel(rodeo_id, number) else fail calls.not_found("That duel isn't in the bracket yet.")
}

// Returns none unless the user wrote it, or is a supervisor who isn't driving in its duel.
pub fn reason(user: User, saved: Duel, stored: Private<Objection>) -> Text? {
  claim (result is not none)
    == (stored.owner == user.id
      or (user.role >= Role.supervisor.rank()
        and user.id != saved.upper
        and user.id != saved.lower))

  if stored.owner != user.id and standing(user, saved, :first) is not :supervisor { return none }
  stored.read(private_rows.read_as(stored.owner))?.reason
}

// ## Runs

// How someone stands to a run. In their own duel, a marshal or a supervisor is just a driver.
type Standing = its_driver | rival | onlooker | marshal | supervisor

fn standing(user: User, saved: Duel, slot: Slot) -> Standing {
  if saved.driver(slot.side) == user.id { return :its_driver }
  if saved.has_driver(user.id) { return :rival }
  match roles.with_rank(user.role) {
    :driver => :onlooker
    :marshal => :marshal
    :supervisor => :supervisor
  }
}

// Returns why they may not, or none if they may. The first row that matches wins.
table refusal(action: Action, who: Standing) -> Str? {
  :accept or :dispute | :its_driver           => none
  :accept or :dispute | _                     => "Only its driver can accept a run, or ask for a review."
  _                   | :its_driver or :rival => "You can't marshal or review your own duel."
  _                   | :supervisor           => none
  :review             | _                     => "Only a supervisor can review a run."
  _                   | :marshal              => none
  _                   | _                     => "Only a marshal can do that."
}

// Whether the user drives in this duel, or can officiate at it.
pub fn has_part_in(user: User, saved: Duel) -> Bool {
  standing(user, saved, :first) is not :onlooker
}

// The screens ask this, so they offer only what the server would allow.
pub fn may_now(user: User, saved: Duel, action: Action, slot: Slot, is_official: Bool) -> Bool {
  refusal(action, standing(user, saved, slot)) is none
    and saved.refusal(action, slot, is_official) is none
}

// Returns the duel if it's for this user to do `action` to that run.
pub fn duel_to_change(
  db: State,
  user: User,
  rodeo_id: Str,
  number: DuelNumber,
  action: Action,
  slot: Slot,
) -> Duel {
  saved = duel(db, rodeo_id, number)
  if refusal(action, standing(user, saved, slot)) is some(why) { fail calls.forbidden(why) }
  saved
}

// Whoever may enter a duel's last run may confirm its new target.
pub fn may_confirm_target(user: User, saved: Duel) -> Bool {
  refusal(:enter, standing(user, saved, :last)) is none and saved.heat.awaits_confirmation
}

// Whoever may enter a duel's runs may start its run-off.
pub fn may_start_run_off(user: User, saved: Duel, withdrawals: Withdrawals) -> Bool {
  refusal(:enter, standing(user, saved, :first)) is none
    and saved.heat.outcome() is :dead_heat
    and not withdrawals.has_both()
    and not saved.is_under_protest()
}

pub fn duel_to_run_off(db: State, user: User, rodeo_id: Str, number: DuelNumber) -> Duel {
  saved = duel_to_change(db, user, rodeo_id, number, :enter, :first)
  if saved.heat.outcome() is not :dead_heat {
    fail calls.invalid("This duel isn't a dead heat. Its run-off may have started already.")
  }

  if db.withdrawals_in(rodeo_id, saved).has_both() {
    fail calls.invalid("Both drivers have been withdrawn, so a supervisor has to score one ahead.")
  }

  if saved.is_under_protest() {
    fail calls.invalid(
      "This duel is under protest, so its run-off waits for a supervisor's ruling."
    )
  }

  saved
}

// ## Protests

// Either of a duel's drivers may protest any of its runs.
pub fn protest_by(user: User, saved: Duel, slot: Slot) -> Protest {
  side = saved.side_of(user.id)
    else fail calls.forbidden("Only a duel's two drivers can protest its runs.")
  Protest { slot, side }
}

pub fn may_protest(user: User, saved: Duel, slot: Slot, is_official: Bool) -> Bool {
  saved.side_of(user.id) is some(side)
    and saved.refusal_of_protest(Protest { slot, side }, is_official) is none
}

pub fn hears_protests(user: User, saved: Duel) -> Bool {
  standing(user, saved, :first) is :supervisor
}

// ## Withdrawals

// A forfeit may hand a duel to anyone who is left, even one who has lost it, if a ruling follows.
pub fn may_withdraw(db: State, user: User, rodeo_id: Str) -> Bool {
  is_supervisor(user) and not db.could_still_win(rodeo_id, user.id)
}

pub fn rodeo_to_withdraw_from(db: State, user: User, rodeo_id: Str) -> Rodeo {
  if not is_supervisor(user) {
    fail calls.forbidden("Only a supervisor can withdraw a driver.")
  }

  if not may_withdraw(db, user, rodeo_id) {
    fail calls.forbidden(
      "You can't withdraw anyone from this rodeo until you're officially out of it. Ask another supervisor."
    )
  }

  rodeo(db, rodeo_id)
}

pub fn withdrawable(db: State, supervisor_id: Str, rodeo_id: Str) -> List<Text> {
  if db.could_still_win(rodeo_id, supervisor_id) { return [] }
  db.still_in(rodeo_id).filter(id => not db.is_withdrawn(rodeo_id, id))
}

// ## The final

// Whoever may rule on the final may declare its result.
pub fn may_declare(user: User, number: DuelNumber, saved: Duel) -> Bool {
  number == bracket.final
    and standing(user, saved, :first) is :supervisor
    and saved.winner() is not none
    and saved.awaits_declaration
    and not saved.is_under_protest()
}

pub fn final_to_declare(db: State, user: User, rodeo_id: Str) -> Duel {
  saved = duel(db, rodeo_id, bracket.final)
  if standing(user, saved, :first) is not :supervisor {
    fail calls.forbidden("Only a supervisor who isn't driving in the final can declare it.")
  }

  saved
}
