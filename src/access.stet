// Who may see and do what. Queries and mutations get their rows from these functions, and don't
// test the user themselves. An export that only supervisors may call takes `Staff`.
//
// Screens ask the `may_` functions what to offer. Those about a duel also go by refusals.stet, as
// the calls do.
import calls
import server/backend { User }
import server/private_rows { Private }
import ../share/heat { Protest, Slot }
import ../share/bracket { DuelNumber }
import ./duel { Action, Duel, Withdrawals }
import ./refusals { Setting }
import ./rodeo { Rodeo }
import ./roles { Role }
import ./state { Objection, State }

pub fn is_supervisor(user: User) -> Bool { user.role >= Role.supervisor.rank() }

// Every screen shows today's names, so a new one changes who seems to have done what.
pub fn may_rename_self(db: State, user: User) -> Bool {
  is_supervisor(user) or not db.is_on_record(user.id)
}

// Everyone who is signed in may see every rodeo.
pub fn rodeos(db: State) -> List<(Text, Rodeo)> { db.rodeos.all().to_list() }

pub fn rodeo(db: State, id: Str) -> Rodeo {
  db.rodeos.get(id) else fail calls.not_found("There's no such rodeo. It may have been deleted.")
}

// Everyone who is signed in may see every duel.
pub fn duel(db: State, rodeo_id: Str, number: DuelNumber) -> Duel {
  db.duel(rodeo_id, number) else fail calls.not_found("That duel isn't in the bracket yet.")
}

// Returns none unless the user wrote it, or is a supervisor who isn't driving in its duel.
pub fn reason(user: User, saved: Duel, stored: Private<Objection>) -> Text? {
  claim (result is not none)
    == (stored.owner == user.id
      or (user.role >= Role.supervisor.rank()
        and user.id != saved.upper
        and user.id != saved.lower))

  if stored.owner != user.id and relation(user, saved, :first) is not :supervisor { return none }
  stored.read(private_rows.read_as(stored.owner))?.reason
}

// ## Runs

// How someone stands to a run. In their own duel, a marshal or a supervisor is just a driver.
type Relation = its_driver | rival | onlooker | marshal | supervisor

fn relation(user: User, saved: Duel, slot: Slot) -> Relation {
  if saved.driver(slot.side) == user.id { return :its_driver }
  if saved.has_driver(user.id) { return :rival }
  match roles.with_rank(user.role) {
    :driver => :onlooker
    :marshal => :marshal
    :supervisor => :supervisor
  }
}

// Returns why they may not, or none if they may. The first row that matches wins.
table refusal(action: Action, who: Relation) -> Str? {
  :accept or :dispute | :its_driver           => none
  :accept or :dispute | _                     => "Only its driver can accept a run, or ask for a review."
  _                   | :its_driver or :rival => "You can't marshal or review your own duel."
  _                   | :supervisor           => none
  :review             | _                     => "Only a supervisor can review a run."
  _                   | :marshal              => none
  _                   | _                     => "Only a marshal can do that."
}

// Whether the user drives in this duel, or can officiate at it.
pub fn has_part_in(user: User, saved: Duel) -> Bool {
  relation(user, saved, :first) is not :onlooker
}

pub fn may_now(user: User, saved: Duel, setting: Setting, action: Action, slot: Slot) -> Bool {
  if refusal(action, relation(user, saved, slot)) is not none { return false }
  if action is :enter { return has_entry_form(saved, setting, slot) }
  refusals.of_action(saved.heat, action, slot, setting.is_official) is none
}

// A run keeps its form while a protest holds it up, since it may be under way. So if that holds up
// a forfeit of run 1, the form is run 2's.
fn has_entry_form(saved: Duel, setting: Setting, slot: Slot) -> Bool {
  once_resumed = saved.heat_with_forfeits(setting.withdrawals)
  not setting.withdrawals.has(slot.side)
    and refusals.of_action(once_resumed, :enter, slot, setting.is_official) is none
}

// Returns the duel if it's for this user to do `action` to that run.
pub fn duel_to_change(
  db: State,
  user: User,
  rodeo_id: Str,
  number: DuelNumber,
  action: Action,
  slot: Slot,
) -> Duel {
  saved = duel(db, rodeo_id, number)
  if refusal(action, relation(user, saved, slot)) is some(why) { fail calls.forbidden(why) }
  saved
}

// Whoever may enter a duel's last run may confirm its new target.
pub fn may_confirm_target(user: User, saved: Duel) -> Bool {
  refusal(:enter, relation(user, saved, :last)) is none and saved.heat.awaits_confirmation
}

// Whoever may enter a duel's runs may start its run-off.
pub fn may_start_run_off(user: User, saved: Duel, withdrawals: Withdrawals) -> Bool {
  refusal(:enter, relation(user, saved, :first)) is none
    and refusals.of_run_off(saved, withdrawals) is none
}

// ## Protests

// Either of a duel's drivers may protest any of its runs.
pub fn protest_by(user: User, saved: Duel, slot: Slot) -> Protest {
  side = saved.side_of(user.id)
    else fail calls.forbidden("Only a duel's two drivers can protest its runs.")
  Protest { slot, side }
}

pub fn may_protest(user: User, saved: Duel, setting: Setting, slot: Slot) -> Bool {
  saved.side_of(user.id) is some(side)
    and refusals.of_protest(saved, Protest { slot, side }, setting) is none
}

pub fn hears_protests(user: User, saved: Duel) -> Bool {
  relation(user, saved, :first) is :supervisor
}

// ## Withdrawals

fn refusal_to_withdraw(db: State, user: User, rodeo_id: Str) -> Str? {
  if not is_supervisor(user) { return "Only a supervisor can withdraw a driver." }

  // A forfeit may hand a duel to anyone who is left, even one who has lost it, if a ruling follows.
  if db.could_still_win(rodeo_id, user.id) {
    return "You can't withdraw anyone from this rodeo until you're officially out of it. Ask another supervisor."
  }

  none
}

pub fn may_withdraw(db: State, user: User, rodeo_id: Str) -> Bool {
  refusal_to_withdraw(db, user, rodeo_id) is none
}

pub fn rodeo_to_withdraw_from(db: State, user: User, rodeo_id: Str) -> Rodeo {
  if refusal_to_withdraw(db, user, rodeo_id) is some(why) { fail calls.forbidden(why) }
  rodeo(db, rodeo_id)
}

// ## The final

// Whoever may rule on the final may declare its result.
pub fn may_declare(user: User, number: DuelNumber, saved: Duel) -> Bool {
  number == bracket.final
    and relation(user, saved, :first) is :supervisor
    and refusals.of_declaration(saved) is none
}

pub fn final_to_declare(db: State, user: User, rodeo_id: Str) -> Duel {
  saved = duel(db, rodeo_id, bracket.final)
  if relation(user, saved, :first) is not :supervisor {
    fail calls.forbidden("Only a supervisor who isn't driving in the final can declare it.")
  }

  saved
}
