// The duels that need someone now: their own, and for an official, all the others that are open.
import server/backend { User }
import ../share/bracket { DuelNumber }
import ../share/heat { Slot, Status }
import ../share/scoring { Score, Target }
import ./access
import ./account
import ./duel { Action, Duel }
import ./rodeo { Details }
import ./state { State }

// The most pressing thing about a duel, for one person.
pub type Cue =
  | check_entry(Slot, Score)
  | drive_last(target: Target, has_changed: Bool)
  | drive(Slot)
  | review(Slot)
  | confirm_target
  | start_run_off
  | enter(Slot)
  | wait_for_driver(Slot)
  | wait_for_review(Slot)
  | wait_for_confirmation
  | wait_for_run(Slot)
  | wait_for_run_off

pub data Item {
  rodeo_id: Text,
  rodeo: Details,
  number: DuelNumber,
  name: Text,
  upper: Text,
  lower: Text,
  is_mine: Bool,
  is_started: Bool,
  cue: Cue,
}

// The user's own duels come first, then reviews and new targets, then those that have started.
export query get(user: User, db: State) -> List<Item> {
  var items = List<Item>()
  for (rodeo_id, saved) in access.rodeos(db) {
    if not saved.is_drawn or db.occupant(rodeo_id, 1) is not none { continue }
    for number in bracket.duels(saved.lineup.size) {
      duel = db.duel(rodeo_id, number) else continue
      if duel.winner() is not none or not access.has_part_in(user, duel) { continue }
      items.push(Item {
        rodeo_id,
        rodeo: saved.details,
        number,
        name: bracket.duel_name(saved.lineup.size, number),
        upper: account.name_of(db, duel.upper),
        lower: account.name_of(db, duel.lower),
        is_mine: duel.has_driver(user.id),
        is_started: not duel.log.is_empty(),
        cue: cue(user, duel),
      })
    }
  }

  items.sorted_by(
    item => (not item.is_mine, item.cue is not :review(_) | :confirm_target, not item.is_started)
  )
}

fn cue(user: User, duel: Duel) -> Cue {
  for slot in slots_with(duel, :entered) {
    run = duel.heat.run(slot) else continue
    if may(user, duel, :accept, slot) { return :check_entry(slot, run.score) }
  }

  for slot in slots_with(duel, :disputed) {
    if may(user, duel, :review, slot) { return :review(slot) }
  }

  if access.may_start_run_off(user, duel) { return :start_run_off }
  if access.may_confirm_target(user, duel) { return :confirm_target }
  if duel.driver(Slot.last.side) == user.id and duel.heat.target() is some(target) {
    return :drive_last(target, duel.heat.target_changes > 0)
  }

  slot = duel.heat.up_next() else return hold_up(duel)
  if duel.driver(slot.side) == user.id { return :drive(slot) }
  if may(user, duel, :enter, slot) { :enter(slot) } else { :wait_for_run(slot) }
}

// A duel whose result is official is never on the list.
fn may(user: User, duel: Duel, action: Action, slot: Slot) -> Bool {
  access.may_now(user, duel, action, slot, is_official: false)
}

// Why nobody can drive.
fn hold_up(duel: Duel) -> Cue {
  if slots_with(duel, :entered).first() is some(slot) { return :wait_for_driver(slot) }
  if slots_with(duel, :disputed).first() is some(slot) { return :wait_for_review(slot) }
  if duel.heat.awaits_confirmation { :wait_for_confirmation } else { :wait_for_run_off }
}

fn slots_with(duel: Duel, status: Status) -> List<Slot> {
  Slot.all.filter(slot => duel.heat.run(slot)?.status == status)
}
