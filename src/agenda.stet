// The duels that need someone now: their own, and for an official, all the others that are open. A
// decided duel is listed for whoever has more to do with it, until it's official.
import server/backend { User }
import ../share/bracket { DuelNumber }
import ../share/cue { Cue }
import ../share/heat { Slot, Status }
import ../share/rodeo_details { Details }
import ./access
import ./account
import ./duel { Duel, Withdrawals }
import ./refusals { Setting }
import ./state { State }

pub data Item {
  rodeo_id: Text,
  rodeo: Details,
  number: DuelNumber,
  name: Text,
  upper: Text,
  lower: Text,
  is_mine: Bool,
  is_started: Bool,
  is_under_protest: Bool,
  is_lower_withdrawn: Bool,
  cue: Cue,
}

// The user's own duels come first, and then their results. Next is whatever holds a rodeo up, such
// as a review or a protest, and then the duels that have started.
export query get(user: User, db: State) -> List<Item> {
  var items = List<Item>()
  for (rodeo_id, saved) in access.rodeos(db) {
    if not saved.is_drawn or db.is_official(rodeo_id, bracket.final) { continue }
    for number in bracket.duels(saved.lineup.size) {
      duel = db.duel(rodeo_id, number) else continue
      if not access.has_part_in(user, duel) { continue }
      setting = refusals.setting_of(db, rodeo_id, number, duel)
      if setting.is_official { continue }
      next_step = cue(db, user, rodeo_id, number, duel, setting) else continue
      items.push(Item {
        rodeo_id,
        rodeo: saved.details,
        number,
        name: bracket.duel_name(saved.lineup.size, number),
        upper: account.name_of(db, duel.upper),
        lower: account.name_of(db, duel.lower),
        is_mine: duel.has_driver(user.id),
        is_started: setting.has_begun,
        is_under_protest: duel.is_under_protest(),
        is_lower_withdrawn: setting.withdrawals.has(:lower),
        cue: next_step,
      })
    }
  }

  items.sorted_by(
    item => (
      not item.is_mine,
      item.cue is :open_to_protest,
      not item.cue.holds_up_rodeo(),
      not item.is_started,
    )
  )
}

fn cue(
  db: State,
  user: User,
  rodeo_id: Str,
  number: DuelNumber,
  duel: Duel,
  setting: Setting,
) -> Cue? {
  if duel.winner() is not none { return cue_once_decided(user, number, duel, setting) }
  for slot in slots_with(duel, :entered) {
    run = duel.heat.run(slot) else continue
    if access.may_now(user, duel, setting, :accept, slot) { return :check_entry(slot, run.score) }
  }

  withdrawals = setting.withdrawals
  for slot in duel.awaiting_review(withdrawals) {
    if access.may_now(user, duel, setting, :review, slot) {
      return :review(slot, duel.heat.run(slot)?.status == :disputed)
    }
  }

  if protest_to_hear(user, duel, setting) is some(hearing) { return hearing }
  if access.may_start_run_off(user, duel, withdrawals) { return :start_run_off }
  if withdrawals.has_both() and duel.heat.outcome() is :dead_heat {
    return if access.may_now(user, duel, setting, :review, :last) {
      :break_tie
    } else {
      :wait_for_tie_break
    }
  }

  if access.may_confirm_target(user, duel) { return :confirm_target }
  if duel.driver(Slot.last.side) == user.id
      and not withdrawals.has(Slot.last.side)
      and duel.heat.target() is some(target) {
    return :drive_last(target, duel.heat.target_changes > 0)
  }

  slot = duel.heat.up_next() else return cue_while_nobody_drives(duel, withdrawals)
  if refusals.hold_up(db, rodeo_id, number, duel, slot) is not none { return :wait_for_protest }
  if duel.driver(slot.side) == user.id { return :drive(slot) }
  if access.may_now(user, duel, setting, :enter, slot) { :enter(slot) } else { :wait_for_run(slot) }
}

fn cue_once_decided(user: User, number: DuelNumber, duel: Duel, setting: Setting) -> Cue? {
  if protest_to_hear(user, duel, setting) is some(hearing) { return hearing }
  if access.may_declare(user, number, duel) { return :declare }
  if Slot.all.any(slot => access.may_protest(user, duel, setting, slot)) { return :open_to_protest }

  if duel.is_under_protest() and duel.has_driver(user.id) { :wait_for_protest } else { none }
}

fn protest_to_hear(user: User, duel: Duel, setting: Setting) -> Cue? {
  if not access.hears_protests(user, duel) { return none }
  oldest = try duel.open_protests.first()
  :hear_protest(oldest, access.may_now(user, duel, setting, :review, oldest.slot))
}

// What the duel is waiting for.
fn cue_while_nobody_drives(duel: Duel, withdrawals: Withdrawals) -> Cue {
  if slots_with(duel, :entered).first_where(it => not withdrawals.has(it.side)) is some(slot) {
    return :wait_for_driver(slot)
  }

  if duel.awaiting_review(withdrawals).first() is some(slot) { return :wait_for_review(slot) }
  if duel.is_under_protest() { return :wait_for_protest }
  if duel.heat.awaits_confirmation { :wait_for_confirmation } else { :wait_for_run_off }
}

fn slots_with(duel: Duel, status: Status) -> List<Slot> {
  Slot.all.filter(slot => duel.heat.run(slot)?.status == status)
}
