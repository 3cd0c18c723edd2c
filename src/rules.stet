// The tests that `State.rules` makes of each row that changes. They say what may be saved,
// whichever mutation saves it, so they don't use access.stet or the mutations' own checks.
import ../share/heat { Heat, Run, Slot, TargetChange }
import ../share/rodeo_details { Details }
import ./duel { Action, Duel, ResultChange, Step }
import ./names
import ./rodeo { Renaming, Rodeo }
import ./roles { Role }
import ./state { UserName }

// ## Lineups

// All that someone who isn't a supervisor can do to a rodeo is join or leave it, before the draw.
// They join as the last seed.
pub fn only_joins_or_leaves(old_rodeo: Rodeo?, new_rodeo: Rodeo?, user_id: Str) -> Bool {
  (some(was), some(now)) = (old_rodeo, new_rodeo) else return false
  now.details == was.details
    and not was.is_drawn
    and not now.is_drawn
    and (now.lineup == was.lineup
      or now.lineup == was.lineup + [Text(user_id)]
      or now.lineup == was.lineup.filter(id => id != user_id))
}

pub fn keeps_draw(old_rodeo: Rodeo?, new_rodeo: Rodeo?) -> Bool {
  was = old_rodeo else return true
  new_rodeo is some(now) and now.lineup == was.lineup and now.is_drawn == was.is_drawn
}

// ## Names

// Whether someone has the name that they had, or one that's fit to be given.
pub fn names_person_plainly(was: UserName?, now: UserName?) -> Bool {
  now == was or names.flaw_in(now else return true) is none
}

// Whether each truck has the name that it had, or one that's fit to be given.
pub fn names_trucks_plainly(old_rodeo: Rodeo?, new_rodeo: Rodeo?) -> Bool {
  now = new_rodeo?.details else return true
  (old_rodeo?.details.truck_a == now.truck_a or names.flaw_in(now.truck_a) is none)
    and (old_rodeo?.details.truck_b == now.truck_b or names.flaw_in(now.truck_b) is none)
}

fn keeps_names(was: Details, now: Details) -> Bool {
  now.truck_a == was.truck_a and now.truck_b == was.truck_b
}

fn is_same_name(one: Str, other: Str) -> Bool { names.as_read(one) == names.as_read(other) }

// Whether neither truck is given the other's name, or one that it has had since the first run.
pub fn tells_trucks_apart(old_rodeo: Rodeo?, new_rodeo: Rodeo?, has_runs: Bool) -> Bool {
  now = new_rodeo?.details else return true
  if old_rodeo is some(was) {
    if keeps_names(was.details, now) { return true }
    if has_runs and takes_others_name(was, now) { return false }
  }

  not is_same_name(now.truck_a, now.truck_b)
}

// A truck that keeps its name takes none, whatever an earlier release let it be called.
fn takes_others_name(was: Rodeo, now: Details) -> Bool {
  used = [copy was.details] + was.renamings.map(it => it.from)
  (now.truck_a != was.details.truck_a and used.any(it => is_same_name(it.truck_b, now.truck_a)))
    or (now.truck_b != was.details.truck_b
      and used.any(it => is_same_name(it.truck_a, now.truck_b)))
}

// Whether the record of renamings gained just this one, if it's due, and lost nothing.
pub fn records_renaming(
  old_rodeo: Rodeo?,
  new_rodeo: Rodeo?,
  has_runs: Bool,
  user_id: Str,
  at: Moment,
) -> Bool {
  now = new_rodeo else return not has_runs
  was = old_rodeo else return now.renamings.is_empty()
  if not has_runs or keeps_names(was.details, now.details) { return now.renamings == was.renamings }
  now.renamings
    == was.renamings + [Renaming { at, by_id: user_id, from: was.details, to: now.details }]
}

// ## Duels

pub fn only_adds_to_log(old_duel: Duel?, new_duel: Duel?) -> Bool {
  now = new_duel else return false
  was = old_duel else return now.log.size > 0
  now.log.size > was.log.size and now.log[..was.log.size] == was.log
}

// Whether the log gained one event, which says who made this change, when, and just what it was.
pub fn logs_truly(old_duel: Duel?, new_duel: Duel?, user_id: Str, at: Moment) -> Bool {
  now = new_duel else return false
  was = old_duel else Duel { upper: now.upper, lower: now.lower }
  if now.log.size != was.log.size + 1 { return false }
  event = now.log[was.log.size]
  if event.by_id != user_id or event.at != at { return false }

  match event.what {
    :run_off => now.run_offs == was.run_offs + 1 and now.heat == Heat {}
    :confirmed(target) => now.run_offs == was.run_offs
      and is_confirmation(was.heat, now.heat)
      and now.heat == Heat { ..was.heat, awaits_confirmation: false }
      and now.heat.target() == target
    :declared | :protest(_) => now.run_offs == was.run_offs and now.heat == was.heat
    :forfeit(_) => false  // Nobody makes one, so it's never what a change did.
    :step(step) => now.run_offs == was.run_offs
      and not is_confirmation(was.heat, now.heat)
      and step.sets_last_aside == is_set_aside(was.heat, now.heat)
      and step.target_change == target_change(was.heat, now.heat)
      and step.result_change == result_change(was.heat, now.heat)
      and Slot.all.all(slot => accounts_for(step, slot, was.heat.run(slot), now.heat.run(slot)))
  }
}

fn result_change(was: Heat, now: Heat) -> ResultChange? {
  from = try was.totals()
  if now.totals() == from { none } else { ResultChange { from, to: now.totals() } }
}

fn accounts_for(step: Step, slot: Slot, was: Run?, now: Run?) -> Bool {
  if slot is :last and step.sets_last_aside {
    return step.action is :review and not step.note.is_blank()
  }

  if slot == step.slot { describes(step, was, now) } else { now == was }
}

fn describes(step: Step, was: Run?, new_run: Run?) -> Bool {
  now = new_run else return false
  action: Action = match now.status {
    :entered => if was is none { :enter } else { :correct }
    :accepted => :accept
    :disputed => :dispute
    :reviewed => :review
  }

  new_run != was
    and step.action == action
    and step.score == now.score
    and if action is :review { not step.note.is_blank() } else { step.note == "" }
}

// Whether this user may turn the one duel's runs into the other's.
pub fn changes_runs_fairly(old_duel: Duel?, new_duel: Duel?, user_id: Str, rank: Int) -> Bool {
  now = new_duel else return false
  was = old_duel else Duel { upper: now.upper, lower: now.lower }

  // An official has no authority in their own duel.
  authority = if user_id == was.upper or user_id == was.lower { Role.driver.rank() } else { rank }
  if now.run_offs != was.run_offs {
    return now.run_offs > was.run_offs
      and was.heat.outcome() is :dead_heat
      and now.heat == Heat {}
      and authority >= Role.marshal.rank()
  }

  if is_confirmation(was.heat, now.heat) and authority < Role.marshal.rank() { return false }
  Slot.all.all(slot => {
    if slot is :last and is_set_aside(was.heat, now.heat) {
      return was.heat.outcome() is not :open and authority >= Role.supervisor.rank()
    }

    is_driver = was.driver(slot.side) == user_id
    is_fair_change(was.heat.run(slot), now.heat.run(slot), is_driver, authority)
  })
}

fn is_fair_change(was: Run?, new_run: Run?, is_driver: Bool, authority: Int) -> Bool {
  if new_run == was { return true }
  now = new_run else return false

  // Without a new revision, a driver's screen couldn't be told from one that's out of date.
  if was is some(earlier) and now.revision <= earlier.revision { return false }
  if now.is_forfeit != (was?.is_forfeit == true) { return false }
  match now.status {
    :entered => authority >= Role.marshal.rank() and (was is none or was?.status == :entered)
    :accepted | :disputed =>
      is_driver and was is some(entry) and not entry.is_settled() and entry.score == now.score
    :reviewed => authority >= Role.supervisor.rank() and was is not none
  }
}

pub fn enters_in_order(old_duel: Duel?, new_duel: Duel?) -> Bool {
  (was, now) = (old_duel?.heat else Heat {}, new_duel?.heat else Heat {})
  Slot.all.all(slot => {
    is_new = was.run(slot) is none and now.run(slot) is not none
    not is_new or Slot.all.all(other => other.number >= slot.number or was.run(other) is not none)
  })
}

pub fn last_run_waits(old_duel: Duel?, new_duel: Duel?) -> Bool {
  is_new_last_run = old_duel?.heat.last is none and new_duel?.heat.last is not none
  not is_new_last_run or (old_duel is some(was) and was.heat.is_ready_for_last())
}

// ## Targets
// A run-off is a new heat, which gets a target of its own.

// Whether the target that a last run was driven to stays on record for as long as that run does.
pub fn keeps_target(old_duel: Duel?, new_duel: Duel?) -> Bool {
  was = old_duel else return true
  told = was.heat.told_target() else return true
  new_duel is some(now)
    and (now.run_offs != was.run_offs or now.heat.last is none or now.heat.told_target() == told)
}

// Whether the last driver has won, if they did as they were told.
pub fn honors_target(old_duel: Duel?, new_duel: Duel?) -> Bool {
  now = new_duel?.heat else return true
  if old_duel?.heat == now or now.outcome() is :open | :won(:lower) { return true }
  now.told_target() is some(told) and now.last is some(last) and not told.allows(last.score)
}

// Whether a last run is only set aside if its target has moved, and it doesn't win. If the ruling
// was on that run, its new score is only in the log.
pub fn sets_aside_justly(old_duel: Duel?, new_duel: Duel?) -> Bool {
  (some(was), some(now)) = (old_duel, new_duel) else return true
  if now.run_offs != was.run_offs or not is_set_aside(was.heat, now.heat) { return true }
  (some(:step(step)), some(last), some(target)) =
    (now.log.last()?.what, was.heat.last, now.heat.target()) else return false
  was.heat.told_target() != target
    and not target.allows(if step.slot is :last { step.score } else { last.score })
}

// Whether each change to the target is counted and holds up the last run, and nothing else does.
// Only a confirmation ends the wait, as `changes_runs_fairly` and `logs_truly` see to.
pub fn waits_for_confirmation(old_duel: Duel?, new_duel: Duel?) -> Bool {
  if old_duel is not none and old_duel?.run_offs != new_duel?.run_offs { return true }
  (was, now) = (old_duel?.heat else Heat {}, new_duel?.heat else Heat {})
  if is_set_aside(was, now) or (was.target() is some(told) and now.target_before_last() != told) {
    return now.awaits_confirmation and now.target_changes == was.target_changes + 1
  }

  is_new_last_run = was.last is none and now.last is not none
  now.target_changes == was.target_changes
    and if was.awaits_confirmation { not is_new_last_run } else { not now.awaits_confirmation }
}

fn is_set_aside(was: Heat, now: Heat) -> Bool { was.last is not none and now.last is none }

fn target_change(was: Heat, now: Heat) -> TargetChange? {
  (from, to) = (try was.told_target(), try now.target())
  if from == to { none } else { TargetChange { from, to } }
}

fn is_confirmation(was: Heat, now: Heat) -> Bool {
  was.awaits_confirmation and not now.awaits_confirmation
}

// ## Protests
// These go by the log's new event, which `logs_truly` vouches for.

// Whether a protest is only opened by making it, and only closed by a ruling on its run, or one
// that sets that run aside. It's remembered for as long as its run counts.
pub fn keeps_protests(old_duel: Duel?, new_duel: Duel?) -> Bool {
  now = new_duel else return false
  (made, open) = (old_duel?.protests else [], old_duel?.open_protests else [])
  match now.log.last()?.what {
    some(:protest(it)) => now.protests == made + [it] and now.open_protests == open + [it]
    some(:run_off) => now.protests.is_empty() and now.open_protests == open
    some(:step(step)) if step.action is :review => {
      unanswered = open.filter(it => it.slot != step.slot)
      if step.sets_last_aside {
        now.protests == made.filter(it => it.slot != :last)
          and now.open_protests == unanswered.filter(it => it.slot != :last)
      } else {
        now.protests == made and now.open_protests == unanswered
      }
    }
    else => now.protests == made and now.open_protests == open
  }
}

pub fn protests_fairly(old_duel: Duel?, new_duel: Duel?, user_id: Str) -> Bool {
  some(:protest(protest)) = new_duel?.log.last()?.what else return true
  old_duel is some(was)
    and was.driver(protest.side) == user_id
    and was.heat.is_settled(protest.slot)
    and not was.protests.has(protest)
}

pub fn waits_for_protests(old_duel: Duel?, new_duel: Duel?) -> Bool {
  (some(was), some(now)) = (old_duel, new_duel) else return true
  is_new_last_run = was.heat.last is none and now.heat.last is not none
  not was.is_under_protest() or (now.run_offs == was.run_offs and not is_new_last_run)
}

// ## Official results

// Whether a declaration is logged just as a final becomes official, and is made by a supervisor who
// isn't driving in it.
pub fn declares_fairly(new_duel: Duel?, ends_rodeo: Bool, user_id: Str, rank: Int) -> Bool {
  now = new_duel else return false
  if now.log.last()?.what is not some(:declared) { return not ends_rodeo }
  ends_rodeo and rank >= Role.supervisor.rank() and user_id != now.upper and user_id != now.lower
}

// ## Reasons

// Who asked for a review, or protested, at this position of the log, if anyone did.
pub fn objector(duel: Duel?, position: Int) -> Text? {
  event = try (try duel).log.get(position)
  is_request = event.what is :step(step) and step.action is :dispute
  if is_request or event.what is :protest(_) { event.by_id } else { none }
}
