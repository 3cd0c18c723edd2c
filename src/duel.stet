// A duel between two drivers: its runs, and the log of all that was done to them.
import ../share/heat { Heat, Protest, Run, Side, Slot, Status, TargetChange, Totals }
import ../share/scoring { Score, Target, did_not_finish }

// What can be done to a run, and the status that this leaves it in.
pub table Action | status: Status {
  enter          | :entered
  correct        | :entered
  accept         | :accepted
  dispute        | :disputed
  review         | :reviewed
}

pub type Note = Text
  where not it.is_blank() and it.char_count() <= 500, "Say why, in up to 500 characters."

// `to` is none if the duel is undecided again.
pub data ResultChange { from: Totals, to: Totals? }

// `score` is the run's score afterward. Only a review has a note, or can change the target or the
// result, or set the last run aside.
pub data Step {
  action: Action,
  slot: Slot,
  score: Score,
  note: Text = "",
  target_change: TargetChange? = none,
  sets_last_aside: Bool = false,
  result_change: ResultChange? = none,
}

pub data Withdrawal { at: Moment, by_id: Text, note: Note }

// Those of a duel's two drivers.
pub data Withdrawals { upper: Withdrawal? = none, lower: Withdrawal? = none }

pub fn Withdrawals.get(self, side: Side) -> Withdrawal? {
  if side is :upper { @upper } else { @lower }
}

pub fn Withdrawals.has(self, side: Side) -> Bool { @get(side) is not none }

pub fn Withdrawals.has_both(self) -> Bool { @has(:upper) and @has(:lower) }

pub type Happening =
  | step(Step)
  | run_off
  | confirmed(Target)
  | declared
  | protest(Protest)
  | forfeit(Slot)

pub data Event { at: Moment, by_id: Text, what: Happening }

// `upper` and `lower` are the drivers' ids. A run-off empties the heat, so the scores of a dead
// heat are then only in the log, as are those of a run that's been set aside.
pub data Duel {
  upper: Text,
  lower: Text,
  heat: Heat = Heat {},
  run_offs: Int = 0,
  log: List<Event> = [],

  // This only matters in a final. Every step sets it and a declaration clears it, so a rodeo that
  // was won before there were declarations is official.
  awaits_declaration: Bool = false,

  // All that have been made of the runs that count now, and those of them that await a ruling.
  protests: List<Protest> = [],
  open_protests: List<Protest> = [],
}

pub fn Duel.driver(self, side: Side) -> Text {
  claim result == match side {
    :upper => @upper
    :lower => @lower
  }

  if side is :upper { @upper } else { @lower }
}

pub fn Duel.has_driver(self, id: Str) -> Bool { @upper == id or @lower == id }

pub fn Duel.side_of(self, id: Str) -> Side? { Side.all.first_where(side => @driver(side) == id) }

pub fn Duel.winner(self) -> Text? {
  claim (result == @upper or @heat.outcome() != :won(:upper))
    and (result == @lower or @heat.outcome() != :won(:lower))
  claim (result is none) == (@heat.outcome() is :open | :dead_heat)

  if @heat.outcome() is :won(side) { @driver(side) } else { none }
}

pub fn Duel.loser(self) -> Text? {
  claim (result == @lower or @heat.outcome() != :won(:upper))
    and (result == @upper or @heat.outcome() != :won(:lower))
  claim (result is none) == (@heat.outcome() is :open | :dead_heat)

  :won(side) = @heat.outcome() else return none
  if side is :upper { @lower } else { @upper }
}

pub fn Duel.is_under_protest(self) -> Bool {
  // The rules and the code both call this, so only this claim would notice a mistake in it.
  claim result == (@open_protests.size > 0)

  not @open_protests.is_empty()
}

pub fn Duel.open_protests_of(self, slot: Slot) -> List<Protest> {
  @open_protests.filter(it => it.slot == slot)
}

pub fn Duel.awaiting_review(self, withdrawals: Withdrawals) -> List<Slot> {
  Slot.all.filter(
    slot => @heat.run(slot) is some(run) and run.awaits_review(withdrawals.has(slot.side))
  )
}

pub fn Duel.take_step(edit self, step: Step, by_id: Text, at: Moment) {
  (told, totals) = (@heat.told_target(), @heat.totals())
  revision = (@heat.run(step.slot)?.revision else 0) + 1
  is_forfeit = @heat.run(step.slot)?.is_forfeit == true
  @heat.set_run(step.slot, Run {
    score: step.score,
    status: step.action.status,
    revision,
    is_forfeit,
  })

  if step.action is :review {
    @open_protests = @open_protests.filter(it => it.slot != step.slot)
  }

  if step.sets_last_aside {
    @heat.last = none
    @protests = @protests.filter(it => it.slot != :last)
    @open_protests = @open_protests.filter(it => it.slot != :last)
  }

  @heat.told = if @heat.outcome() is :open { none } else { told }

  target_change = TargetChange.between(told, @heat.target())
  if target_change is not none {
    @heat.target_changes += 1
    @heat.awaits_confirmation = true
  }

  result_change: ResultChange? = if totals is some(from) and @heat.totals() != from {
    ResultChange { from, to: @heat.totals() }
  } else {
    none
  }

  @awaits_declaration = true
  @log.push(Event { at, by_id, what: :step(Step { ..step, target_change, result_change }) })
}

pub fn Duel.add_protest(edit self, protest: Protest, by_id: Text, at: Moment) {
  @protests.push(protest)
  @open_protests.push(protest)
  @log.push(Event { at, by_id, what: :protest(protest) })
}

pub fn Duel.confirm_target(edit self, target: Target, by_id: Text, at: Moment) {
  @heat.awaits_confirmation = false
  @log.push(Event { at, by_id, what: :confirmed(target) })
}

pub fn Duel.start_run_off(edit self, by_id: Text, at: Moment) {
  @heat = Heat {}
  @protests.clear()
  @run_offs += 1
  @log.push(Event { at, by_id, what: :run_off })
}

pub fn Duel.declare(edit self, by_id: Text, at: Moment) {
  @awaits_declaration = false
  @log.push(Event { at, by_id, what: :declared })
}

// ## Forfeits

// The duel once each withdrawn driver's runs have been recorded, as far as their turns have come.
pub fn Duel.with_forfeits(self, withdrawals: Withdrawals) -> Duel {
  // A withdrawal never changes a run that was already entered.
  claim every slot: Slot {
    if @heat.run(slot) is some(run) { result.heat.run(slot) == run }
  }

  // Any other is recorded just if it's a withdrawn driver's, and its turn has come.
  claim every slot: Slot {
    if @heat.run(slot) is none {
      is_withdrawn =
        (if slot.side is :upper { withdrawals.upper } else { withdrawals.lower }) is not none
      if is_withdrawn and result.has_reached(slot) {
        result.heat.run(slot) == Run { score: did_not_finish, status: :reviewed, is_forfeit: true }
      } else {
        result.heat.run(slot) is none
      }
    }
  }

  // It closes no protest, confirms or moves no target, and declares no final.
  claim result.open_protests == @open_protests
  claim result.heat.awaits_confirmation == @heat.awaits_confirmation
  claim if @heat.told_target() is some(told) { result.heat.told_target() == told }
  claim result.awaits_declaration == (@awaits_declaration or result.heat != @heat)
  claim result.winner() == @winner_with_forfeits(withdrawals)

  // Nor does it forget who has protested, a run-off, a change of target or anything in the log.
  claim result.protests == @protests and result.run_offs == @run_offs
  claim result.heat.target_changes == @heat.target_changes
  claim result.log.size >= @log.size and result.log[..@log.size] == @log

  now = @heat_with_forfeits(withdrawals)
  Duel {
    ..self,
    heat: now,
    log: @log_with_forfeits(now, withdrawals),
    awaits_declaration: @awaits_declaration or now != @heat,
  }
}

spec fn Duel.has_reached(self, slot: Slot) -> Bool {
  if slot is :last {
    @heat.is_ready_for_last() and not @heat.awaits_confirmation and @open_protests.size == 0
  } else {
    every earlier: Slot {
      earlier.number >= slot.number or @heat.run(earlier) is not none
    }
  }
}

// This needs no log to be built.
pub fn Duel.winner_with_forfeits(self, withdrawals: Withdrawals) -> Text? {
  if @heat_with_forfeits(withdrawals).outcome() is :won(side) { @driver(side) } else { none }
}

pub fn Duel.heat_with_forfeits(self, withdrawals: Withdrawals) -> Heat {
  forfeit = Run { score: did_not_finish, status: :reviewed, is_forfeit: true }
  var now = copy @heat
  if withdrawals.has(:upper) and now.up_next() == :first { now.first = forfeit }
  if withdrawals.has(:lower) and now.up_next() == :second { now.second = forfeit }
  if withdrawals.has(:upper) and now.up_next() == :third { now.third = forfeit }
  if withdrawals.has(:lower) and now.up_next() == :last and not @is_under_protest() {
    now.told = now.target()
    now.last = forfeit
  }

  now
}

fn Duel.log_with_forfeits(self, now: Heat, withdrawals: Withdrawals) -> List<Event> {
  var events = copy @log
  for slot in Slot.all {
    if now.run(slot) != @heat.run(slot) and withdrawals.get(slot.side) is some(withdrawal) {
      // Either the withdrawal or the duel's latest event brought this about.
      at = max(withdrawal.at, events.last()?.at else withdrawal.at)
      events.push(Event { at, by_id: withdrawal.by_id, what: :forfeit(slot) })
    }
  }

  events
}

// Withdrawing another driver, even the winner, doesn't change who has won.
pub proof fn winner_is_kept(duel: Duel, fewer: Withdrawals, more: Withdrawals) {
  require every side: Side { more.has(side) or not fewer.has(side) }
  claim if duel.winner_with_forfeits(fewer) is some(id) { duel.winner_with_forfeits(more) == id }
}
