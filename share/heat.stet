// A heat is the four runs of a duel. A duel has just one, unless that ends level.
import ./scoring { Score, Target, Total }

// A driver's line in the bracket.
pub type Side = upper | lower
pub type Truck = a | b

// The runs, in the order that they're driven. The drivers swap trucks after the second.
pub table Slot | number: Int | side: Side | truck: Truck {
  first        | 1           | :upper     | :a
  second       | 2           | :lower     | :b
  third        | 3           | :upper     | :b
  last         | 4           | :lower     | :a
}

// Each driver makes exactly one run on each truck.
claim every side: Side {
  every truck: Truck {
    Slot.all.count(slot => slot.side == side and slot.truck == truck) == 1
  }
}

pub type Status = entered | disputed | accepted | reviewed

// `revision` goes up with each change, so an entry that was changed and changed back is different.
// A forfeit was recorded for a withdrawn driver, and is still one if a ruling changes its score.
pub data Run { score: Score, status: Status, revision: Int = 1, is_forfeit: Bool = false }

pub fn Run.is_settled(self) -> Bool { @status is :accepted | :reviewed }

// Nobody waits for a withdrawn driver to answer an entry, though they still may.
pub fn Run.awaits_review(self, is_driver_withdrawn: Bool) -> Bool {
  @status is :disputed or (@status is :entered and is_driver_withdrawn)
}

// `side` is the driver who made it, and the run may be their own or their rival's.
pub data Protest { slot: Slot, side: Side }

pub data Heat {
  first: Run? = none,
  second: Run? = none,
  third: Run? = none,
  last: Run? = none,

  // This is a count, so that a target that was changed and changed back is different.
  target_changes: Int = 0,

  // The target has changed, and no official has yet confirmed that its driver knows.
  awaits_confirmation: Bool = false,

  // The target that the last run was driven to. It's kept once all four are settled, since a ruling
  // may then move it. Read it with `told_target`.
  told: Target? = none,
}

pub fn Heat.run(self, slot: Slot) -> Run? {
  match slot {
    :first => @first
    :second => @second
    :third => @third
    :last => @last
  }
}

pub fn Heat.set_run(edit self, slot: Slot, run: Run) {
  match slot {
    :first => @first = run
    :second => @second = run
    :third => @third = run
    :last => @last = run
  }
}

pub fn Heat.is_settled(self, slot: Slot) -> Bool { @run(slot) is some(run) and run.is_settled() }

// The first run that hasn't been entered.
pub fn Heat.next_slot(self) -> Slot? {
  if @first is none { return :first }
  if @second is none { return :second }
  if @third is none { return :third }
  if @last is none { :last } else { none }
}

pub fn Heat.is_ready_for_last(self) -> Bool {
  // The rules and the code both call this, so only this claim would notice a mistake in it.
  claim result == every slot: Slot {
    slot is :last or @run(slot)?.status is some(:accepted | :reviewed)
  }

  @is_settled(:first) and @is_settled(:second) and @is_settled(:third)
}

// The run that can be driven now. The last waits for the other three to be settled, and for a new
// target to be confirmed.
pub fn Heat.up_next(self) -> Slot? {
  slot = try @next_slot()
  if slot is :last and (not @is_ready_for_last() or @awaits_confirmation) { none } else { slot }
}

// A driver's total, once both of their runs have been entered.
pub fn Heat.total(self, side: Side) -> Total? {
  (one, other) = if side is :upper { (@first, @third) } else { (@second, @last) }
  scoring.total((try one).score, (try other).score)
}

pub type Outcome = open | dead_heat | won(Side)

// How the heat will end if the four entries stand as they are.
pub fn Heat.outcome_as_entered(self) -> Outcome {
  (some(upper), some(lower)) = (@total(:upper), @total(:lower)) else return :open
  if upper.beats(lower) { return :won(:upper) }
  if lower.beats(upper) { :won(:lower) } else { :dead_heat }
}

pub fn Heat.outcome(self) -> Outcome {
  // It's over exactly when both drivers have an accepted or reviewed run on each truck.
  claim (result is not :open)
    == every slot: Slot { @run(slot)?.status is some(:accepted | :reviewed) }

  // The winner has fewer touches, or as many and a quicker time.
  claim if result is :won(side) { @is_ahead(side) }
  claim if result is :dead_heat { not @is_ahead(:upper) and not @is_ahead(:lower) }

  if @is_ready_for_last() and @is_settled(:last) { @outcome_as_entered() } else { :open }
}

pub data Totals { upper: Total, lower: Total }

// The result in figures, once the heat is over.
pub fn Heat.totals(self) -> Totals? {
  claim (result is none) == (@outcome() is :open)
  claim if result is some(both) {
    @total(:upper) == both.upper and @total(:lower) == both.lower
  }

  if @outcome() is :open { return none }
  Totals { upper: try @total(:upper), lower: try @total(:lower) }
}

// This goes by the table of slots, and shares no sums or comparisons with the code.
spec fn Heat.is_ahead(self, side: Side) -> Bool {
  fewer_touches = Slot.all.sum(slot => lead(side, slot) * (@run(slot)?.score.touches else 0))
  less_time = Slot.all.sum(slot => lead(side, slot) * (@run(slot)?.score.time else 0))
  fewer_touches > 0 or (fewer_touches == 0 and less_time > 0)
}

// The rival's touches and seconds add to a driver's lead, and their own take away from it.
spec fn lead(side: Side, slot: Slot) -> Int {
  if slot.side == side { -1 } else { 1 }
}

// What the last run needs, while that's the only one left.
pub fn Heat.target(self) -> Target? {
  claim (result is not none) == (@is_ready_for_last() and @last is none)

  if not @is_ready_for_last() or @last is not none { return none }
  scoring.target((try @second).score, try @total(:upper))
}

pub data TargetChange { from: Target, to: Target }

pub fn TargetChange.between(before: Target?, after: Target?) -> TargetChange? {
  (from, to) = (try before, try after)
  if from == to { none } else { TargetChange { from, to } }
}

// What settling a run at this score would do to the target, if there is one and it would change.
pub fn Heat.target_change(self, slot: Slot, score: Score) -> TargetChange? {
  TargetChange.between(@target(), @after_ruling(slot, score).target())
}

fn Heat.after_ruling(self, slot: Slot, score: Score) -> Heat {
  var ruled = copy self
  ruled.set_run(slot, Run { score, status: :reviewed })
  ruled
}

// What the last run needs as the first three now stand, whether or not it's been driven.
pub fn Heat.target_before_last(self) -> Target? { Heat { ..self, last: none }.target() }

// What the last driver was told. An earlier release didn't keep that, but never moved it either.
pub fn Heat.told_target(self) -> Target? {
  // The rules and the code both call this, so only these claims would notice a mistake in it.
  claim if @last is none { result == @target() }
  claim (result is not none) == @is_ready_for_last()

  if @outcome() is not :open and @told is some(told) { told } else { @target_before_last() }
}

// What a ruling does to a heat. One that sets the last run aside gives its driver a new target.
pub type Effect = leaves(Outcome) | sets_aside(Target)

// What settling a run at this score would do. `prefers_fresh_run` is the supervisor's choice, which
// only counts if they have one.
pub fn Heat.effect(self, slot: Slot, score: Score, prefers_fresh_run: Bool) -> Effect {
  spec after = @after_ruling(slot, score)
  claim if result is :leaves(outcome) { outcome == after.outcome() }
  claim if result is :sets_aside(target) { after.target_before_last() == target }

  // A last run is set aside just if it doesn't win, and either it meets the target that was told,
  // or that's no longer the target and the supervisor so chooses.
  claim (result is :sets_aside(_))
    == (@outcome() is not :open
      and after.outcome() != :won(:lower)
      and @told_target() is some(told)
      and after.last is some(last)
      and (told.is_met_by(last.score)
        or (prefers_fresh_run and after.target_before_last() != told)))

  ruled = @after_ruling(slot, score)
  stands = Effect.leaves(ruled.outcome())
  if @outcome() is :open or ruled.outcome() == :won(:lower) { return stands }
  (some(told), some(target), some(last)) = (@told_target(), ruled.target_before_last(), ruled.last)
    else panic("a heat that's over has four settled runs")
  if told.allows(last.score) or (prefers_fresh_run and target != told) {
    :sets_aside(target)
  } else {
    stands
  }
}

// A ruling never leaves a driver beaten, or even level, with a last run that did as they were told.
// Nor does it make them drive again if they've won, or if their target is just what it was.
pub proof fn no_ruling_cheats_the_last_driver(heat: Heat, slot: Slot, score: Score, choice: Bool) {
  require heat.outcome() is not :open
  claim heat.told_target() is some(told)
    and heat.after_ruling(slot, score).last is some(last)
    and match heat.effect(slot, score, choice) {
      :leaves(outcome) => outcome == :won(:lower) or not told.is_met_by(last.score)
      :sets_aside(target) => target != told and not target.is_met_by(last.score)
    }
}

// The driver who is told a target wins the duel if, and only if, their last run meets it.
pub proof fn meeting_the_target_wins(heat: Heat, last: Run) {
  claim if heat.target() is some(target) and last.is_settled() {
    target.is_met_by(last.score) == (Heat { ..heat, last }.outcome() == :won(:lower))
  }
}

// Nobody gains by where the draw put them, since the same runs the other way round have the other
// winner.
pub proof fn neither_side_is_favored(heat: Heat) {
  spec swapped = Heat { first: heat.second, second: heat.first, third: heat.last, last: heat.third }
  claim (heat.outcome() == :won(:upper)) == (swapped.outcome() == :won(:lower))
}

// A winner never loses for having been more careful, however much time that cost them.
pub proof fn care_never_costs_a_duel(heat: Heat, slot: Slot, careful: Run, changed: Heat) {
  require heat.outcome() == :won(slot.side)
  require careful.is_settled() and careful.score.touches < (heat.run(slot)?.score.touches else 0)
  require every other: Slot {
    changed.run(other) == if other == slot { some(careful) } else { heat.run(other) }
  }

  claim changed.outcome() == :won(slot.side)
}
