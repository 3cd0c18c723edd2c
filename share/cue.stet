// What a home screen says about a duel.
import ./heat { Protest, Slot }
import ./scoring { Score, Target }

// The most pressing thing about a duel, for one person.
pub type Cue =
  | check_entry(Slot, Score)
  | drive_last(target: Target, has_changed: Bool)
  | drive(Slot)
  | review(slot: Slot, is_requested: Bool)
  | hear_protest(protest: Protest, may_rule: Bool)
  | declare
  | open_to_protest
  | confirm_target
  | start_run_off
  | break_tie
  | enter(Slot)
  | wait_for_driver(Slot)
  | wait_for_review(Slot)
  | wait_for_protest
  | wait_for_confirmation
  | wait_for_run(Slot)
  | wait_for_run_off
  | wait_for_tie_break

// Whether the rodeo waits for this official's decision. The list is sorted by this.
pub fn Cue.holds_up_rodeo(self) -> Bool {
  self is :review(_, _) | :hear_protest(_, _) | :confirm_target | :break_tie | :declare
}

// Whether its card stands out. A driver's own turn does too, but needs no sorting for that, since
// their own duels come first anyway.
pub fn Cue.is_urgent(self) -> Bool {
  @holds_up_rodeo() or self is :check_entry(_, _) | :drive(_) | :drive_last(_, _)
}
