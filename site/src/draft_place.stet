// Where a marshal's device keeps a run that hasn't been entered yet.
//
// A draft is named for its turn, including the truck's name, so that it never comes back for
// another truck. But a truck can be renamed while the form is open, and that mustn't lose a running
// clock:
// 1. If the form is still empty, it just moves to the new name.
// 2. If the marshal has begun, the draft keeps its old name, and a forwarding note is stored under
//    the new one. The form's `Seen` stops the next press, so that they check the truck.
// 3. After a reload, the form finds the draft by that note. Its `Seen` starts afresh and knows of
//    no renaming, so `take_warning` stops the first press instead.
//
// Devices already hold drafts and notes under these names, so don't change how they're spelled.
import ../../share/wording
import ../../src/runs { Turn }

// `name` is the draft's, and `truck_name` is the latest that the form has shown.
pub type DraftPlace { pub readonly name: Text, truck_name: Text, owes_warning: Bool }

// Call this as the form appears.
pub fn DraftPlace.find(turn: Turn) -> DraftPlace {
  name = forwarded_name(turn)
  DraftPlace { name, truck_name: turn.truck_name, owes_warning: name != own_name(turn) }
}

// Call this whenever the truck may have been renamed.
pub fn DraftPlace.follow(edit self, turn: Turn, is_begun: Bool) {
  if turn.truck_name == @truck_name { return }
  @truck_name = turn.truck_name
  if is_begun {
    _ = Storage.set(:unsent, note_key(turn), @name)
  } else {
    @name = forwarded_name(turn)
  }
}

// Returns the warning just once, so that the second press goes through.
pub fn DraftPlace.take_warning(edit self) -> Text? {
  if not @owes_warning { return none }
  @owes_warning = false
  wording.truck_renamed(@truck_name)
}

// A draft mustn't come back for another driver or truck, in a run-off, after the target has
// changed, or over someone's entry.
fn own_name(turn: Turn) -> Text {
  attempt = if turn.restarts == 0 { "entry" } else { "restart {turn.restarts}" }
  kind = if turn.run is none { attempt } else { "correction of {attempt}" }
  "{kind} {turn.run_offs} {turn.slot.name} {turn.driver_id} {turn.truck_name}"
}

fn forwarded_name(turn: Turn) -> Text { Storage.get(:unsent, note_key(turn)) else own_name(turn) }

fn note_key(turn: Turn) -> Text { "draft of {turn.rodeo_id} {turn.number} {own_name(turn)}" }
