// The duels that need the user, each with the next thing to do.
import ../../share/heat { Protest, Slot }
import ../../share/wording
import ../../src/agenda { Item }
import ./parts { TruckTag }

const shown_at_first = 6

pub view AgendaList(title: Str, items: List<Item>) {
  var shows_all = false
  live shown = if @shows_all { items.size } else { min(items.size, shown_at_first) }

  if not items.is_empty() {
    <div class="stack agenda" role="group" aria-label={title}>
      <h2>{title}</h2>
      <ul class="tiles">
        for item in items[..@shown] key (item.rodeo_id, item.number) { <AgendaCard item={item}/> }
      </ul>
      if @shown < items.size {
        <button class="ghost" on.click={@shows_all = true}>"Show all {items.size}"</button>
      }
    </div>
  }
}

view AgendaCard(item: Item) {
  <li class="card" class.urgent={item.cue.is_urgent()}>
    <small class="muted">"{item.rodeo.name} · {item.name}"</small>
    <h3><a href={address(item)}>"{item.upper} v {item.lower}"</a></h3>
    if item.is_under_protest { <span class="badge danger">"Under protest"</span> }
    if item.cue is :drive_last(_, true) {
      <p class="cue">"Your target has changed. Start afresh when the marshal tells you to."</p>
    }
    <p class="cue">{prompt(item)}</p>
    if item.cue is :drive_last(target, _) {
      for i, way in wording.ways_to_win(target) key i {
        <p class="cue way">
          if i > 0 { "or " } {way}
        </p>
      }
    }
    if item.is_under_protest and item.cue is :drive_last(_, _) {
      <p class="cue">"Wait until a supervisor has ruled on the protest."</p>
    }
    match item.cue {
      :drive(slot) | :enter(slot) => <TruckTag truck={slot.truck} details={item.rodeo}/>
      :drive_last(_, _) => <TruckTag truck={Slot.last.truck} details={item.rodeo}/>
      else => {}
    }
  </li>
}

// On a phone, the run that needs attention may be a long way down its screen.
fn address(item: Item) -> Href {
  match item.cue {
    :check_entry(slot, _) | :review(slot, _) | :enter(slot) =>
      "/rodeos/{item.rodeo_id}/duels/{item.number}#run-{slot.number}"
    :hear_protest(protest, may_rule) => "/rodeos/{item.rodeo_id}/duels/{item.number}#run-{if may_rule { protest.slot.number } else { Slot.last.number }}"
    else => "/rodeos/{item.rodeo_id}/duels/{item.number}"
  }
}

fn prompt(item: Item) -> Text {
  match item.cue {
    :check_entry(slot, score) => "Check your entry for run {slot.number}: {wording.score(score)}."
    :drive_last(:out_of_reach, _) => "You have the last run, though it can't win you the duel."
    :drive_last(_, _) => "You have the last run. To win, you need:"
    :drive(slot) => "You're up next, for run {slot.number}."
    :review(slot, true) => "{driver(item, slot)} has asked for a review of run {slot.number}."
    :review(slot, false) =>
      "{driver(item, slot)} has been withdrawn without answering run {slot.number}. Review it."
    :hear_protest(protest, true) => "{protested(item, protest)}."
    :hear_protest(protest, false) => "{protested(item, protest)}. Run 4 has to be settled first."
    :declare => "The final is decided. Declare the result official."
    :open_to_protest => "This result isn't official yet, so you can still protest it."
    :confirm_target if item.is_lower_withdrawn =>
      "The target has changed. Confirm it, so that run 4 is recorded for {item.lower}."
    :confirm_target =>
      "The target has changed. Tell {driver(item, :last)}, and confirm that you have."
    :start_run_off => "It's a dead heat. Start the run-off."
    :break_tie => "Both drivers have been withdrawn. Review a run to score one of them ahead."
    :enter(slot) => "Enter run {slot.number}, for {driver(item, slot)}."
    :wait_for_driver(slot) => "Waiting for {driver(item, slot)} to accept run {slot.number}."
    :wait_for_review(slot) => "Waiting for a supervisor to review run {slot.number}."
    :wait_for_protest => "Waiting for a supervisor to rule on a protest."
    :wait_for_confirmation if item.is_lower_withdrawn =>
      "Waiting for a marshal to confirm the new target."
    :wait_for_confirmation =>
      "Waiting for a marshal to tell {driver(item, :last)} their new target."
    :wait_for_run(slot) => "{driver(item, slot)} is up next, for run {slot.number}."
    :wait_for_run_off => "It's a dead heat. A marshal will start the run-off."
    :wait_for_tie_break => "Both drivers have been withdrawn. A supervisor will score one ahead."
  }
}

fn protested(item: Item, protest: Protest) -> Text {
  "{if protest.side is :upper { item.upper } else { item.lower }} has protested run {protest.slot.number}"
}

fn driver(item: Item, slot: Slot) -> Text {
  if slot.side is :upper { item.upper } else { item.lower }
}
