// One of a duel's four runs.
import ../../share/clock_text
import ../../share/heat { Protest, Slot, Status }
import ../../share/scoring { Score, did_not_finish }
import ../../share/wording
import ../../src/duels { Offer, Sheet }
import ./parts { Touches, TruckTag, WithdrawnTag }
import ./run_actions { RunActions }
import ./scoreboard { driver_name }

pub view RunCard(sheet: Sheet, offer: Offer) {
  live slot = offer.turn.slot
  live is_withdrawn = sheet.withdrawn.has(@slot.side)
  live is_next = offer.actions.has(:enter) or (sheet.heat.up_next() == @slot and not @is_withdrawn)

  <article
    class="card run"
    id="run-{@slot.number}"
    class.next={@is_next}
    class.entering={offer.actions.has(:enter)}
    class.to-come={offer.turn.run is none}
  >
    <div class="row">
      <h3><small>"Run {@slot.number} "</small>{driver_name(sheet, @slot.side)}</h3>
      if @is_withdrawn { <WithdrawnTag/> }
      <span class="end"><TruckTag truck={@slot.truck} details={sheet.rodeo}/></span>
    </div>
    <div class="row state">
      if offer.turn.run is some(run) {
        <RunScore score={run.score}/>
        badge = badge_for(run.status, run.awaits_review(@is_withdrawn))
        <span class="badge end {badge.tone}">{badge.label}</span>
      } else if offer.actions.has(:enter) and sheet.hold_up is some(why) {
        <p class="hold-up" role="alert"><b>"This run has to wait "</b><span>{why}</span></p>
      } else if offer.actions.has(:enter) and sheet.withdrawn.first() is some(side) {
        // On a phone, this form may have just taken the place of the withdrawn driver's.
        <p><b>"{driver_name(sheet, side)} has been withdrawn. "</b>"This run is up next."</p>
      } else {
        <p class="muted">
          if @is_withdrawn {
            "This will be recorded as “Did not finish” in its turn."
          } else if @is_next {
            {sheet.hold_up else "Up next"}
          } else if sheet.heat.awaits_confirmation {
            "The target has changed, so this run waits until that's confirmed above."
          } else {
            "Still to come"
          }
        </p>
      }
    </div>
    if offer.turn.run?.status == :disputed and latest_reason(sheet, @slot) is some(reason) {
      <q>{reason}</q>
    }
    for protest in offer.protests key protest.side {
      <p class="protest">
        <b>"Under protest by {driver_name(sheet, protest.side)} "</b>
        if reason_for(sheet, protest) is some(reason) { <q>{reason}</q> }
      </p>
    }
    // What's half typed for one run mustn't carry over to a run-off, a new draw or a fresh start.
    <RunActions
      key={(offer.turn.run_offs, offer.turn.driver_id, offer.turn.restarts)}
      sheet={sheet}
      offer={offer}
    />
  </article>
}

fn latest_reason(sheet: Sheet, slot: Slot) -> Text? {
  sheet.log.last_where(line => line.what is :step(step) and step.slot == slot)?.reason
}

fn reason_for(sheet: Sheet, protest: Protest) -> Text? {
  sheet.log.last_where(line => line.what == :protest(protest))?.reason
}

view RunScore(score: Score) {
  if score == did_not_finish {
    <p class="score">
      "Did not finish "
      <small>"counts as {wording.touches(score.touches)} and {clock_text.write(score.time)}"</small>
    </p>
  } else {
    <p class="score">
      <Touches count={score.touches}/><span>" {clock_text.write(score.time)}"</span>
    </p>
  }
}

table Badge      | label: Str                 | tone: Literal {
  for_driver     | "Waiting for the driver"   | "warning"
  for_supervisor | "Waiting for a supervisor" | "danger"
  accepted       | "Accepted"                 | "success"
  reviewed       | "Reviewed"                 | "success"
}

table badge_for(status: Status, awaits_review: Bool) -> Badge {
  :accepted | _     => :accepted
  :reviewed | _     => :reviewed
  _         | true  => :for_supervisor
  _         | false => :for_driver
}
