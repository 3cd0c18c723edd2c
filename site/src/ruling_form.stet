// A supervisor's ruling on a run. The form says what it would do, and the server holds it to that.
import calls
import editing { Draft }
import ../../share/heat { Effect }
import ../../share/wording
import ../../src/duel { Note }
import ../../src/duels { Offer, Sheet }
import ../../src/runs { Hearing }
import ./score_form { Consequence, DidNotFinishButton, ScoreFields, TypedScore, score_in }

pub view RulingForm(sheet: Sheet, offer: Offer, on.close) {
  // allow(unchecked-edit): `decision` stops a save over a change that the person hasn't been shown.
  var draft = Draft.of(TypedScore.of(offer.turn.run?.score))
  var prefers_fresh_run = false
  live slot = offer.turn.slot
  live change = if score_in(@draft) is some(score) {
    sheet.heat.target_change(@slot, score)
  } else {
    none
  }

  live is_last_forfeit = sheet.withdrawn.has(:lower)
  live effect = effect_with(@prefers_fresh_run)
  live has_choice = effect_with(true) != effect_with(false)
  live decision =
    calls.deciding_on(Hearing { turn: offer.turn, protests: offer.protests, effect: @effect })

  fn effect_with(choice: Bool) -> Effect {
    sheet.heat.effect(@slot, score_in(@draft) else return :leaves(:open), choice)
  }

  fn rule(typed: TypedScore, note: Note) {
    await Server.runs.review(@decision.seen, typed.read(), note, must_keep_target: @change is none)
    await on.close()
  }

  <form edits={edit @draft} key={@slot} on.submit={await rule(form)}>
    <ScoreFields draft={edit @draft}/>
    <div><label>"Your ruling" <textarea name="note"></textarea></label></div>
    <small class="muted">
      "Leave the score as it is to uphold it. Everyone can read your ruling."
      if sheet.heat.last is none {
        " Once the last run is entered, the first three can't be changed until it's settled."
      }
    </small>
    if @has_choice {
      <label>
        <input type="checkbox" checked={edit @prefers_fresh_run}/>
        "Set the last run aside, as it was driven to another target"
      </label>
    }
    if @effect is :sets_aside(target) {
      <p class="alert warning">
        "The last run would be set aside, and nobody would be through. "
        if @is_last_forfeit {
          "Once the target “{wording.target(target)}” is confirmed, {sheet.lower.name} would get a “Did not finish”."
        } else {
          "{sheet.lower.name} would drive it afresh, to the target “{wording.target(target)}”."
        }
      </p>
    } else {
      <Consequence sheet={sheet} slot={@slot} draft={@draft}/>
    }
    if @change is some(change) {
      <p class="alert warning">
        "This would change the target {wording.target_change(change)}. "
        if @is_last_forfeit {
          "That would have to be confirmed before the last run is recorded."
        } else {
          "The old one would be withdrawn, and {sheet.lower.name} would have to be told, and start "
          "the last run afresh."
        }
      </p>
    }
    <div class="row">
      <button class="primary">"Settle this run"</button>
      <button type="button" on.click={on.close()}>"Cancel"</button>
      <DidNotFinishButton draft={edit @draft}/>
    </div>
  </form>
}
