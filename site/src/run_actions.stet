// What someone can do to a run. The server says which of these to offer.
import calls { Seen }
import ../../src/duels { Offer, Sheet }
import ../../src/runs { Turn }
import ./entry_form { EntryForm }
import ./ruling_form { RulingForm }

type OpenForm = correction | review_request | protest | ruling

// Every button here passes the turn as it was shown. If someone else has changed it since, the
// press is stopped and the person is told.
pub view RunActions(sheet: Sheet, offer: Offer) {
  live decision = calls.deciding_on(offer.turn)
  live actions = offer.actions
  live status = offer.turn.run?.status
  live is_withdrawn = sheet.withdrawn.has(offer.turn.slot.side)
  live awaits_review = offer.turn.run is some(run) and run.awaits_review(@is_withdrawn)
  var open: OpenForm? = none

  if @actions.has(:enter) {
    <EntryForm sheet={sheet} seen={@decision.seen} on.close={}/>
  } else if @open == :correction and @actions.has(:correct) {
    <EntryForm sheet={sheet} seen={@decision.seen} on.close={@open = none}/>
  } else if @open == :review_request and @actions.has(:dispute) {
    <ReviewRequestForm seen={@decision.seen} on.close={@open = none}/>
  } else if @open == :protest and offer.may_protest {
    <ProtestForm turn={offer.turn} on.close={@open = none}/>
  } else if @open == :ruling and @actions.has(:review) {
    <RulingForm sheet={sheet} offer={offer} on.close={@open = none}/>
  } else if not @actions.is_empty() or offer.may_protest {
    <div class="row">
      if @actions.has(:accept) {
        <button
          class.primary={@status == :entered}
          on.click={await Server.runs.accept(@decision.seen)}
        >
          if @status == :disputed { "Accept it after all" } else { "Accept" }
        </button>
      }
      if @actions.has(:dispute) {
        <button on.click={@open = :review_request}>"Ask for a review"</button>
      }
      if offer.may_protest {
        <button class="small" on.click={@open = :protest}>"Protest"</button>
      }
      if @actions.has(:correct) {
        <button class="small" on.click={@open = :correction}>"Correct"</button>
      }
      if @actions.has(:review) {
        <button
          class={if @awaits_review or not offer.protests.is_empty() { "primary" } else { "small" }}
          on.click={@open = :ruling}
        >
          "Review"
        </button>
      }
    </div>
  }
}

view ReviewRequestForm(seen: Seen<Turn>, on.close) {
  <form
    on.submit={
      await Server.runs.ask_for_review(seen, form)
      on.close()
    }
  >
    <ReasonFields question="What's wrong with this entry?" on.cancel={on.close()}/>
  </form>
}

view ProtestForm(turn: Turn, on.close) {
  live decision = calls.deciding_on(turn)

  <form
    on.submit={
      await Server.runs.protest(@decision.seen, form)
      on.close()
    }
  >
    <p class="muted">"You can protest each run once."</p>
    <ReasonFields question="What's wrong with this run?" on.cancel={on.close()}/>
  </form>
}

view ReasonFields(question: Str, on.cancel) {
  <div><label>{question} <textarea name="reason" autofocus></textarea></label></div>
  <small class="muted">
    "Only you, and supervisors who aren't driving in this duel, can read this."
  </small>
  <div class="row">
    <button class="primary">"Send to a supervisor"</button>
    <button type="button" on.click={on.cancel()}>"Cancel"</button>
  </div>
}
