// What someone can do to a run. The server says which of these to offer.
import calls { Seen }
import drafts
import editing { Draft }
import widgets/dialog
import ../../src/duels { Offer, Sheet }
import ../../src/finals { Final }
import ../../src/runs { NewTarget, Turn }
import ./ruling_form { RulingForm }
import ./score_form { Consequence, DidNotFinishButton, ScoreFields, TypedScore, UndoButton }
import ./stopwatch { Stopwatch }

type OpenForm = correction | objection | protest | ruling

// Every button here passes the turn as it was shown. If someone else has changed it since, the
// press is stopped and the person is told.
pub view RunActions(sheet: Sheet, offer: Offer) {
  live decision = calls.deciding_on(offer.turn)
  live actions = offer.actions
  live status = offer.turn.run?.status
  live is_withdrawn = sheet.withdrawn.has(offer.turn.slot.side)
  live awaits_review = offer.turn.run is some(run) and run.awaits_review(@is_withdrawn)
  var open: OpenForm? = none

  if @actions.has(:enter) {
    <EntryForm sheet={sheet} seen={@decision.seen} on.close={}/>
  } else if @open == :correction and @actions.has(:correct) {
    <EntryForm sheet={sheet} seen={@decision.seen} on.close={@open = none}/>
  } else if @open == :objection and @actions.has(:dispute) {
    <ObjectionForm seen={@decision.seen} on.close={@open = none}/>
  } else if @open == :protest and offer.may_protest {
    <ProtestForm turn={offer.turn} on.close={@open = none}/>
  } else if @open == :ruling and @actions.has(:review) {
    <RulingForm sheet={sheet} offer={offer} on.close={@open = none}/>
  } else if not @actions.is_empty() or offer.may_protest {
    <div class="row">
      if @actions.has(:accept) {
        <button
          class.primary={@status == :entered}
          on.click={await Server.runs.accept(@decision.seen)}
        >
          if @status == :disputed { "Accept it after all" } else { "Accept" }
        </button>
      }
      if @actions.has(:dispute) {
        <button on.click={@open = :objection}>"Ask for a review"</button>
      }
      if offer.may_protest {
        <button class="small" on.click={@open = :protest}>"Protest"</button>
      }
      if @actions.has(:correct) {
        <button class="small" on.click={@open = :correction}>"Correct"</button>
      }
      if @actions.has(:review) {
        <button
          class={if @awaits_review or not offer.protests.is_empty() { "primary" } else { "small" }}
          on.click={@open = :ruling}
        >
          "Review"
        </button>
      }
    </div>
  }
}

view EntryForm(sheet: Sheet, seen: Seen<Turn>, on.close) {
  // allow(unchecked-edit): `seen` stops a save over a change that the person hasn't been shown.
  var draft = Draft.of(TypedScore.of(seen.value.run?.score))
  live is_new = seen.value.run is none

  // This isn't live, since a new name would empty the form, and stop a clock that's running.
  var kept_as = find_draft(seen.value)
  var truck_name = copy seen.value.truck_name

  // `seen` only knows of a renaming since this form appeared.
  var was_renamed_earlier = find_draft(seen.value) != draft_name(seen.value)

  // An empty form moves to the truck's new name, and any other leaves word of where it's kept.
  task follow_truck {
    restart on seen.value.truck_name

    if seen.value.truck_name == @truck_name { return }
    @truck_name = seen.value.truck_name
    if @draft.value() == TypedScore.of(seen.value.run?.score) {
      @kept_as = find_draft(seen.value)
    } else {
      _ = Storage.set(:unsent, forwarding_key(seen.value), @kept_as)
    }
  }

  fn enter(typed: TypedScore) {
    score = typed.read()
    if @was_renamed_earlier {
      @was_renamed_earlier = false
      fail calls.invalid(
        "This run's truck is now called {@truck_name}. Check that it's the right one."
      )
    }

    await Server.runs.enter(seen, score)
  }

  <form
    edits={edit @draft}
    key={seen.value.slot}
    on.submit={
      await enter(form)
      form.reset()
      on.close()
    }
  >
    if @is_new {
      <UndoButton draft={edit @draft}/>
      <Stopwatch draft={edit @draft}/>
    }
    <ScoreFields draft={edit @draft}/>
    <Consequence sheet={sheet} slot={seen.value.slot} draft={@draft}/>
    // A run can't be timed twice, so what's been made of it is kept on the device until it's saved.
    <drafts.Autosave name={@kept_as}/>
    <div class="row">
      <button class="primary">
        if @is_new { "Enter run" } else { "Save correction" }
      </button>
      if not @is_new {
        <button
          type="button"
          on.click={
            form.reset()
            on.close()
          }
        >
          "Cancel"
        </button>
      }
      <DidNotFinishButton draft={edit @draft}/>
    </div>
  </form>
}

// A draft mustn't come back for another driver or truck, in a run-off, after the target has
// changed, or over someone's entry.
fn draft_name(turn: Turn) -> Text {
  attempt = if turn.restarts == 0 { "entry" } else { "restart {turn.restarts}" }
  kind = if turn.run is none { attempt } else { "correction of {attempt}" }
  "{kind} {turn.run_offs} {turn.slot.name} {turn.driver_id} {turn.truck_name}"
}

// If the truck was renamed in front of someone who had begun, their draft still has its old name.
fn find_draft(turn: Turn) -> Text {
  Storage.get(:unsent, forwarding_key(turn)) else draft_name(turn)
}

fn forwarding_key(turn: Turn) -> Text {
  "draft of {turn.rodeo_id} {turn.number} {draft_name(turn)}"
}

view ObjectionForm(seen: Seen<Turn>, on.close) {
  <form
    on.submit={
      await Server.runs.ask_for_review(seen, form)
      on.close()
    }
  >
    <ReasonFields question="What's wrong with this entry?" on.cancel={on.close()}/>
  </form>
}

view ProtestForm(turn: Turn, on.close) {
  live decision = calls.deciding_on(turn)

  <form
    on.submit={
      await Server.runs.protest(@decision.seen, form)
      on.close()
    }
  >
    <p class="muted">"You can protest each run once."</p>
    <ReasonFields question="What's wrong with this run?" on.cancel={on.close()}/>
  </form>
}

view ReasonFields(question: Str, on.cancel) {
  <div><label>{question} <textarea name="reason" autofocus></textarea></label></div>
  <small class="muted">
    "Only you, and supervisors who aren't driving in this duel, can read this."
  </small>
  <div class="row">
    <button class="primary">"Send to a supervisor"</button>
    <button type="button" on.click={on.cancel()}>"Cancel"</button>
  </div>
}

pub view ConfirmTargetButton(shown: NewTarget, driver: Str, is_withdrawn: Bool) {
  live decision = calls.deciding_on(shown)

  <div class="card stack">
    if is_withdrawn {
      <p>"{driver} has been withdrawn. Confirm this target, so that their run can be recorded."</p>
    } else {
      <p>"Has {driver} been told this target, and will they start afresh?"</p>
    }
    <button
      class="primary"
      on.click={
        await Server.runs.confirm_target(@decision.seen)
        Window.scroll_into_view("run-4")
      }
    >
      "Confirm the new target"
    </button>
  </div>
}

// `last` is the dead heat's last turn.
pub view RunOffButton(last: Turn) {
  live decision = calls.deciding_on(last)

  <button
    class="primary"
    on.click={
      await Server.runs.start_run_off(@decision.seen)
      Window.scroll_into_view("run-1")
    }
  >
    "Start the run-off"
  </button>
}

pub view DeclareButton(shown: Final) {
  live decision = calls.deciding_on(shown)

  <button
    class="primary"
    on.click={
      if await dialog.confirm(
        "Declare this result official?",
        detail: "After that it can't be protested or ruled on.",
        accept: "Declare it",
      ) {
        await Server.finals.declare(@decision.seen)
      }
    }
  >
    "Declare the result official"
  </button>
}
