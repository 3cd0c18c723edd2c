// The form in which a marshal enters or corrects a run.
import calls { Seen }
import drafts
import editing { Draft }
import ../../src/duels { Sheet }
import ../../src/runs { Turn }
import ./draft_place { DraftPlace }
import ./score_form { Consequence, DidNotFinishButton, ScoreFields, TypedScore, UndoButton }
import ./stopwatch { Stopwatch }

pub view EntryForm(sheet: Sheet, seen: Seen<Turn>, on.close) {
  // allow(unchecked-edit): `seen` stops a save over a change that the person hasn't been shown.
  var draft = Draft.of(TypedScore.of(seen.value.run?.score))
  live is_new = seen.value.run is none

  // This isn't live, since a new name would empty the form, and stop a clock that's running.
  var place = DraftPlace.find(seen.value)

  task follow_truck {
    restart on seen.value.truck_name

    @place.follow(seen.value, is_begun: @draft.value() != TypedScore.of(seen.value.run?.score))
  }

  fn enter(typed: TypedScore) {
    score = typed.read()
    if @place.take_warning() is some(warning) { fail calls.invalid(warning) }
    await Server.runs.enter(seen, score)
  }

  <form
    edits={edit @draft}
    key={seen.value.slot}
    on.submit={
      await enter(form)
      form.reset()
      on.close()
    }
  >
    if @is_new {
      <UndoButton draft={edit @draft}/>
      <Stopwatch draft={edit @draft}/>
    }
    <ScoreFields draft={edit @draft}/>
    <Consequence sheet={sheet} slot={seen.value.slot} draft={@draft}/>
    // A run can't be timed twice, so what's been made of it is kept on the device until it's saved.
    <drafts.Autosave name={@place.name}/>
    <div class="row">
      <button class="primary">
        if @is_new { "Enter run" } else { "Save correction" }
      </button>
      if not @is_new {
        <button
          type="button"
          on.click={
            form.reset()
            on.close()
          }
        >
          "Cancel"
        </button>
      }
      <DidNotFinishButton draft={edit @draft}/>
    </div>
  </form>
}
