// What an official can do to a whole duel. The server says which of these to offer.
import calls
import widgets/dialog
import ../../src/finals { Final }
import ../../src/runs { NewTarget, Turn }

pub view ConfirmTargetButton(shown: NewTarget, driver: Str, is_withdrawn: Bool) {
  live decision = calls.deciding_on(shown)

  <div class="card stack">
    if is_withdrawn {
      <p>"{driver} has been withdrawn. Confirm this target, so that their run can be recorded."</p>
    } else {
      <p>"Has {driver} been told this target, and will they start afresh?"</p>
    }
    <button
      class="primary"
      on.click={
        await Server.runs.confirm_target(@decision.seen)
        Window.scroll_into_view("run-4")
      }
    >
      "Confirm the new target"
    </button>
  </div>
}

// `last` is the dead heat's last turn.
pub view RunOffButton(last: Turn) {
  live decision = calls.deciding_on(last)

  <button
    class="primary"
    on.click={
      await Server.runs.start_run_off(@decision.seen)
      Window.scroll_into_view("run-1")
    }
  >
    "Start the run-off"
  </button>
}

pub view DeclareButton(shown: Final) {
  live decision = calls.deciding_on(shown)

  <button
    class="primary"
    on.click={
      if await dialog.confirm(
        "Declare this result official?",
        detail: "After that it can't be protested or ruled on.",
        accept: "Declare it",
      ) {
        await Server.finals.declare(@decision.seen)
      }
    }
  >
    "Declare the result official"
  </button>
}
