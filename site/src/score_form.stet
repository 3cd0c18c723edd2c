// The fields in which a marshal enters or corrects a score, and a supervisor rules on one.
import calls
import editing { Draft }
import icons { Icon }
import ../../share/clock_text
import ../../share/heat { Run, Slot }
import ../../share/scoring { Score, did_not_finish, max_touches }
import ../../src/duels { Sheet }
import ./scoreboard { who_wins }

// What has been typed so far. `started` is when the stopwatch was started, while that's running.
// `wiped` is what each tap on "Did not finish" took the place of, with the latest last.
pub data TypedScore {
  time: Text = "",
  touches: Text = "0",
  started: Moment? = none,
  wiped: List<Wiped> = [],
}

// A device keeps a run by the shape of TypedScore, so these fields can't be shared with it. A list
// of TypedScore, or a record inside it, would lose the runs that are kept now (src/timing.tests).
pub data Wiped { time: Text, touches: Text, started: Moment? }

pub fn TypedScore.of(score: Score?) -> TypedScore {
  known = score else return TypedScore {}
  TypedScore { time: clock_text.write(known.time), touches: "{known.touches}" }
}

fn touch_count(typed: Str) -> scoring.Touches? { scoring.Touches.of(try typed.trim().to_int()) }

// A second tap has nothing to wipe, so one undo takes back both.
fn TypedScore.given_up(self) -> TypedScore {
  given_up = TypedScore { ..TypedScore.of(did_not_finish), wiped: @wiped }
  if self == given_up { return given_up }
  TypedScore {
    ..given_up,
    wiped: @wiped + [Wiped { time: @time, touches: @touches, started: @started }],
  }
}

// If there was no time or no clock to bring back, one that has been taken since isn't lost.
fn TypedScore.taken_back(self) -> TypedScore? {
  was = try @wiped.last()
  keeps_time = was.time.is_blank() and clock_text.read(@time) != did_not_finish.time
  TypedScore {
    time: if keeps_time { @time } else { was.time },
    touches: was.touches,
    started: was.started else @started,
    wiped: @wiped[..@wiped.size - 1],
  }
}

// Fails with a message that says what's wrong.
pub fn TypedScore.read(self) -> Score {
  // While the clock runs, the time in the field is from some earlier start.
  claim if succeeds { @started is none }

  if @started is not none {
    fail calls.invalid(
      "Not entered, as the clock was running. Stop it, or cancel it to keep the time above."
    )
  }

  time = clock_text.read(@time) else fail calls.invalid(
    "Enter a time such as 1:05.30 or 65.3, of under an hour.",
    field: "time",
  )
  touches = touch_count(@touches)
    else fail calls.invalid("Enter from 0 to {max_touches} touches.", field: "touches")
  Score { touches, time }
}

// The fields are tied to a Draft, so any that the person leaves alone follows the saved score.
pub view ScoreFields(edit draft: Draft<TypedScore>) {
  fn add_touches(count: Int) {
    so_far = touch_count(@draft.touches.text()) else 0
    @draft.touches.set("{(so_far + count).clamp(0, max_touches)}")
  }

  <div class="fields">
    <div>
      <label>
        "Time"
        <input
          name="time"
          inputmode="decimal"
          placeholder="Seconds"
          autocomplete="off"
          value={edit @draft.time}
        />
      </label>
    </div>
    <fieldset name="touches" class="stepper">
      <button type="button" aria-label="One touch fewer" on.click={add_touches(-1)}>
        <Icon name={icons.minus}/>
      </button>
      <label>
        "Cones touched"
        <input name="touches" inputmode="numeric" autocomplete="off" value={edit @draft.touches}/>
      </label>
      <button type="button" aria-label="One more touch" on.click={add_touches(1)}>
        <Icon name={icons.plus}/>
      </button>
    </fieldset>
  </div>
}

pub view DidNotFinishButton(edit draft: Draft<TypedScore>) {
  <button
    type="button"
    class="ghost end"
    on.click={@draft.set((@draft.value() else never).given_up())}
  >
    "Did not finish"
  </button>
}

pub view UndoButton(edit draft: Draft<TypedScore>) {
  if @draft.value()?.taken_back() is some(restored) {
    <button type="button" class="undo" on.click={@draft.set(restored)}>
      "Undo “Did not finish”"
    </button>
  }
}

// A slip is best caught before it's saved.
pub view Consequence(sheet: Sheet, slot: Slot, draft: Draft<TypedScore>) {
  if draft.value() is some(typed) and result_with(sheet, slot, typed) is some(result) {
    <p class="consequence">"With this score: {result}"</p>
  }
}

fn result_with(sheet: Sheet, slot: Slot, typed: TypedScore) -> Text? {
  score = typed.read() catch _ { return none }
  var heat = copy sheet.heat
  heat.set_run(slot, Run { score, status: :entered })
  if heat.last is none and sheet.withdrawn.has(:lower) {
    heat.last = Run { score: did_not_finish, status: :reviewed }
  }

  who_wins(sheet, heat)
}

// Returns none until what's typed is a score.
pub fn score_in(draft: Draft<TypedScore>) -> Score? {
  (try draft.value()).read() catch _ { return none }
}
