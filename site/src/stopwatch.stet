// A stopwatch for a marshal who has no other.
import editing { Draft }
import icons { Icon }
import ../../share/clock_text
import ./score_form { TypedScore }

// Stopping it fills in the time, and canceling it leaves that alone. Its start is in the draft too,
// so it runs on through a reload.
pub view Stopwatch(edit draft: Draft<TypedScore>) {
  live started = @draft.started.value()
  var shown = 0

  // The time comes from the clock and not from counting ticks, so it's right even if the phone
  // sleeps.
  fn elapsed() -> Int { max(0, (Clock.now() - (@started else return 0)).ms() / 10) }

  fn press() {
    if @started is none {
      @draft.started.set(Clock.now())
    } else {
      @draft.time.set(clock_text.write(elapsed()))
      @draft.started.set(none)
    }
  }

  task tick {
    run while @started is not none

    loop {
      @shown = elapsed()
      await sleep(70ms)
    }
  }

  <div class="clock">
    <button
      type="button"
      class="stopwatch"
      class.running={@started is not none}
      aria-label={if @started is none { "Start the clock" } else { "Stop the clock" }}
      on.click={press()}
    >
      <Icon name={icons.timer}/>
      if @started is none { "Start the clock" } else { "Stop at {clock_text.write(@shown)}" }
    </button>
    if @started is not none {
      <button type="button" on.click={@draft.started.set(none)}>"Cancel the clock"</button>
    }
  </div>
}
