// A stopwatch for a marshal who has no other.
import icons { Icon }
import ../../share/clock_text

// `on.stop` is given the time, in hundredths of a second.
pub view Stopwatch(on.stop: Int) {
  var started: Moment? = none
  var shown = 0

  // The time comes from the clock and not from counting ticks, so it's right even if the phone
  // sleeps.
  fn elapsed() -> Int { max(0, (Clock.now() - (@started else return 0)).ms() / 10) }

  fn press() {
    if @started is none {
      (@started, @shown) = (Clock.now(), 0)
    } else {
      on.stop(elapsed())
      @started = none
    }
  }

  task tick {
    run while @started is not none

    loop {
      await sleep(70ms)
      @shown = elapsed()
    }
  }

  <button
    type="button"
    class="stopwatch"
    class.running={@started is not none}
    aria-label={if @started is none { "Start the clock" } else { "Stop the clock" }}
    on.click={press()}
  >
    <Icon name={icons.timer}/>
    if @started is none { "Start the clock" } else { "Stop at {clock_text.write(@shown)}" }
  </button>
}
