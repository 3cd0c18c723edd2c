// Scores, targets and results in a driver's words.
import ./clock_text
import ./heat { Heat, Run, TargetChange, Totals }
import ./scoring { Score, Target, Total, Touches, did_not_finish, max_touches }

pub fn touches(count: Int) -> Text { count.with_noun("touch", "touches") }

pub fn score(run: Score) -> Text {
  if run == did_not_finish { return "did not finish" }
  "{touches(run.touches)} in {clock_text.write(run.time)}"
}

// Each of these wins the duel, and nothing else does.
pub fn ways_to_win(target: Target) -> List<Text> {
  claim every run: Score {
    result.any(way => allows(way.bytes, run)) == target.is_met_by(run)
  }

  // The screens tell a driver that they can't win if this is empty.
  claim result.is_empty() == (target is :out_of_reach)

  match target {
    :out_of_reach => []
    :any_time(most) => [in_any_time(most)]
    :on_time(limit) if limit.touches == 0 => [against_the_clock(limit)]
    :on_time(limit) => [in_any_time(limit.touches - 1), against_the_clock(limit)]
  }
}

// The whole target on one line.
pub fn target(needed: Target) -> Text {
  if needed is :out_of_reach { "No run can win" } else { ways_to_win(needed).join("; or ") }
}

pub fn target_change(change: TargetChange) -> Text {
  "from “{target(change.from)}” to “{target(change.to)}”"
}

fn in_any_time(most: Touches) -> Text {
  claim as_understood(result.bytes) == some(Promise.up_to(most))

  if most == max_touches { return "Any run at all" }
  if most == 0 { "A clean run, in any time" } else { "{touches(most)} or fewer, in any time" }
}

fn against_the_clock(limit: Score) -> Text {
  claim as_understood(result.bytes) == some(Promise.exactly(limit.touches, limit.time))

  run = if limit.touches == 0 { "A clean run" } else { touches(limit.touches) }
  time = clock_text.write(limit.time)
  proof count_and_time_read_back(run.bytes, time.bytes)
  "{run}, in {time} or quicker"
}

// Completes a sentence that begins "Ann wins".
pub fn margin(winner: Total, loser: Total) -> Text {
  if winner.touches == loser.touches {
    return "on time, by {clock_text.write(loser.time - winner.time)}, with the touches level"
  }

  on_touches = "on touches, {winner.touches} to {loser.touches}"
  if winner.time > loser.time { "{on_touches}, despite the slower time" } else { on_touches }
}

// A result as the log gives it. `upper` and `lower` are the drivers' names.
pub fn logged_result(totals: Totals, upper: Str, lower: Str) -> Text {
  (of_upper, of_lower) = (total(totals.upper), total(totals.lower))
  if totals.upper.beats(totals.lower) { return "{upper} wins, by {of_upper} to {of_lower}" }
  if totals.lower.beats(totals.upper) { return "{lower} wins, by {of_lower} to {of_upper}" }
  "A dead heat, at {of_upper}"
}

fn total(both: Total) -> Text { "{touches(both.touches)} in {clock_text.write(both.time)}" }

// Why a press was stopped. The server says this, and so does a form that outlasted the renaming.
pub fn truck_renamed(new_name: Str) -> Text {
  "This run's truck is now called {new_name}. Check that it's the right one."
}

// ## What a target's words mean
// The claims read the words back, as a driver would, and share nothing with the code that writes
// them.

// A driver who goes by the words on their screen wins exactly when those say that they will.
pub proof fn doing_as_told_wins(heat: Heat, last: Run) {
  claim if heat.target() is some(target) and last.is_settled() {
    ways_to_win(target).any(way => allows(way.bytes, last.score))
      == (Heat { ..heat, last }.outcome() == :won(:lower))
  }
}

spec type Promise = up_to(touches: Int) | exactly(touches: Int, within: Int)

// Whether a driver who reads these words would take this run to be good enough.
spec fn allows(words: [u8], run: Score) -> Bool {
  match as_understood(words) {
    some(:up_to(most)) => run.touches <= most
    some(:exactly(count, within)) => run.touches == count and run.time <= within
    none => false
  }
}

spec fn as_understood(words: [u8]) -> Promise? {
  if words == "Any run at all" { return :up_to(max_touches) }
  if words == "A clean run, in any time" { return :up_to(0) }
  if words.strip_suffix(" or fewer, in any time") is some(count) {
    return :up_to(try count_in(count))
  }

  (count, some(rest)) = (try words.strip_suffix(" or quicker")).cut(',') else return none
  :exactly(try count_in(count), try clock_text.as_understood(try rest.strip_prefix(" in ")))
}

spec fn count_in(words: [u8]) -> Int? {
  if words == "A clean run" { return 0 }
  if words == "1 touch" { return 1 }
  parsed_int(try words.strip_suffix(" touches"))
}

proof fn count_and_time_read_back(count: [u8], time: [u8]) {
  require not count.has(',')
  claim if count_in(count) is some(number) and clock_text.as_understood(time) is some(within) {
    as_understood(count + ", in " + time + " or quicker") == some(Promise.exactly(number, within))
  }
}
