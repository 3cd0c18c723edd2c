// Scores, targets and results in a driver's words.
import ./clock_text
import ./scoring { Score, Target, Total, did_not_finish, max_touches }

pub fn touches(count: Int) -> Text { count.with_noun("touch", "touches") }

pub fn score(run: Score) -> Text {
  if run == did_not_finish { return "did not finish" }
  "{touches(run.touches)} in {clock_text.write(run.time)}"
}

// Each of these wins the duel, and nothing else does.
pub fn ways_to_win(target: Target) -> List<Text> {
  match target {
    :out_of_reach => []
    :any_time(most) => [in_any_time(most)]
    :on_time(limit) if limit.touches == 0 => [against_the_clock(limit)]
    :on_time(limit) => [in_any_time(limit.touches - 1), against_the_clock(limit)]
  }
}

fn in_any_time(most: Int) -> Text {
  if most == max_touches { return "Any run at all" }
  if most == 0 { "A clean run, in any time" } else { "{touches(most)} or fewer, in any time" }
}

fn against_the_clock(limit: Score) -> Text {
  run = if limit.touches == 0 { "A clean run" } else { touches(limit.touches) }
  "{run}, in {clock_text.write(limit.time)} or quicker"
}

// Completes a sentence that begins "Ann wins".
pub fn margin(winner: Total, loser: Total) -> Text {
  if winner.touches == loser.touches {
    return "on time, by {clock_text.write(loser.time - winner.time)}, with the touches level"
  }

  on_touches = "on touches, {winner.touches} to {loser.touches}"
  if winner.time > loser.time { "{on_touches}, despite the slower time" } else { on_touches }
}
