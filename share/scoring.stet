// How runs are scored and compared. Every time is in hundredths of a second.

pub const max_touches = 99
pub const max_time = 359_999  // 59:59.99

pub type Touches = Int where 0 <= it <= max_touches, "Enter from 0 to 99 touches."
pub type RunTime = Int where 1 <= it <= max_time, "Enter a time from 0.01 to 59:59.99."

// One run's result.
pub data Score { touches: Touches, time: RunTime }

// A run that isn't finished gets the worst score that there is.
pub const did_not_finish = Score { touches: max_touches, time: max_time }

// A driver's two runs, added up.
pub data Total {
  touches: Int where 0 <= it <= 2 * max_touches,
  time: Int where 2 <= it <= 2 * max_time,
}

pub fn total(one: Score, other: Score) -> Total {
  claim result.touches == one.touches + other.touches and result.time == one.time + other.time

  Total { touches: one.touches + other.touches, time: one.time + other.time }
}

pub fn Total.beats(self, rival: Total) -> Bool {
  // Fewer touches always wins, whatever the times.
  claim if @touches < rival.touches { result }

  // No time is quick enough to make up for a touch.
  claim if @touches > rival.touches { not result }

  // Time only breaks a tie.
  claim if @touches == rival.touches { result == (@time < rival.time) }

  (@touches, @time) < (rival.touches, rival.time)
}

// What the last run of a duel has to be for its driver to win.
pub type Target =
  | out_of_reach
  | any_time(Touches)  // This many touches or fewer wins, however long it takes.
  | on_time(Score)     // Fewer touches wins in any time, and this many wins in this time or less.

// `so_far` is the driver's first run.
pub fn target(so_far: Score, rival: Total) -> Target {
  spare_touches = rival.touches - so_far.touches
  spare_time = rival.time - so_far.time - 1  // A level time doesn't win.
  if spare_touches < 0 { return :out_of_reach }
  if spare_touches > max_touches { return :any_time(max_touches) }
  if spare_time >= max_time { return :any_time(spare_touches) }
  if spare_time >= 1 {
    return :on_time(Score { touches: spare_touches, time: spare_time })
  }

  // The rival's time can't be beaten, so level touches won't do.
  if spare_touches == 0 { :out_of_reach } else { :any_time(spare_touches - 1) }
}

// What a Target means, as it's told to the driver.
pub spec fn Target.is_met_by(self, run: Score) -> Bool {
  match self {
    :out_of_reach => false
    :any_time(touches) => run.touches <= touches
    :on_time(limit) =>
      run.touches < limit.touches or (run.touches == limit.touches and run.time <= limit.time)
  }
}

pub fn Target.allows(self, run: Score) -> Bool {
  claim result == @is_met_by(run)

  match self {
    :out_of_reach => false
    :any_time(touches) => run.touches <= touches
    :on_time(limit) => (run.touches, run.time) <= (limit.touches, limit.time)
  }
}

// Every run that meets the target wins, and no other does.
pub proof fn target_is_exact(so_far: Score, rival: Total, last: Score) {
  claim target(so_far, rival).is_met_by(last) == total(so_far, last).beats(rival)
}
