fn run(touches: Touches, time: RunTime) -> Score { Score { touches, time } }

test "a slow clean driver beats a quick one who touched a cone" {
  (careful, quick) = (total(run(0, 30_000), run(0, 30_000)), total(run(0, 900), run(1, 900)))
  expect careful.beats(quick) and not quick.beats(careful)
}

test "time breaks a tie, down to a hundredth" {
  (ann, bo) = (total(run(2, 6_000), run(0, 6_000)), total(run(1, 5_000), run(1, 7_001)))
  expect ann.beats(bo) and not bo.beats(ann) and not ann.beats(ann)
}

test "the target for each way that a duel can stand" {
  rival = Total { touches: 3, time: 12_000 }
  expect target(run(1, 5_500), rival) == :on_time(run(2, 6_499))
  expect target(run(3, 5_500), rival) == :on_time(run(0, 6_499))
  expect target(run(4, 100), rival) == :out_of_reach

  // The first run has used up the time, or has left only enough for a dead heat.
  expect target(run(1, each(11_999, 12_000, 20_000)), rival) == :any_time(1)
  expect target(run(3, each(11_999, 12_000, 20_000)), rival) == :out_of_reach
  expect target(run(1, 11_998), rival) == :on_time(run(2, 1))
}

test "the target against a driver who didn't finish" {
  expect target(run(2, 5_000), total(did_not_finish, run(1, 6_000))) == :any_time(98)
  expect target(run(2, 5_000), total(did_not_finish, did_not_finish)) == :any_time(99)
}
