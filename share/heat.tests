fn run(touches: Int, time: Int, status: Status = :accepted) -> Run {
  Run { score: Score { touches, time }, status }
}

// The upper driver has 3 touches in 2:00.00, and the lower has 1 in 0:55.00 so far.
fn three_runs() -> Heat {
  Heat { first: run(2, 5_800), second: run(1, 5_500), third: run(1, 6_200, :reviewed) }
}

test "the last run wins on touches, wins on time, ties or loses" {
  ending = three_runs()
  expect Heat { ..ending, last: run(1, 30_000) }.outcome() == :won(:lower)
  expect Heat { ..ending, last: run(2, 6_499) }.outcome() == :won(:lower)
  expect Heat { ..ending, last: run(2, 6_500) }.outcome() == :dead_heat
  expect Heat { ..ending, last: run(2, 6_501) }.outcome() == :won(:upper)
  expect Heat { ..ending, last: run(3, 100) }.outcome() == :won(:upper)
}

test "any one run that isn't settled keeps the heat open" {
  var heat = Heat { ..three_runs(), last: run(0, 5_000) }
  heat.set_run(each(Slot.all), run(1, 5_000, each(Status.entered, Status.disputed)))
  expect heat.outcome() == :open and heat.outcome_as_entered() == :won(:lower)
}

test "a hopeless duel still isn't decided before its last run" {
  heat = Heat { ..three_runs(), second: run(9, 5_500) }
  expect heat.target() == some(Target.out_of_reach) and heat.outcome() == :open
}

test "there's a target only while the last run is all that's left" {
  expect three_runs().target() == some(Target.on_time(Score { touches: 2, time: 6_499 }))
  expect Heat { ..three_runs(), third: run(1, 6_200, :disputed) }.target() is none
  expect Heat { ..three_runs(), last: run(0, 5_000, :entered) }.target() is none
  expect Heat {}.target() is none
}
