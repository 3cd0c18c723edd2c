fn run(touches: Int, time: Int, status: Status = :accepted) -> Run {
  Run { score: Score { touches, time }, status }
}

// The upper driver has 3 touches in 2:00.00, and the lower has 1 in 0:55.00 so far.
fn three_runs() -> Heat {
  Heat { first: run(2, 5_800), second: run(1, 5_500), third: run(1, 6_200, :reviewed) }
}

test "the last run wins on touches, wins on time, ties or loses" {
  ending = three_runs()
  expect Heat { ..ending, last: run(1, 30_000) }.outcome() == :won(:lower)
  expect Heat { ..ending, last: run(2, 6_499) }.outcome() == :won(:lower)
  expect Heat { ..ending, last: run(2, 6_500) }.outcome() == :dead_heat
  expect Heat { ..ending, last: run(2, 6_501) }.outcome() == :won(:upper)
  expect Heat { ..ending, last: run(3, 100) }.outcome() == :won(:upper)
}

test "any one run that isn't settled keeps the heat open" {
  var heat = Heat { ..three_runs(), last: run(0, 5_000) }
  heat.set_run(each(Slot.all), run(1, 5_000, each(Status.entered, Status.disputed)))
  expect heat.outcome() == :open and heat.outcome_as_entered() == :won(:lower)
}

test "a hopeless duel still isn't decided before its last run" {
  heat = Heat { ..three_runs(), second: run(9, 5_500) }
  expect heat.target() == some(Target.out_of_reach) and heat.outcome() == :open
}

test "there's a target only while the last run is all that's left" {
  expect three_runs().target() == some(Target.on_time(Score { touches: 2, time: 6_499 }))
  expect Heat { ..three_runs(), third: run(1, 6_200, :disputed) }.target() is none
  expect Heat { ..three_runs(), last: run(0, 5_000, :entered) }.target() is none
  expect Heat {}.target() is none
}

// ## Rulings on four settled runs

// The lower driver is told "A clean run, in 1:00.99 or quicker".
fn ending_in(last: Run) -> Heat {
  Heat { first: run(0, 6_000), second: run(0, 7_000), third: run(0, 7_100), last }
}

fn clean(time: Int) -> Score { Score { touches: 0, time } }

test "a last run that wins stands, whatever the supervisor would prefer" {
  expect ending_in(run(0, 5_000)).effect(:third, clean(6_500), each(true, false))
    == :leaves(:won(:lower))
  expect ending_in(run(1, 5_500)).effect(:first, Score { touches: 1, time: 6_000 }, true)
    == :leaves(:won(:lower))
}

test "a last run that did as it was told is set aside, if it would lose or only draw level" {
  expect ending_in(run(0, each(5_500, 6_000, 6_099))).effect(:third, clean(6_500), false)
    == :sets_aside(:on_time(clean(5_499)))
}

test "a last run that missed its target is only set aside by choice, and if the target has moved" {
  (missed, touched) = (ending_in(run(2, 5_500)), Score { touches: 1, time: 6_000 })
  expect missed.effect(:first, touched, false) == :leaves(:won(:upper))
  expect missed.effect(:first, touched, true)
    == :sets_aside(:on_time(Score { touches: 1, time: 6_099 }))
  expect missed.effect(:first, clean(6_000), true) == :leaves(:won(:upper))
  expect missed.effect(:last, clean(6_100), true) == :leaves(:dead_heat)
}

test "a second ruling goes by the target that was told, and not by the first ruling's" {
  heat = Heat { ..ending_in(run(0, 5_000)), third: run(0, 6_500), told: :on_time(clean(6_099)) }
  expect heat.effect(:last, clean(5_800), false) == :sets_aside(:on_time(clean(5_499)))
  expect heat.effect(:last, clean(6_100), false) == :leaves(:won(:upper))
}

test "a ruling that settles the last run never sets it aside" {
  expect ending_in(run(0, 5_000, :disputed)).effect(:last, clean(6_200), true)
    == :leaves(:won(:upper))
}
