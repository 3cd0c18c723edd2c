const gone = Withdrawal { at: Moment.epoch() + 1h, by_id: "sue", note: "Called to the dock" }

// Ann and Bo's duel, with a run in each of the first slots, as these actions leave them.
fn after(actions: [Action], at: Moment = Moment.epoch()) -> Duel {
  var duel = Duel { upper: "ann", lower: "bo" }
  for i, action in actions {
    duel.take_step(
      Step { action, slot: Slot.all[i], score: Score { touches: 1, time: 6_000 } },
      "mo",
      at,
    )
  }

  duel
}

fn forfeits(duel: Duel, upper: Withdrawal? = none, lower: Withdrawal? = none) -> List<Int> {
  now = duel.with_forfeits(Withdrawals { upper, lower })
  Slot.all.filter(slot => now.heat.run(slot)?.is_forfeit == true).map(slot => slot.number)
}

test "a withdrawn driver's runs are each recorded in their turn" {
  expect forfeits(after([]), upper: gone) == [1]
  expect forfeits(after([]), lower: gone).is_empty()
  expect forfeits(after([:enter]), lower: gone) == [2]
  expect forfeits(after([:accept, :dispute]), upper: gone) == [3]
  expect forfeits(after([:accept, :accept, :accept]), lower: gone) == [4]
  expect forfeits(after([]), upper: gone, lower: gone) == [1, 2, 3, 4]
}

test "a last run isn't recorded while another is unsettled or protested, or its target is new" {
  expect forfeits(after([:accept, :enter, :accept]), lower: gone).is_empty()

  var duel = after([:accept, :accept, :accept])
  duel.add_protest(Protest { slot: :first, side: :upper }, "ann", Moment.epoch())
  expect forfeits(duel, lower: gone).is_empty()
  clean = Score { touches: 0, time: 6_000 }
  duel.take_step(Step { action: :review, slot: :first, score: clean }, "sue", Moment.epoch())
  expect forfeits(duel, lower: gone).is_empty()
  duel.confirm_target(duel.heat.target() else never, "mo", Moment.epoch())
  expect forfeits(duel, lower: gone) == [4]
}

test "a forfeit is logged at the withdrawal or at its turn, whichever came later" {
  (entered, expected) = each((30m, 1h), (2h, 2h))
  duel = after([:enter], Moment.epoch() + entered).with_forfeits(Withdrawals { lower: gone })
  expect duel.log[1..]
    == [Event { at: Moment.epoch() + expected, by_id: "sue", what: :forfeit(:second) }]
}
