// These scenes call the server directly, as anyone could.
import calls { Edit }
import tasks
import server/scenarios { kill, start }
import ../share/bracket { max_drivers }
import ../share/heat { Heat, Status }
import ./lineup { seen_seeding }
import ./main { play }
import ./people { invited }
import ./yard { Yard, drawn, numbered_drivers, race, score }
import ./rodeos { RodeoStage, rename_trucks }
import ./standings

with scenarios

test "the careful driver advances, once the fourth run is accepted and no sooner" {
  play(() => {
    yard = drawn(["ann", "bo", "cy"])
    yard.drive([(0, "40"), (0, "2:00"), (1, "40")], number: 3)
    yard.enter(:last, 0, "2:00", number: 3)
    expect yard.sheet(1) fails e and e.message == "That duel isn't in the bracket yet."
    yard.accept(:last, number: 3)
    expect yard.sheet(1).upper.name == "ann" and yard.sheet(1).lower.name == "cy"
  })
}

test "accepting an entry that the marshal has since changed is refused, even if it's changed back" {
  play(() => {
    yard = drawn(["ann", "bo"])
    yard.enter(:first, 0, "50")
    seen = yard.seen(:first)
    yard.enter(:first, 2, "50")
    if each(true, false) { yard.enter(:first, 0, "50") }

    changed = "The marshal has changed this entry since you saw it. Check it again."
    expect yard.driver("ann").send(Server.runs.accept(seen)) fails e and e.message == changed
    expect yard.driver("ann").send(Server.runs.ask_for_review(seen, "No.")) fails e
      and e.message == changed
    expect yard.sheet().heat.first?.status == :entered
  })
}

test "saving an entry unchanged doesn't stop its driver from accepting it" {
  play(() => {
    yard = drawn(["ann", "bo"])
    yard.enter(:first, 0, "50")
    seen = yard.seen(:first)
    yard.enter(:first, 0, "50")
    yard.driver("ann").send(Server.runs.accept(seen))
  })
}

test "a review holds the duel up, and the supervisor's score decides it" {
  play(() => {
    yard = drawn(["ann", "bo"])
    yard.drive([(1, "50"), (0, "55"), (0, "50")])
    yard.enter(:last, 2, "40")
    yard.driver("bo").send(Server.runs.ask_for_review(yard.seen(:last), "It was one cone."))
    expect yard.enter(:last, 3, "40") fails e and e.message.contains("waiting for a supervisor")
    expect yard.sheet().heat.outcome() == :open

    yard.boss.send(yard.ruling(:last, score(1, "40")))
    expect yard.sheet().heat.outcome() == :won(:lower)
    yard.declare()
    expect yard.rule(:last, 2, "40") fails e and e.message.contains("This result is official")
  })
}

test "a ruling from an old screen doesn't overwrite what the supervisor never saw" {
  play(() => {
    yard = drawn(["ann", "bo"])
    yard.enter(:first, 0, "50")
    ruling = yard.ruling(:first, score(0, "50"))
    match each(Action.correct, Action.accept, Action.review) {
      :correct => yard.enter(:first, 3, "50")
      :accept => yard.accept(:first)
      else => yard.rule(:first, 3, "50")
    }

    unseen = yard.sheet()
    expect yard.boss.send(ruling) fails e and e.code == "changed_elsewhere"
    expect yard.sheet() == unseen
  })
}

test "runs are entered in order, and the last waits for the rest to be settled" {
  play(() => {
    yard = drawn(["ann", "bo"])
    expect yard.enter(:second, 0, "50") fails e and e.message.contains("An earlier run")
    yard.drive([(0, "50"), (0, "50")])
    yard.enter(:third, 0, "50")
    expect yard.enter(:last, 0, "50") fails e and e.message.contains("The last run waits")
  })
}

// Ann has 1 touch in all, so Bo is told that a clean run wins in any time.
test "a driver who did what they were told wins, since no ruling can move their target meanwhile" {
  play(() => {
    yard = drawn(["ann", "bo"])
    yard.drive([(1, "50"), (0, "45"), (0, "50")])
    ruling = yard.ruling(:first, score(0, "50"))
    yard.enter(:last, 0, "60")

    expect yard.boss.send(ruling) fails e and e.message.contains("the first three can't change")
    yard.accept(:last)
    expect yard.sheet().heat.outcome() == :won(:lower)
  })
}

test "a slip that the target shows up can be put right before the last run" {
  play(() => {
    yard = drawn(["ann", "bo"])
    yard.drive([(0, "60.0"), (0, "70.0"), (0, "7.10")])
    expect yard.sheet().heat.target() == some(:out_of_reach)
    yard.boss.send(yard.ruling(:third, score(0, "71.0")))
    expect yard.sheet().heat.target() == some(:on_time(score(0, "60.99")))
  })
}

test "only an official outside the duel confirms a target, and only the one that stands" {
  play(() => {
    yard = drawn(["ann", "bo"])
    yard.drive([(0, "60.0"), (0, "70.0"), (0, "7.10")])
    yard.rule(:third, 0, "71.0")
    shown = yard.seen_target()
    yard.rule(:third, 0, "72.0")
    expect shown.value.target == :on_time(score(0, "1:00.99"))
    expect yard.marshal.send(Server.runs.confirm_target(shown)) fails e
      and e.message.contains("The target has changed since you saw it")

    confirming = Server.runs.confirm_target(yard.seen_target())
    for name in ["ann", "bo"] { yard.give_role(name, :marshal) }
    for person in [yard.driver("ann"), yard.driver("bo"), invited("cy").0] {
      expect person.send(confirming) fails e and e.kind is :forbidden
    }

    kill()
    start([])
    expect yard.enter(:last, 0, "61") fails e and e.message.contains("First confirm")
    yard.marshal.send(confirming)
    expect yard.boss.send(confirming) fails e and e.message.contains("no new target to confirm")
    expect yard.sheet().log.last()?.what == some(:confirmed(:on_time(score(0, "1:01.99"))))
    yard.enter(:last, 0, "61")
  })
}

test "a dead heat advances nobody, and its run-off starts from nothing" {
  play(() => {
    yard = drawn(["ann", "bo"])
    before_any = yard.seen(:first)
    yard.drive([(1, "50"), (0, "52"), (0, "51"), (1, "49")])
    expect yard.sheet().heat.outcome() == :dead_heat
    run_off = Server.runs.start_run_off(yard.seen(:last))
    expect yard.driver("ann").send(run_off) fails e and e.kind is :forbidden
    yard.marshal.send(run_off)
    expect yard.marshal.send(run_off) fails e and e.message.contains("isn't a dead heat")

    expect yard.marshal.send(Server.runs.enter(before_any, score(1, "50"))) fails e
      and e.message.contains("A run-off has started")
    yard.drive([(0, "50"), (0, "50"), (0, "50"), (0, "50.01")])
    expect yard.sheet().heat.outcome() == :won(:upper)
  })
}

test "a screen from one dead heat can't clear the next, even if its runs were just the same" {
  play(() => {
    yard = drawn(["ann", "bo"])
    level = [(0, "50"), (0, "50"), (0, "50"), (0, "50")]
    yard.drive(level)
    run_off = Server.runs.start_run_off(yard.seen(:last))
    yard.marshal.send(run_off)
    yard.drive(level)
    expect yard.marshal.send(run_off) fails e and e.code == "changed_elsewhere"
    expect yard.sheet().run_offs == 1 and yard.sheet().heat.outcome() == :dead_heat
  })
}

test "a marshal's screen from before a new draw can't score the wrong driver" {
  play(() => {
    yard = drawn(["ann", "bo"])
    seen = yard.seen(:first)
    yard.boss.send(Server.lineup.undo_draw(seen_seeding(yard.id)))
    yard.boss.send(Server.lineup.move(yard.id, seen.value.driver_id, none))
    lineup.draw(yard.id)
    expect yard.marshal.send(Server.runs.enter(seen, score(0, "50"))) fails e
      and e.message == "The draw has changed since you saw this duel."
  })
}

// What can happen before the last run. The marshal's presses go by their latest look at the screen.
type Move = rule_quick | rule_slow | rule_touched | look | confirm | enter
type Moves = List<Move> where it.size <= 12

// Ann's first run has a touch, and Bo's is clean but slow, so her second run's time doesn't matter.
// If that one has a touch too, he can afford one.
test "whatever the order, a last run is entered just if its target is the one that's been told" (
  moves: Moves,
) {
  set_time_limit(5m)
  play(() => {
    yard = drawn(["ann", "bo"])
    yard.drive([(1, "30"), (0, "70"), (0, "30")])
    var (turn, target) = (yard.seen(:last), yard.seen_target())
    var may_touch = 0, is_told = true, has_seen = true, is_entered = false
    for move in moves {
      match move {
        :look => if not is_entered {
          (turn, target) = (yard.seen(:last), yard.seen_target())
          has_seen = true
        }
        :confirm => {
          is_saved = yard.marshal.post_call(Server.runs.confirm_target(target)).status() < 300
          expect is_saved == (has_seen and not is_told)
          if is_saved { is_told = true }
        }
        :enter => {
          is_saved = yard.marshal.post_call(Server.runs.enter(turn, score(0, "50"))).status() < 300
          expect is_saved == (has_seen and is_told and not is_entered)
          if is_saved { is_entered = true }
        }
        :rule_quick | :rule_slow | :rule_touched => {
          touches = if move is :rule_touched { 1 } else { 0 }
          ruled = score(touches, if move is :rule_slow { "35" } else { "30" })
          reply = yard.boss.post_call(yard.ruling(:third, ruled))
          expect (reply.status() < 300) == not is_entered
          if not is_entered and touches != may_touch {
            (may_touch, is_told, has_seen) = (touches, false, false)
          }
        }
      }

      expect Heat { ..yard.sheet().heat, last: none }.target() == some(:any_time(may_touch))
    }
  })
}

test "a run-off's target needs no confirming, whatever became of the dead heat's" {
  play(() => {
    yard = drawn(["ann", "bo"])
    yard.drive([(0, "50"), (0, "50"), (0, "5")])
    yard.rule(:third, 0, "50")
    confirming = Server.runs.confirm_target(yard.seen_target())
    yard.marshal.send(confirming)
    yard.enter(:last, 0, "50")
    yard.accept(:last)
    yard.marshal.send(Server.runs.start_run_off(yard.seen(:last)))
    yard.drive([(0, "50"), (0, "50"), (0, "5")])
    expect yard.sheet().heat.up_next() == :last and yard.sheet().heat.target_changes == 0

    yard.rule(:third, 0, "50")
    expect yard.marshal.send(confirming) fails e and e.message.contains("A run-off has started")
  })
}

// What a supervisor can still change while the first run is being driven.
type SetUpChange = swap_trucks | rename_a | rename_b | rename_rodeo | swap_seeds | draw_again

fn change_set_up(yard: Yard, change: SetUpChange) {
  was = yard.sheet().rodeo
  match change {
    :swap_trucks => rename_trucks(yard, was.truck_b, was.truck_a)
    :rename_a => rename_trucks(yard, "{was.truck_a} 2", was.truck_b)
    :rename_b => rename_trucks(yard, was.truck_a, "{was.truck_b} 2")
    :rename_rodeo => {
      _ = yard.boss.send(Server.rodeos.update(yard.id, Edit.of(was, Details {
        ..was,
        name: "Cup",
      })))
    }
    :swap_seeds | :draw_again => {
      top_seed = yard.sheet().upper.id
      yard.boss.send(Server.lineup.undo_draw(seen_seeding(yard.id)))
      if change is :swap_seeds { yard.boss.send(Server.lineup.move(yard.id, top_seed, none)) }
      lineup.draw(yard.id)
    }
  }
}

test "whatever changes meanwhile, a run is entered just if it's for the driver and truck seen" {
  changes = [each(SetUpChange.all), each(SetUpChange.all)]
  play(() => {
    yard = drawn(["ann", "bo"])
    entering = Server.runs.enter(yard.seen(:first), score(0, "50"))
    for change in changes { change_set_up(yard, change) }
    _ = yard.marshal.post_call(entering)

    sheet = yard.sheet()
    is_as_seen = sheet.upper.name == "ann" and sheet.rodeo.truck_a == "Toyota"
    expect (sheet.heat.first is not none) == is_as_seen
  })
}

test "after a truck's spelling is mended, its driver is told so, and can then accept their run" {
  play(() => {
    yard = drawn(["ann", "bo"])
    yard.enter(:first, 0, "50")
    accepting = Server.runs.accept(yard.seen(:first))
    rename_trucks(yard, "Toyota 8", "Linde")
    expect yard.driver("ann").send(accepting) fails e
      and e.message == "This run's truck is now called Toyota 8. Check that it's the right one."
    yard.accept(:first)
  })
}

test "once a run is entered, the draw stands and the rodeo stays" {
  play(() => {
    yard = drawn(["ann", "bo"])
    yard.enter(:first, 0, "50")
    expect yard.boss.send(Server.lineup.undo_draw(seen_seeding(yard.id))) fails e
      and e.message == "A run has been entered, so the draw stands."
    summary = yard.boss.send(Server.rodeos.overview(yard.id)).summary
    expect yard.boss.send(Server.rodeos.delete(Seen.of(summary))) fails e
      and e.message.contains("stays on record")
  })
}

// Each driver has their own number of touches, and the more careless they are the quicker they are.
// Driver 77 is the most careful, and 78 is next, and is seeded into the other half.
test "the most careful of a full field wins, and one more driver is turned away" {
  set_time_limit(5m)
  play(() => {
    yard = numbered_drivers(max_drivers)
    yard.boss.send(Server.lineup.undo_draw(seen_seeding(yard.id)))
    expect yard.marshal.send(Server.lineup.sign_up(yard.id)) fails e
      and e.message == "This rodeo is full, with 128 drivers."
    lineup.draw(yard.id)

    for number in reverse 1..max_drivers {
      sheet = yard.sheet(number)
      (upper, lower) = (carelessness(sheet.upper.name), carelessness(sheet.lower.name))
      (upper_time, lower_time) = ("{200 - upper}", "{200 - lower}")
      yard.drive(
        [
          (upper / 2, upper_time[..]),
          (lower / 2, lower_time[..]),
          ((upper + 1) / 2, upper_time[..]),
          ((lower + 1) / 2, lower_time[..]),
        ],
        number,
      )
    }

    yard.declare()
    top = yard.boss.send(Server.standings.get(yard.id))[..2]
      .map(row => (row.name, row.result, row.wins))
    expect top == [("driver77", "Champion", 7), ("driver78", "Runner-up", 6)]
  })
}

fn carelessness(name: Str) -> Int {
  seed = name.strip_prefix("driver")?.to_int() else never
  (seed - 77).floor_mod(max_drivers)
}

// ## At the same time, and when things break

test "of an acceptance and a correction that race, just one is saved" {
  play(() => {
    yard = drawn(["ann", "bo"])
    yard.enter(:first, 0, "50")
    seen = yard.seen(:first)
    saved = race([
      (yard.driver("ann"), Server.runs.accept(seen)),
      (copy yard.marshal, Server.runs.enter(seen, score(4, "50"))),
    ])
    run = yard.sheet().heat.first else never
    expect saved[0] != saved[1]
    expect (run.status, run.score.touches)
      == if saved[0] { (Status.accepted, 0) } else { (Status.entered, 4) }
  })
}

test "of two marshals who enter a run at once, the second doesn't overwrite the first" {
  play(() => {
    yard = drawn(["ann", "bo"])
    (seen, marshals) = (yard.seen(:first), [copy yard.marshal, copy yard.boss])
    replies =
      tasks.map_index(2, i => marshals[i].post_call(Server.runs.enter(seen, score(i, "50"))))
    refused =
      replies.find_where(reply => reply.contains("Another marshal has just entered")) else never
    expect yard.sheet().heat.first?.score.touches == 1 - refused and yard.sheet().log.size == 1
  })
}

test "of two supervisors who rule on a run at once, the second doesn't overwrite the first" {
  play(() => {
    yard = drawn(["ann", "bo"])
    yard.enter(:first, 5, "50")
    saved = race([
      (copy yard.boss, yard.ruling(:first, score(0, "50"))),
      (invited("su", :supervisor).0, yard.ruling(:first, score(1, "50"))),
    ])
    expect saved[0] != saved[1] and yard.sheet().log.size == 2
    expect yard.sheet().heat.first?.score.touches == if saved[0] { 0 } else { 1 }
  })
}

test "of a ruling that changes the target and the last run's entry, just one is saved" {
  play(() => {
    yard = drawn(["ann", "bo"])
    yard.drive([(0, "60"), (0, "70"), (0, "71")])
    saved = race([
      (copy yard.boss, yard.ruling(:third, score(0, "72"))),
      (copy yard.marshal, Server.runs.enter(yard.seen(:last), score(0, "50"))),
    ])
    heat = yard.sheet().heat
    expect saved[0] != saved[1]
    expect heat.awaits_confirmation == saved[0] and (heat.last is not none) == saved[1]
  })
}

test "a confirmation that races another change of target never covers that one" {
  play(() => {
    yard = drawn(["ann", "bo"])
    yard.drive([(0, "60"), (0, "70"), (0, "7.10")])
    yard.rule(:third, 0, "71")
    saved = race([
      (copy yard.boss, yard.ruling(:third, score(0, "72"))),
      (copy yard.marshal, Server.runs.confirm_target(yard.seen_target())),
    ])
    expect saved[0] and yard.sheet().heat.awaits_confirmation
  })
}

test "of undoing the draw and entering its first run at once, just one is saved" {
  play(() => {
    yard = drawn(["ann", "bo"])
    saved = race([
      (copy yard.boss, Server.lineup.undo_draw(seen_seeding(yard.id))),
      (copy yard.marshal, Server.runs.enter(yard.seen(:first), score(0, "50"))),
    ])
    expect saved[0] != saved[1]
    expect yard.boss.send(Server.rodeos.overview(yard.id)).summary.stage
      == if saved[0] { RodeoStage.signing_up } else { RodeoStage.under_way }
  })
}

test "two semifinals that end at once both reach the final" {
  play(() => {
    yard = drawn(["ann", "bo", "cy", "di"])
    for number in [2, 3] {
      yard.drive([(1, "50"), (0, "50"), (0, "50")], number)
      yard.enter(:last, 0, "60", number)
    }

    _ = tasks.map_index(2, i => yard.accept(:last, 2 + i))
    expect yard.sheet(1).upper.name == "di" and yard.sheet(1).lower.name == "cy"
  })
}

test "the deciding acceptance is saved once, even if the server crashes or its disk fails" {
  play(() => {
    yard = drawn(["ann", "bo"])
    yard.drive([(1, "50"), (0, "50"), (0, "50")])
    yard.enter(:last, 0, "60")
    accepting = Server.runs.accept(yard.seen(:last))
    same_call = yard.driver("bo").with_header("idempotency-key", "last-run")
    _ = simulate(() => same_call.post_call(accepting))
    same_call.send(accepting)
    kill()
    start([])
    expect yard.sheet().heat.outcome() == :won(:lower) and yard.sheet().log.size == 8
  })
}
