// A supervisor puts a wrong result right. Each scene is Ann and Bo's semifinal.
import calls { Seen }
import test_tabs { css, wait }
import server/scenarios
import ./main { play }
import ./yard { Yard, after_last_run, before_last_run, says, score, semi, shows, type_ruling }
import ./finals
import ../share/heat { Outcome, Run, Side, Slot }
import ./duels { Offer }
import ./runs { Hearing, NewTarget, Turn }

with scenarios, test_tabs

const set_aside = "Set the last run aside, as it was driven to another target"

fn finalists(yard: Yard) -> List<Text> {
  yard.marshal.open_tab("/rodeos/{yard.id}").texts(css("#duel-1 .name"))
}

test "a second ruling still goes by the target that the last driver was told" {
  play(() => {
    yard = before_last_run()
    yard.enter(:last, 0, "50.0", semi)
    expect yard.rule(:third, 0, "65.0", semi) fails e and e.message.contains("until it's settled")
    yard.accept(:last, semi)
    yard.rule(:third, 0, "65.0", semi)
    expect finalists(yard) == ["bo", "cy"] and yard.sheet(semi).heat.target_changes == 0

    sue = yard.open_duel(yard.boss, semi)
    type_ruling(sue, 4, "58.0")
    expect sue.has_text(css("#run-4 .alert"), "The last run would be set aside")
    expect not sue.is_visible(set_aside) and sue.count(css(".consequence")) == 0
    sue.click("Settle this run")
    expect sue.texts(css(".verdict li")) == ["A clean run, in 0:54.99 or quicker"]
    expect finalists(yard) == ["Winner of Semifinal 1", "cy"]
  })
}

test "a supervisor has a choice if the last run neither wins nor met a target that has moved" {
  is_chosen = each(true, false)
  play(() => {
    yard = after_last_run(2, "55.0")
    sue = yard.open_duel(yard.boss, semi)
    type_ruling(sue, 1, "60.0")
    expect not sue.is_visible(set_aside)
    sue.click("One more touch")
    expect sue.is_visible("With this score: ann wins on touches, 1 to 2, despite the slower time.")
    if is_chosen { sue.click(set_aside) }
    expect sue.has_text(css("#run-1"), "The last run would be set aside") == is_chosen
    sue.click("Settle this run")
    if is_chosen {
      expect sue.texts(css(".verdict li"))
        == ["A clean run, in any time", "1 touch, in 1:00.99 or quicker"]
    } else {
      expect sue.texts(css(".verdict p"))
        == ["ann wins on touches, 1 to 2, despite the slower time."]
    }
  })
}

test "a ruling that would now do something else is stopped, whether or not its page has heard" {
  has_heard = each(true, false)
  play(() => {
    yard = after_last_run(0, "50.0")
    sue = yard.open_duel(yard.boss, semi)
    type_ruling(sue, 4, "58.0")
    expect sue.has_text(css(".consequence"), "bo wins")
    if not has_heard {
      sue.set_network(:late_request(2s))
      sue.click("Settle this run")
    }

    yard.rule(:third, 0, "65.0", semi)
    if has_heard {
      expect shows(sue, "#run-3 .badge", ["Reviewed"])
      sue.click("Settle this run")
    }

    why = if has_heard { "has changed since" } else { "would now do something else" }
    expect says(sue, why)
    sue.set_network(:ok)
    wait(1m)
    expect yard.sheet(semi).heat.last?.score == score(0, "50.0")
    expect sue.has_text(css("#run-4 .alert"), "The last run would be set aside")
    sue.click("Settle this run")
    expect yard.sheet(semi).heat.last is none
  })
}

test "a ruling from before the last run doesn't overturn the result that has come since" {
  play(() => {
    yard = before_last_run()
    ruling = yard.ruling(:third, score(0, "65.0"), number: semi)
    yard.enter(:last, 0, "60.0", semi)
    yard.accept(:last, semi)
    expect yard.boss.send(ruling) fails e and e.message.contains("would now do something else")
  })
}

test "a supervisor declares a final straight after their own ruling, but not after another's" {
  play(() => {
    yard = after_last_run(0, "62.0")
    yard.drive([(0, "60"), (0, "70"), (0, "71"), (0, "62")])
    (sue, before) = (yard.open_duel(yard.boss), yard.seen_final())
    type_ruling(sue, 4, "63")
    sue.click("Settle this run")
    expect yard.boss.send(Server.finals.declare(before)) fails e and e.code == "changed_elsewhere"
    sue.click("Declare the result official")
    sue.click("Declare it")
    expect yard.sheet().is_official
  })
}

test "the log has each result that a ruling has changed, and a run that it set aside" {
  play(() => {
    yard = after_last_run(0, "62.0")
    for (slot, time) in [
      (Slot.last, "62.0"),
      (Slot.last, "61.0"),
      (Slot.last, "60.0"),
      (Slot.third, "65.0"),
    ] {
      yard.rule(slot, 0, time, semi)
    }

    ann_wins = "“ann wins, by 0 touches in 2:11.00 to 0 touches in 2:12.00”"
    level = "“A dead heat, at 0 touches in 2:11.00”"
    bo_wins = "“bo wins, by 0 touches in 2:10.00 to 0 touches in 2:11.00”"
    expect yard.open_duel(yard.marshal, semi).texts(css(".log p"))[..10] == [
      "Supervisor reviewed run 3: 0 touches in 1:05.00",
      "That set run 4 aside, so it counts for nothing.",
      "That changed the result from {bo_wins} to undecided.",
      "That changed the target from “A clean run, in 1:00.99 or quicker” to “A clean run, in 0:54.99 or quicker”.",
      "Supervisor reviewed run 4: 0 touches in 1:00.00",
      "That changed the result from {level} to {bo_wins}.",
      "Supervisor reviewed run 4: 0 touches in 1:01.00",
      "That changed the result from {ann_wins} to {level}.",
      "Supervisor reviewed run 4: 0 touches in 1:02.00",
      "bo accepted run 4",
    ]
  })
}

test "nothing that was meant for a run that's been set aside is taken for the fresh one" {
  play(() => {
    yard = before_last_run()
    yard.enter(:last, 0, "60.0", semi)
    (mo, accepting) =
      (yard.open_duel(yard.marshal, semi), Server.runs.accept(yard.seen(:last, semi)))
    mo.click("Correct")
    mo.type("Time", "59")
    yard.accept(:last, semi)
    yard.rule(:third, 0, "65.0", semi)
    yard.marshal.send(Server.runs.confirm_target(yard.seen_target(semi)))
    yard.enter(:last, 0, "60.0", semi)

    expect yard.driver("bo").send(accepting) fails e and e.code == "changed_elsewhere"
    mo.reload()
    mo.click("Correct")
    expect mo.value("Time") == "1:00.00"
  })
}

test "what a marshal has timed for a finalist isn't kept for whoever takes their place" {
  is_set_aside = each(true, false)
  play(() => {
    yard = after_last_run(0, "60.0")
    mo = yard.open_duel(yard.marshal)
    mo.type("Time", "50")
    if is_set_aside {
      yard.rule(:third, 0, "65.0", semi)
      expect shows(mo, "h1", ["That duel isn't in the bracket yet."])
      yard.marshal.send(Server.runs.confirm_target(yard.seen_target(semi)))
      yard.enter(:last, 0, "60.0", semi)
      yard.accept(:last, semi)
      mo.reload()
    } else {
      yard.rule(:last, 0, "71.0", semi)
    }

    expect shows(mo, "#run-1 h3", ["Run 1 ann"]) and mo.value("Time") == ""
  })
}

// ## Against a model of the rules in NOTES.md
// It shares nothing with the code, on purpose.
// Every run is clean, so a score is just its seconds. A forfeit loses by its seconds alone.

table Pace | seconds: Int {
  quick    | 55
  par      | 60
  level    | 61
  slow     | 71
}

type Move =
  | enter_last(Pace)
  | accept_last
  | confirm
  | protest(Side, Slot)
  | rule(Slot, Pace)
  | rule_and_set_aside(Slot, Pace)
  | begin_final
  | withdraw(Side)

type Moves = List<Move> where it.size <= 16

// `told` is the time that the last driver was told to beat.
data Model {
  seconds: List<Int> = [60, 70, 71],
  told: Int = 61,
  is_settled: Bool = false,
  is_confirmed: Bool = true,
  is_official: Bool = false,
  made: List<(Side, Slot)> = [],
  open: List<Slot> = [],
  withdrawn: List<Side> = [],
}

fn Model.to_beat(self) -> Int { @seconds[0] + @seconds[2] - @seconds[1] }

fn Model.outcome(self) -> Outcome {
  if not @is_settled { return :open }
  if @seconds[3] == @to_beat() { return :dead_heat }
  :won(if @seconds[3] < @to_beat() { :lower } else { :upper })
}

// Returns none if the move is refused.
fn after_move(take model: Model, move: Move) -> Model? {
  if model.is_official and move is not :withdraw(_) { return none }
  is_driven = model.seconds.size == 4
  match move {
    :enter_last(pace) => {
      if is_driven or not model.is_confirmed or not model.open.is_empty() { return none }
      model.seconds.push(pace.seconds)
    }
    :accept_last => {
      if not is_driven or model.is_settled { return none }
      model.is_settled = true
    }
    :confirm => {
      if model.is_confirmed { return none }
      model.is_confirmed = true
    }
    :protest(side, slot) => {
      if model.made.has((side, slot)) or (slot is :last and not model.is_settled) { return none }
      model.made.push((side, slot))
      model.open.push(slot)
    }
    :rule(slot, pace) => model = try after_ruling(model, slot, pace, false)
    :rule_and_set_aside(slot, pace) => model = try after_ruling(model, slot, pace, true)
    :begin_final => {
      if model.outcome() is not :won(_) or not model.open.is_empty() { return none }
      model.is_official = true
    }
    :withdraw(side) => {
      is_out = model.outcome() is :won(winner) and winner != side
      if is_out or model.withdrawn.has(side) { return none }
      model.withdrawn.push(side)
    }
  }

  is_last_due = model.seconds.size == 3 and model.is_confirmed and model.open.is_empty()
  if is_last_due and model.withdrawn.has(:lower) {
    model.seconds.push(59 * 60 + 59)
    model.is_settled = true
  }

  model
}

fn after_ruling(take model: Model, slot: Slot, pace: Pace, asks_to_set_aside: Bool) -> Model? {
  is_driven = model.seconds.size == 4
  if if slot is :last { not is_driven } else { is_driven and not model.is_settled } { return none }
  model.seconds[Int(slot)] = pace.seconds
  model.open.retain(it => it != slot)
  model.is_settled = is_driven
  has_moved = model.to_beat() != model.told
  fails_to_win = is_driven and model.seconds[3] >= model.to_beat()
  if asks_to_set_aside and not (fails_to_win and has_moved) { return none }
  if fails_to_win and (asks_to_set_aside or model.seconds[3] < model.told) {
    (model.seconds, model.is_settled) = (model.seconds[..3], false)
    model.made.retain(it => it.1 != :last)
    model.open.retain(it => it != :last)
  }

  if model.seconds.size == 3 and has_moved {
    (model.told, model.is_confirmed) = (model.to_beat(), false)
  }

  model
}

// Sends the move as an up-to-date screen would, whether or not that would offer it.
fn send_move(yard: Yard, move: Move) {
  match move {
    :enter_last(pace) => {
      unentered = Turn { ..yard.seen(:last, semi).value, run: none }
      yard.marshal.send(Server.runs.enter(Seen.of(unentered), score(0, "{pace.seconds}")))
    }
    :accept_last => yard.accept(:last, semi)
    :confirm => {
      target = yard.sheet(semi).heat.target_before_last() else never
      yard.marshal.send(Server.runs.confirm_target(Seen.of(NewTarget {
        last: yard.seen(:last, semi).value,
        target,
      })))
    }
    :protest(side, slot) => yard.protest(if side is :upper { "ann" } else { "bo" }, slot, semi)
    :rule(slot, pace) => yard.rule(slot, 0, "{pace.seconds}", semi)
    :rule_and_set_aside(slot, pace) => {
      (sheet, ruled) = (yard.sheet(semi), score(0, "{pace.seconds}"))
      var heat = copy sheet.heat
      heat.set_run(slot, Run { score: ruled, status: :reviewed })
      Offer { turn, protests, .. } = sheet.offers[Int(slot)]
      hearing = Hearing {
        turn,
        protests,
        effect: :sets_aside(heat.target_before_last() else never),
      }

      yard.boss.send(Server.runs.review(Seen.of(hearing), ruled, "On the video."))
    }
    :begin_final => {
      slot: Slot = if yard.sheet().heat.first?.is_forfeit == true { :second } else { :first }
      yard.marshal.send(
        Server.runs.enter(Seen.of(Turn { ..yard.seen(slot).value, run: none }), score(0, "50"))
      )
    }
    :withdraw(side) => yard.withdraw(if side is :upper { "ann" } else { "bo" })
  }
}

test "whatever the order of protests, rulings and withdrawals, a duel goes as the model does" (
  last: Pace?,
  moves: Moves,
) {
  set_time_limit(5m)
  play(() => {
    yard = before_last_run()
    var model = Model {}
    opening: List<Move> = if last is some(pace) { [:enter_last(pace), :accept_last] } else { [] }
    for move in opening + moves {
      expected = after_move(model, move)
      var is_saved = true
      send_move(yard, move) catch e {
        expect e.kind is :invalid | :not_found
        is_saved = false
      }

      expect is_saved == (expected is not none)
      if expected is some(next) { model = next }
      sheet = yard.sheet(semi)
      expect Slot.all.filter_map(slot => sheet.heat.run(slot).map(run => run.score.time / 100))
        == model.seconds
      expect (sheet.heat.outcome(), sheet.is_official) == (model.outcome(), model.is_official)
      expect sheet.offers.map(it => it.protests.size)
        == Slot.all.map(slot => model.open.count(it => it == slot))
    }
  })
}
