// Withdrawing a driver. Most scenes start as Ann and Bo's semifinal is about to.
import tasks
import test_tabs { css, wait }
import server/scenarios { kill, start }
import ../share/heat { Slot }
import ../share/scoring { did_not_finish }
import ./lineup { draw, rodeo_of, seen_seeding }
import ./main { play }
import ./rodeos
import ./runs
import ./yard {
  Yard, after_last_run, before_last_run, before_semifinal, drawn, race, says, score, semi, shows,
  type_ruling,
}
import ./duels

with scenarios, test_tabs

// The runs that the marshal may enter.
fn offered(yard: Yard, number: Int = 1) -> List<Int> {
  offers = yard.marshal.send(Server.duels.get(yard.id, number)).offers
  offers.filter(it => it.actions.has(:enter)).map(it => it.turn.slot.number)
}

fn forfeits(yard: Yard, number: Int = 1) -> List<Int> {
  heat = yard.sheet(number).heat
  Slot.all
    .filter(
      slot => heat.run(slot) is some(run)
        and run.status is :reviewed
        and run.score == did_not_finish
    )
    .map(slot => slot.number)
}

test "only a supervisor withdraws a driver, with a note, once, and from just the one rodeo" {
  play(() => {
    yard = before_semifinal()
    for person in [copy yard.marshal, yard.driver("ann"), yard.driver("bo")] {
      expect person.send(yard.withdrawal("bo")) fails e and e.kind is :forbidden
    }

    blank =
      `{"rodeo_id":"` + yard.id + `","driver_id":"` + yard.sheet(semi).lower.id + `","note":" "}`
    expect yard.boss.post("/_calls/withdrawals/withdraw", blank).contains("Say why")
    expect yard.withdraw("di") fails e and e.message.contains("still in")
    other = Yard { ..yard, id: rodeo_of([yard.driver("bo"), yard.driver("di")]) }
    expect other.withdraw("bo") fails e and e.message.contains("The draw hasn't been made")

    yard.withdraw("bo")
    expect yard.withdraw("bo") fails e and e.message == "bo has already been withdrawn."
    draw(other.id)
    other.drive([(0, "50"), (1, "50"), (0, "50"), (0, "50")])
    other.declare()
    expect other.withdraw("bo") fails e and e.message.contains("still in")
  })
}

const ask_another = "You can't withdraw anyone from this rodeo until you're officially out of it. Ask another supervisor."

// Sue is the top seed, and a supervisor too.
fn drawn_with_sue(others: [Str]) -> Yard {
  yard = drawn(["sue"] + others)
  yard.give_role("sue", :supervisor)
  yard
}

fn is_offered_to_sue(yard: Yard) -> Bool {
  yard.driver("sue").open_tab("/rodeos/{yard.id}").is_visible("Withdraw a driver")
}

test "a supervisor who has lost the final can't win it by withdrawing the winner" {
  play(() => {
    yard = drawn_with_sue(["bo"])
    yard.drive([(0, "60.0"), (0, "60.0"), (1, "60.0"), (0, "65.0")])
    yard.protest("sue", :third)
    expect yard.driver("sue").send(yard.withdrawal("bo")) fails e and e.message == ask_another
    expect not is_offered_to_sue(yard)

    yard.rule(:third, 0, "60.0")
    mo = yard.open_duel(yard.marshal)
    expect mo.texts(css(".verdict li")) == ["A clean run, in 0:59.99 or quicker"]
    mo.click("Confirm the new target")
    yard.drive_one(:last, 0, "59.0")
    expect shows(mo, ".verdict h2", ["bo is the provisional champion"])
  })
}

test "a supervisor who is in the draw withdraws nobody from that rodeo until she's officially out" {
  play(() => {
    yard = drawn_with_sue(["cy", "di", "bo"])
    sue = yard.driver("sue")
    other = Yard { ..yard, id: rodeo_of(["cy", "di", "bo"].map(name => yard.driver(name))) }
    draw(other.id)
    yard.drive([(0, "50"), (1, "50"), (0, "50"), (2, "50")], number: 3)
    for (has_lost, leaver) in [(false, "cy"), (true, "di")] {
      if has_lost {
        yard.drive([(1, "50"), (0, "50"), (0, "50"), (0, "50")], semi)
      }

      // These are herself, her rival, and one whom she may meet.
      for name in ["sue", "bo", "cy"] {
        expect sue.send(yard.withdrawal(name)) fails e
          and e.kind is :forbidden
          and e.message == ask_another
      }

      expect not is_offered_to_sue(yard) and is_offered_to_sue(other)
      expect sue.send(Server.withdrawals.candidates(yard.id)).is_empty()
      sue.send(other.withdrawal(leaver))
    }

    yard.enter(:first, 0, "50")
    expect is_offered_to_sue(yard)
    expect sue.send(Server.withdrawals.candidates(yard.id)).map(it => it.name) == ["bo", "cy"]
    expect sue.send(yard.withdrawal("sue")) fails e and e.message.contains("still in")
    sue.send(yard.withdrawal("cy"))
    expect forfeits(yard) == [2]
  })
}

test "an entry that its driver left unanswered stays so, until it's reviewed" {
  play(() => {
    yard = before_semifinal()
    yard.drive([(1, "60.0")], semi)
    yard.enter(:second, 2, "70.0", semi)
    before = yard.sheet(semi).heat
    yard.withdraw("bo")
    expect yard.sheet(semi).heat == before and before.second?.status == :entered
    yard.rule(:second, 2, "70.0", semi)
    yard.enter(:third, 0, "62.0", semi)
    expect forfeits(yard, semi).is_empty()
    yard.accept(:third, semi)
    expect forfeits(yard, semi) == [4] and yard.sheet().upper.name == "ann"
    expect yard.boss.send(Server.rodeos.overview(yard.id)).summary.duels_decided == 2
  })
}

test "a marshal's entry for a withdrawn driver is refused and says why, even after a restart" {
  play(() => {
    yard = before_semifinal()
    yard.drive([(1, "60.0")], semi)
    entry = Server.runs.enter(yard.seen(:second, semi), score(2, "70.0"))
    mo = yard.open_duel(yard.marshal, semi)
    mo.type("Time", "70.0")
    mo.set_network(:late_request(2s))
    mo.click("Enter run")
    yard.withdraw("bo")
    why = "Not entered. bo has been withdrawn."
    expect says(mo, why)

    kill()
    start([])
    expect yard.marshal.send(entry) fails e and e.message == why
    expect forfeits(yard, semi) == [2] and offered(yard, semi) == [3]
  })
}

test "nobody can enter a withdrawn driver's last run while it waits" {
  play(() => {
    yard = before_last_run()
    yard.protest("ann", :first, semi)
    yard.withdraw("bo")
    expect forfeits(yard, semi).is_empty() and offered(yard, semi).is_empty()
    expect yard.enter(:last, 0, "50", semi) fails e and e.message.contains("withdrawn")
    yard.rule(:first, 0, "60.0", semi)
    expect forfeits(yard, semi) == [4]
  })
}

test "a forfeit that opens the final leaves the semifinals open to protests, and waits for one" {
  play(() => {
    yard = after_last_run(0, "62.0")
    yard.withdraw("ann")
    expect forfeits(yard) == [1] and not yard.sheet(3).is_official
    expect yard.protest("cy", :first) fails e and e.message.contains("hasn't begun")
    expect not yard.open_duel(yard.driver("cy")).is_visible("Protest")

    mo = yard.open_duel(yard.marshal)
    mo.type("Time", "50")
    yard.protest("di", :first, number: 3)
    expect shows(mo, ".hold-up b", ["This run has to wait"]) and forfeits(yard).is_empty()
    mo.click("Enter run")
    expect mo.has_text(css("#run-2 form"), "Not entered. Semifinal 2 is under protest")
    yard.rule(:first, 0, "50", number: 3)
    mo.click("Enter run")
    expect forfeits(yard) == [1, 3] and yard.sheet().heat.second?.score == score(0, "50")
    expect yard.sheet(3).is_official and yard.sheet(semi).is_official
  })
}

test "a ruling on a forfeit begins the final, and so makes both semifinals official" {
  play(() => {
    yard = after_last_run(0, "62.0")
    yard.withdraw("ann")
    expect forfeits(yard) == [1] and [semi, 3].all(number => not yard.sheet(number).is_official)
    yard.boss.send(yard.ruling(:first, did_not_finish))
    expect [semi, 3].all(number => yard.sheet(number).is_official)
    expect yard.protest("di", :first, number: 3) fails e
      and e.message == "This result is official, so it can't be protested."
  })
}

test "a withdrawn driver goes through if his rival touches more cones, and the form warns of it" {
  play(() => {
    yard = before_semifinal()
    yard.drive([(99, "59:59.99"), (0, "60.0")], semi)
    yard.withdraw("bo")
    mo = yard.open_duel(yard.marshal, semi)
    mo.type("Time", "60.0")
    mo.click("One more touch")
    expect mo.texts(css(".consequence")) == ["With this score: bo wins on touches, 99 to 100."]
    mo.click("Enter run")
    yard.accept(:third, semi)
    expect shows(mo, ".verdict h2", ["bo goes through to the final"])
    expect yard.sheet().upper.name == "bo"
  })
}

test "whoever takes a withdrawn finalist's place on a ruling doesn't get her forfeit" {
  play(() => {
    yard = after_last_run(0, "62.0")
    yard.withdraw("ann")
    yard.rule(:last, 0, "52.0", semi)
    expect yard.sheet().upper.name == "bo" and offered(yard) == [1] and yard.sheet().log.is_empty()
  })
}

test "two withdrawn drivers get no run-off, and a supervisor scores one ahead" {
  play(() => {
    yard = before_semifinal()
    for name in ["ann", "bo"] { yard.withdraw(name) }
    expect forfeits(yard, semi) == [1, 2, 3, 4] and not yard.sheet(semi).may_start_run_off
    expect yard.marshal.send(Server.runs.start_run_off(yard.seen(:last, semi))) fails e
      and e.message.contains("Both drivers have been withdrawn")
    yard.rule(:second, 0, "60", semi)
    expect yard.sheet().upper.name == "bo" and offered(yard) == [2]
  })
}

test "a forfeit doesn't let a driver protest a run twice" {
  play(() => {
    yard = before_last_run()
    yard.protest("ann", :first, semi)
    yard.rule(:first, 0, "60.0", semi)
    yard.withdraw("bo")
    expect forfeits(yard, semi) == [4] and yard.sheet().upper.name == "ann"

    ann = yard.open_duel(yard.driver("ann"), semi)
    expect [1, 2, 3, 4].map(run => ann.count(css("#run-{run} button", text: "Protest")))
      == [0, 1, 1, 1]
    expect yard.protest("ann", :first, semi) fails e
      and e.message == "You've already protested that run."
    yard.protest("ann", :third, semi)
    expect yard.sheet(semi).offers.map(offer => offer.protests.size) == [0, 0, 1, 0]
  })
}

test "a driver who is withdrawn after a dead heat forfeits the run-off, which is still a run-off" {
  play(() => {
    yard = before_semifinal()
    yard.drive_one(:first, 0, "60.0", semi)
    stale = Server.runs.enter(yard.seen(:second, semi), score(0, "70.0"))
    for (slot, time) in [(Slot.second, "70.0"), (Slot.third, "71.0"), (Slot.last, "61.0")] {
      yard.drive_one(slot, 0, time, semi)
    }

    yard.withdraw("ann")
    mo = yard.open_duel(yard.marshal, semi)
    mo.click("Start the run-off")
    expect mo.texts(css("h1")) == ["Semifinal 1, run-off"]
    expect mo.has_text(css("#run-1 .score"), "Did not finish")
    expect forfeits(yard, semi) == [1] and offered(yard, semi) == [2]
    expect yard.marshal.send(stale) fails e
      and e.message == "A run-off has started since you saw this run."
  })
}

test "undoing the draw doesn't undo a withdrawal, and the rodeo can still be deleted" {
  play(() => {
    yard = drawn(["ann", "bo"])
    yard.withdraw("ann")
    yard.boss.send(Server.lineup.undo_draw(seen_seeding(yard.id)))
    draw(yard.id)
    expect forfeits(yard) == [1]
    yard.boss.send(
      Server.rodeos.delete(calls.Seen.of(yard.boss.send(Server.rodeos.overview(yard.id)).summary))
    )
  })
}

test "a withdrawal stands if its supervisor joins a new draw, though she can then make no more" {
  play(() => {
    yard = drawn(["ann", "bo"])
    yard.withdraw("bo")
    yard.boss.send(Server.lineup.undo_draw(seen_seeding(yard.id)))
    yard.boss.send(Server.lineup.sign_up(yard.id))
    draw(yard.id)
    sheet = yard.sheet(3)
    expect (sheet.name, sheet.upper.name, sheet.lower.name) == ("Semifinal 1", "bo", "Supervisor")
    expect sheet.withdrawn == [:upper] and forfeits(yard, 3) == [1]
    expect yard.withdraw("ann") fails e and e.message == ask_another
  })
}

test "an entry that races a withdrawal either stands as it was sent, or is refused" {
  play(() => {
    yard = drawn(["ann", "bo"])
    saved = race([
      (copy yard.marshal, Server.runs.enter(yard.seen(:first), score(0, "50"))),
      (copy yard.boss, yard.withdrawal("ann")),
      (copy yard.boss, yard.withdrawal("ann")),
    ])
    expect saved[1] != saved[2]
    expect yard.sheet().heat.first?.score == if saved[0] { score(0, "50") } else { did_not_finish }
  })
}

// ## On the screens

test "a supervisor picks a driver who is still in, says why, and is asked to confirm" {
  play(() => {
    yard = before_semifinal()
    expect not yard.marshal.open_tab("/rodeos/{yard.id}").is_visible("Withdraw a driver")
    sue = yard.boss.open_tab("/rodeos/{yard.id}")
    sue.click("Withdraw a driver")
    expect sue.texts(css("option")) == ["Choose…", "ann", "bo", "cy"]
    sue.type("Who is leaving?", "bo")
    sue.click("Withdraw")
    expect sue.is_visible("Say why, in up to 500 characters.")

    sue.type("Why?", "Called to the dock")
    sue.click("Withdraw")
    expect sue.is_visible("Withdraw bo?") and sue.is_visible("This can't be undone.")
    sue.press("escape")
    expect yard.sheet(semi).withdrawn.is_empty()
    sue.click("Withdraw")
    sue.click("Withdraw them")
    expect sue.texts(css("#duel-2 .line")) == ["1 ann", "4 bo Withdrawn"]
    expect yard.sheet(semi).log.map(line => line.what) == [:withdrew(:lower, "Called to the dock")]

    sue.click("Withdraw a driver")
    expect sue.texts(css("option")) == ["Choose…", "ann", "cy"] and sue.value("Why?") == ""
    sue.type("Why?", "Gone home")
    sue.click("Withdraw")
    expect sue.is_visible("Choose a driver.")
  })
}

test "the duel, the bracket and the big screen say who is withdrawn, and the log says why" {
  play(() => {
    yard = before_semifinal()
    bracket = yard.driver("di").open_tab("/rodeos/{yard.id}")
    board = yard.marshal.open_tab("/rodeos/{yard.id}/board")
    yard.withdraw("bo")
    for tab in [copy bracket, copy board] {
      expect shows(tab, "#duel-2 .line", ["1 ann", "4 bo Withdrawn"])
    }

    wait(5m)
    yard.drive_one(:first, 1, "60.0", semi)
    expect offered(yard, semi) == [3]
    yard.drive_one(:third, 0, "62.0", semi)
    di = yard.open_duel(yard.driver("di"), semi)
    for tab in [copy di, copy board] {
      expect shows(tab, ".tally h2", ["ann", "bo Withdrawn"])
      expect shows(tab, ".verdict h2", ["ann goes through to the final"])
    }

    expect shows(board, "#duel-2 .line", ["1 ann won 1 touch 2:02.00", "4 bo Withdrawn"])
    for run in [2, 4] {
      expect di.has_text(css("#run-{run} .score"), "Did not finish")
      expect di.texts(css("#run-{run} .badge")) == ["Withdrawn", "Reviewed"]
    }

    expect di.texts(css(".log p, .log q")) == [
      "Supervisor had withdrawn bo, so run 4 was recorded: did not finish",
      "ann accepted run 3",
      "mo entered run 3: 0 touches in 1:02.00",
      "ann accepted run 1",
      "Supervisor had withdrawn bo, so run 2 was recorded: did not finish",
      "mo entered run 1: 1 touch in 1:00.00",
      "Supervisor withdrew bo",
      "Called to the dock",
    ]
    log = yard.sheet(semi).log
    expect 5m <= log[1].at - log[0].at < 6m
  })
}

test "a withdrawal is in the log of a duel that its driver only reaches later, and in no other's" {
  play(() => {
    yard = before_last_run()
    yard.withdraw("cy")
    yard.drive_one(:last, 0, "62.0", semi)
    expect [1, 2, 3].map(number => yard.open_duel(yard.driver("bo"), number).count(css(".log q")))
      == [1, 0, 1]
  })
}

test "a marshal's open form gives way to the rival's, which says why and starts empty" {
  play(() => {
    yard = before_semifinal()
    yard.drive([(1, "60.0")], semi)
    mo = yard.open_duel(yard.marshal, semi)
    mo.type("Time", "70.0")
    yard.withdraw("bo")
    expect shows(mo, ".entering .state", ["bo has been withdrawn. This run is up next."])
    expect mo.texts(css(".entering h3")) == ["Run 3 ann"] and mo.value("Time") == ""
    expect mo.texts(css(".log p"))[1] == "Supervisor withdrew bo"
  })
}

test "a ruling that moves a withdrawn driver's target says who would win, and what's left to do" {
  play(() => {
    yard = after_last_run(0, "60.0")
    yard.withdraw("bo")
    sue = yard.open_duel(yard.boss, semi)
    type_ruling(sue, 3, "65.0")
    expect sue.has_text(css("#run-3 .alert"), "is confirmed, bo would get a “Did not finish”.")
    sue.click("Settle this run")
    type_ruling(sue, 1, "59.0")
    expect sue.is_visible("With this score: ann wins on touches, 0 to 99.")
    expect sue.has_text(css("#run-1 .alert"), "confirmed before the last run is recorded.")
    sue.click("Settle this run")
    sue.click("Confirm the new target")
    expect sue.texts(css(".verdict h2")) == ["ann goes through to the final"]
    expect sue.texts(css(".log p"))[1]
      == "Supervisor confirmed the target “A clean run, in 0:53.99 or quicker”"
  })
}
