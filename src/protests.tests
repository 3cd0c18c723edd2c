// Protests, and what waits for them. Most scenes are Ann and Bo's semifinal.
import tasks
import test_tabs { BrowserTab, css, wait }
import server/scenarios { kill, start }
import ../share/heat { Slot }
import ./finals
import ./main { play }
import ./runs
import ./yard {
  Yard, after_last_run, before_last_run, drawn, race, says, score, semi, shows, type_ruling,
}
import ./standings

with scenarios, test_tabs

test "the last run and a run-off each wait for a protest, and a ruling can leave a dead heat" {
  play(() => {
    yard = before_last_run()
    yard.protest("bo", :first, semi)
    expect yard.enter(:last, 0, "62.0", semi) fails e
      and e.message
        == "Not entered. This duel is under protest, so its last run waits for a supervisor's ruling."
    yard.rule(:first, 0, "60.0", semi)
    yard.enter(:last, 0, "62.0", semi)
    yard.accept(:last, semi)
    expect yard.sheet(1).upper.name == "ann"

    yard.protest("bo", :last, semi)
    yard.boss.send(yard.ruling(:last, score(0, "61.0"), number: semi, prefers_fresh_run: true))
    expect yard.sheet(semi).heat.outcome() == :dead_heat
    expect yard.sheet(1) fails e and e.kind is :not_found

    yard.protest("ann", :second, semi)
    run_off = Server.runs.start_run_off(yard.seen(:last, semi))
    expect not yard.sheet(semi).may_start_run_off
    expect yard.marshal.send(run_off) fails e and e.message.contains("under protest")
    yard.rule(:second, 0, "70.0", semi)
    too_late = Server.runs.protest(yard.seen(:third, semi), "And that one.")
    yard.marshal.send(run_off)
    expect yard.driver("ann").send(too_late) fails e and e.message.contains("A run-off has started")

    yard.drive([(0, "50")], semi)
    yard.protest("bo", :first, semi)
  })
}

test "a protest of the first run can give the last driver the win, with no fresh run" {
  play(() => {
    yard = after_last_run(1, "55.0")
    expect yard.sheet(1).upper.name == "ann"
    yard.protest("bo", :first, semi)
    yard.rule(:first, 1, "60.0", semi)
    expect yard.sheet(1).upper.name == "bo"
      and yard.sheet(semi).heat.last?.score == score(1, "55.0")
    yard.enter(:first, 0, "50")
  })
}

test "a final isn't declared while it's under protest, and takes none once it is" {
  play(() => {
    yard = after_last_run(0, "62.0")
    yard.drive([(0, "50"), (1, "50"), (0, "50"), (0, "50")])
    declaring = Server.finals.declare(yard.seen_final())
    yard.protest("cy", :second)
    expect yard.boss.send(declaring) fails e and e.message.contains("under protest")
    kill()
    start([])
    expect yard.declare() fails e and e.message.contains("under protest")
    expect not yard.sheet().may_declare

    yard.rule(:second, 1, "50")
    yard.declare()
    expect yard.protest("cy", :first) fails e and e.message.contains("This result is official")
    expect yard.rule(:first, 0, "50") fails e and e.message.contains("This result is official")
  })
}

test "the final waits for a protest in either semifinal" {
  play(() => {
    yard = after_last_run(0, "60.0")
    yard.protest("ann", :last, semi)
    yard.protest("di", :first, 3)
    expect yard.enter(:first, 0, "50") fails e
      and e.message.contains("Semifinal 1 is under protest")
    yard.rule(:last, 0, "60.0", semi)
    expect yard.enter(:first, 0, "50") fails e
      and e.message.contains("Semifinal 2 is under protest")
  })
}

test "a protest is refused if its run has changed, but not if the rival has protested it too" {
  play(() => {
    yard = before_last_run()
    protesting = Server.runs.protest(yard.seen(:first, semi), "It was slower.")
    for name in ["ann", "bo"] { yard.driver(name).send(protesting) }
    yard.rule(:first, 0, "60.0", semi)
    expect yard.sheet(semi).offers.all(offer => offer.protests.is_empty())

    stale = Server.runs.protest(yard.seen(:second, semi), "It was slower.")
    yard.rule(:second, 0, "70.0", semi)
    expect yard.driver("ann").send(stale) fails e and e.code == "changed_elsewhere"
  })
}

test "a protest made while the last run is unsettled doesn't stop that from being settled" {
  play(() => {
    yard = before_last_run()
    yard.enter(:last, 0, "6.0", semi)
    yard.protest("ann", :first, semi)
    expect yard.rule(:first, 0, "60.0", semi) fails e and e.message.contains("until it's settled")
    yard.enter(:last, 0, "60.0", semi)
    yard.accept(:last, semi)
    expect yard.enter(:first, 0, "50") fails e and e.message.contains("under protest")
    yard.rule(:first, 0, "60.0", semi)
    yard.enter(:first, 0, "50")
  })
}

test "setting a run aside closes its protests and no others, and the fresh one can be protested" {
  play(() => {
    yard = after_last_run(0, "60.0")
    yard.protest("ann", :last, semi)
    yard.protest("ann", :second, semi)
    yard.rule(:third, 0, "65.0", semi)
    expect yard.sheet(semi).offers.map(offer => offer.protests.size) == [0, 1, 0, 0]

    yard.marshal.send(Server.runs.confirm_target(yard.seen_target(semi)))
    yard.rule(:second, 0, "70.0", semi)
    yard.enter(:last, 0, "54.0", semi)
    yard.accept(:last, semi)
    yard.protest("ann", :last, semi)
  })
}

// ## On the screens

fn send_protest(tab: BrowserTab, run: Int, reason: Str) {
  tab.click(css("#run-{run} button", text: "Protest"))
  tab.type("What's wrong with this run?", reason)
  tab.click("Send to a supervisor")
}

test "a mistyped last run is protested by the rival, and she goes through in its driver's place" {
  play(() => {
    yard = after_last_run(0, "7.10")
    for person in [yard.driver("cy"), copy yard.marshal, copy yard.boss] {
      expect not yard.open_duel(person, semi).is_visible("Protest")
      expect person.send(Server.runs.protest(yard.seen(:last, semi), "Too quick.")) fails e
        and e.kind is :forbidden
    }

    for_bo = Server.runs.enter(yard.seen(:first), score(0, "50"))
    bracket = yard.marshal.open_tab("/rodeos/{yard.id}")
    board = yard.boss.open_tab("/rodeos/{yard.id}/board")
    ann = yard.open_duel(yard.driver("ann"), semi)
    send_protest(ann, 4, "Nobody drives it in 7 seconds.")
    expect ann.count(css(".run button", text: "Protest")) == 3
    expect shows(bracket, ".stage", ["Under protest", "On hold"])
    expect shows(board, ".verdict h2", ["Under protest", "bo goes through to the final"])
    expect not board.has_text(css("body"), "7 seconds")
    for person in [yard.driver("bo"), copy yard.marshal] {
      tab = yard.open_duel(person, semi)
      expect tab.texts(css(".protested > *"))
        == ["Under protest", "A supervisor has yet to rule on run 4."]
      expect tab.texts(css(".protest")) == ["Under protest by ann"]
      expect not tab.received_text().contains("7 seconds")
    }

    sue = yard.open_duel(yard.boss, semi)
    expect sue.texts(css("#run-4 q")) == ["Nobody drives it in 7 seconds."]
    type_ruling(sue, 4, "71.0")
    expect sue.is_visible("With this score: ann wins on time, by 0:10.00, with the touches level.")
    sue.click("Settle this run")
    expect sue.texts(css(".figures")) == ["0 touches 2:11.00", "0 touches 2:21.00"]
    expect sue.texts(css(".verdict h2")) == ["ann goes through to the final"]
    expect sue.texts(css(".log p"))[..3] == [
      "Supervisor reviewed run 4: 0 touches in 1:11.00",
      "That changed the result from “bo wins, by 0 touches in 1:17.10 to 0 touches in 2:11.00” to “ann wins, by 0 touches in 2:11.00 to 0 touches in 2:21.00”.",
      "ann protested run 4",
    ]
    expect shows(bracket, "#duel-1 .name", ["ann", "cy"]) and shows(bracket, ".stage", ["Ready"])
    expect standing(yard, "bo") == ("Out in the semifinals", 2)
    expect yard.marshal.send(for_bo) fails e
      and e.message == "Someone else has gone through to this duel since you saw it."
  })
}

// Their result, and how many of their runs count.
fn standing(yard: Yard, name: Str) -> (Text, Int) {
  row = yard.boss.send(Server.standings.get(yard.id)).first_where(it => it.name == name) else never
  (row.result, row.runs)
}

test "a marshal keeps his time and count while a protest is heard, and his entry ends the hearing" {
  play(() => {
    yard = after_last_run(0, "60.0")
    mo = yard.open_duel(yard.marshal)
    mo.click("Start the clock")
    mo.click("One more touch")
    wait(20s)
    yard.protest("ann", :second, semi)
    why = "Semifinal 1 is under protest, so this duel waits for a supervisor's ruling."
    wait(20s)
    expect mo.is_visible(why)
    mo.click("Stop the clock")
    time = mo.value("Time")
    mo.click("Enter run")
    expect mo.has_text(css("#run-1 form"), "Not entered. {why}") and time.starts_with("0:40.")
    expect mo.value("Time") == time and mo.value("Cones touched") == "1"

    yard.rule(:second, 0, "70.0", semi)
    expect yard.protest("ann", :second, semi) fails e
      and e.message == "You've already protested that run."
    expect shows(mo, ".entering .state", ["Up next"])
    mo.click("Enter run")
    expect yard.sheet().heat.first?.score == score(1, time)
    expect yard.protest("ann", :last, semi) fails e
      and e.message.contains("This result is official")
    for slot in Slot.all {
      expect yard.rule(slot, 0, "60.0", semi) fails e
        and e.message.contains("This result is official")
    }

    for person in [yard.driver("ann"), copy yard.boss] {
      expect yard.open_duel(person, semi).count(css(".run button")) == 0
    }
  })
}

test "a driver's protest of her own run moves the target, and her rival drives again and wins" {
  play(() => {
    yard = after_last_run(0, "60.0")
    send_protest(yard.open_duel(yard.driver("ann"), semi), 3, "I was quicker than that.")
    yard.rule(:third, 0, "65.0", semi)
    bo = yard.open_duel(yard.driver("bo"), semi)
    expect bo.texts(css(".verdict h2")) == ["Your target has changed", "To win, you need"]
    expect bo.texts(css(".verdict li")) == ["A clean run, in 0:54.99 or quicker"]
    expect yard.sheet(1) fails e and e.kind is :not_found
    expect standing(yard, "bo") == ("Still in", 1) and standing(yard, "ann") == ("Still in", 2)

    expect yard.enter(:last, 0, "54.0", semi) fails e and e.message.contains("First confirm")
    mo = yard.open_duel(yard.marshal, semi)
    mo.click("Confirm the new target")
    mo.type("Time", "54.0")
    mo.click("Enter run")
    yard.accept(:last, semi)
    expect yard.sheet(1).upper.name == "bo" and standing(yard, "bo") == ("Still in", 2)
    expect mo.texts(css(".log p"))
        .filter(line => line.contains("entered run 2") or line.contains("entered run 4"))
      == [
        "mo entered run 4: 0 touches in 0:54.00",
        "mo entered run 4: 0 touches in 1:00.00",
        "mo entered run 2: 0 touches in 1:10.00",
      ]
  })
}

test "a ruling is stopped until its supervisor has been shown a new protest" {
  has_heard = each(true, false)
  play(() => {
    yard = after_last_run(0, "60.0")
    sue = yard.open_duel(yard.boss, semi)
    type_ruling(sue, 4, "60.0")
    if not has_heard {
      sue.set_network(:late_request(2s))
      sue.click("Settle this run")
    }

    yard.protest("ann", :last, semi)
    if has_heard {
      expect shows(sue, "#run-4 q", ["ann saw it."])
      sue.click("Settle this run")
    }

    why = if has_heard { "has changed since" } else { "This run has just been protested." }
    expect says(sue, why)
    sue.set_network(:ok)
    wait(1m)
    expect yard.sheet(semi).is_under_protest and sue.texts(css("#run-4 q")) == ["ann saw it."]
    sue.click("Settle this run")
    expect not yard.sheet(semi).is_under_protest
  })
}

// ## At the same time

test "of a protest and the next duel's first run, just one is saved" {
  play(() => {
    yard = after_last_run(0, "60.0")
    saved = race([
      (yard.driver("ann"), Server.runs.protest(yard.seen(:last, semi), "Too quick.")),
      (copy yard.marshal, Server.runs.enter(yard.seen(:first), score(0, "50"))),
    ])
    sheet = yard.sheet(semi)
    expect saved[0] != saved[1]
      and (sheet.is_under_protest, sheet.is_official) == (saved[0], saved[1])
  })
}

test "of a protest and a declaration, just one is saved" {
  play(() => {
    yard = drawn(["ann", "bo"])
    yard.drive([(0, "60"), (0, "70"), (0, "71"), (0, "62")])
    saved = race([
      (yard.driver("bo"), Server.runs.protest(yard.seen(:last), "Too slow.")),
      (copy yard.boss, Server.finals.declare(yard.seen_final())),
    ])
    sheet = yard.sheet()
    expect saved[0] != saved[1]
      and (sheet.is_under_protest, sheet.is_official) == (saved[0], saved[1])
  })
}

test "of a ruling that puts a driver out and his run in the next duel, just one is saved" {
  play(() => {
    yard = after_last_run(0, "7.10")
    saved = race([
      (copy yard.boss, yard.ruling(:last, score(0, "71.0"), number: semi)),
      (copy yard.marshal, Server.runs.enter(yard.seen(:first), score(0, "50"))),
    ])
    expect saved[0] != saved[1] and yard.sheet().upper.name == if saved[0] { "ann" } else { "bo" }
  })
}
