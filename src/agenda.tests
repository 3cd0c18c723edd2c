import test_tabs { css }
import server/scenarios { TestClient }
import ../share/heat { Side, Slot }
import ./account { joined }
import ./lineup { rodeo_of }
import ./main { play }
import ./runs
import ./yard {
  Yard, after_last_run, before_last_run, before_semifinal, drawn, numbered_drivers, score, semi,
}

with scenarios, test_tabs

const can_protest = "This result isn't official yet, so you can still protest it."
const waiting = "Waiting for a supervisor to rule on a protest."

fn cues(person: TestClient) -> List<Text> {
  tab = person.open_tab("/")
  shown = tab.texts(css(".cue"))
  tab.close()
  shown
}

test "each person is told their next step, from the first run to the last" {
  play(() => {
    yard = drawn(["ann", "bo"])
    (ann, bo) = (yard.driver("ann"), yard.driver("bo"))
    expect cues(ann) == ["You're up next, for run 1."]
      and cues(bo) == ["ann is up next, for run 1."]
    expect cues(yard.marshal) == ["Enter run 1, for ann."] and cues(joined("cy")).is_empty()

    yard.drive([(1, "50"), (0, "45")])
    yard.enter(:third, 2, "50")
    expect cues(ann) == ["Check your entry for run 3: 2 touches in 0:50.00."]
    expect [copy ann, copy bo].map(it => it.open_tab("/").count(css(".urgent"))) == [1, 0]
    expect cues(yard.marshal) == ["Waiting for ann to accept run 3."]

    ann.send(Server.runs.ask_for_review(yard.seen(:third), "It was clean."))
    expect cues(yard.boss) == ["ann has asked for a review of run 3."]
    expect cues(bo) == ["Waiting for a supervisor to review run 3."]

    yard.boss.send(yard.ruling(:third, score(0, "50")))
    expect cues(bo) == [
      "You have the last run. To win, you need:",
      "A clean run, in any time",
      "or 1 touch, in 0:54.99 or quicker",
    ]

    yard.enter(:last, 1, "55")
    yard.accept(:last)
    expect cues(yard.marshal) == ["It's a dead heat. Start the run-off."]
    expect cues(ann) == ["It's a dead heat. A marshal will start the run-off."]
  })
}

test "a supervisor's list has reviews first, and drops a duel once it's decided" {
  play(() => {
    yard = drawn(["ann", "bo", "cy", "di", "ed", "flo", "gus", "hal"])
    yard.drive([(0, "50"), (1, "50"), (0, "50"), (0, "50")], number: 4)
    yard.drive([(0, "50")], number: 6)
    yard.enter(:first, 1, "50", number: 7)
    yard.driver("cy").send(Server.runs.ask_for_review(yard.seen(:first, 7), "No."))

    tab = yard.boss.open_tab("/")
    expect tab.texts(css("[role=group] h3")) == ["cy v flo", "bo v gus", "di v ed"]
    expect cues(yard.driver("ann")) == [can_protest] and cues(yard.driver("hal")) == [can_protest]
    tab.click("bo v gus")
    expect tab.texts(css("h1")) == ["Quarterfinal 3"]
  })
}

test "a marshal's list has a new target first and marked as urgent, and then duels that have begun" {
  play(() => {
    yard = drawn(["ann", "bo", "cy", "di", "ed", "flo", "gus", "hal"])
    yard.drive([(0, "50")], number: 5)
    yard.drive([(0, "60"), (0, "70"), (0, "71")], number: 6)
    yard.rule(:third, 0, "72", number: 6)
    yard.drive([(0, "50"), (0, "50"), (0, "50"), (0, "50")], number: 7)

    tab = yard.marshal.open_tab("/")
    expect tab.texts(css(".agenda small"))
      == [3, 2, 4, 1].map(place => "Spring Rodeo · Quarterfinal {place}")
    expect tab.texts(css(".urgent small")) == ["Spring Rodeo · Quarterfinal 3"]
  })
}

test "a rodeo that's over, or isn't drawn yet, doesn't hide the duels of a later one" {
  play(() => {
    yard = drawn(["ann", "bo"])
    yard.drive([(0, "50"), (1, "50"), (0, "50"), (0, "50")])
    yard.declare()
    _ = rodeo_of(yard.drivers.values())
    lineup.draw(rodeo_of(yard.drivers.values()))
    expect cues(yard.driver("ann")) == ["You're up next, for run 1."]
  })
}

test "a card names the truck to drive" {
  play(() => {
    yard = drawn(["ann", "bo"])
    yard.drive([(0, "50")])
    tab = yard.driver("bo").open_tab("/")
    expect tab.texts(css(".truck")) == ["B Linde"]
    for slot in [Slot.second, Slot.third] {
      yard.enter(slot, 0, "50")
      yard.accept(slot)
    }

    tab.reload()
    expect tab.texts(css(".truck")) == ["A Toyota"]
  })
}

test "a marshal's long list starts with six duels, and opens to show the rest" {
  play(() => {
    tab = numbered_drivers(16).marshal.open_tab("/")
    expect tab.count(css(".cue")) == 6
    tab.click("Show all 8")
    expect tab.count(css(".cue")) == 8
  })
}

test "a new target is on its driver's home screen, and an official is asked to confirm it" {
  play(() => {
    yard = drawn(["ann", "bo"])
    yard.drive([(0, "60.0"), (0, "70.0"), (0, "7.10")])
    yard.rule(:third, 0, "71.0")
    news: List<Text> = [
      "Your target has changed. Start afresh when the marshal tells you to.",
      "You have the last run. To win, you need:",
      "A clean run, in 1:00.99 or quicker",
    ]
    expect cues(yard.driver("bo")) == news
    expect cues(yard.driver("ann")) == ["Waiting for a marshal to tell bo their new target."]
    expect cues(yard.marshal) == ["The target has changed. Tell bo, and confirm that you have."]

    yard.marshal.send(Server.runs.confirm_target(yard.seen_target()))
    expect cues(yard.driver("bo")) == news and cues(yard.marshal) == ["Enter run 4, for bo."]
  })
}

test "a driver's home screen links to a result for as long as they can protest it" {
  play(() => {
    yard = after_last_run(0, "60.0")
    (ann, bo) = (yard.driver("ann"), yard.driver("bo"))
    expect cues(bo) == ["You're up next, for run 1.", can_protest]
    tab = ann.open_tab("/")
    tab.click("ann v bo")
    expect tab.count(css(".run button", text: "Protest")) == 4

    for slot in Slot.all { yard.protest("ann", slot, semi) }
    expect cues(ann) == [waiting] and cues(bo) == [waiting, can_protest]
    for (slot, time) in [
      (Slot.first, "60"),
      (Slot.second, "70"),
      (Slot.third, "71"),
      (Slot.last, "60"),
    ] {
      yard.rule(slot, 0, time, semi)
    }

    expect cues(ann).is_empty() and cues(yard.driver("di")) == [can_protest]
    yard.drive([(0, "50")])
    expect cues(yard.driver("di")).is_empty() and cues(bo) == ["cy is up next, for run 2."]
  })
}

test "a supervisor finds each open protest at the top of their home screen, and then the final" {
  play(() => {
    yard = after_last_run(0, "62.0")
    yard.protest("bo", :third, semi)
    expect cues(yard.boss) == ["bo has protested run 3.", waiting]
      and cues(yard.marshal) == [waiting]
    tab = yard.boss.open_tab("/")
    tab.click("ann v bo")
    expect tab.texts(css("#run-3 q")) == ["bo saw it."]

    yard.rule(:third, 0, "71.0", semi)
    yard.drive([(0, "50"), (1, "50"), (0, "50")])
    yard.enter(:last, 0, "50")
    yard.protest("cy", :second)
    expect cues(yard.boss) == ["cy has protested run 2. Run 4 has to be settled first."]
    yard.accept(:last)
    expect cues(yard.boss) == ["cy has protested run 2."] and cues(yard.marshal).is_empty()
    yard.rule(:second, 1, "50")
    expect cues(yard.boss) == ["The final is decided. Declare the result official."]
    yard.declare()
    expect cues(yard.boss).is_empty() and cues(yard.driver("cy")).is_empty()
  })
}

test "the last driver is still told their target under protest, and is told to wait" {
  play(() => {
    yard = before_last_run()
    yard.give_role("ann", :supervisor)
    yard.protest("bo", :first, semi)
    expect cues(yard.driver("bo"))[1..]
      == ["A clean run, in 1:00.99 or quicker", "Wait until a supervisor has ruled on the protest."]
    expect cues(yard.driver("ann")) == [waiting] and cues(yard.marshal) == [waiting]
    expect yard.marshal.open_tab("/").texts(css(".agenda .badge")) == ["Under protest"]
  })
}

test "a withdrawn driver isn't asked to drive, and her rival still drives both trucks" {
  play(() => {
    yard = before_semifinal()
    yard.withdraw("ann")
    expect cues(yard.marshal) == ["Enter run 2, for bo."]
    expect cues(yard.driver("ann")) == ["bo is up next, for run 2."]
    yard.drive_one(:second, 0, "70.0", semi)
    expect cues(yard.driver("bo")) == ["You have the last run. To win, you need:", "Any run at all"]
    yard.drive_one(:last, 2, "75.0", semi)
    expect yard.sheet().upper.name == "bo"
  })
}

test "a withdrawn driver whose last run is held up isn't given a target, or to be told one" {
  play(() => {
    yard = before_last_run()
    yard.protest("ann", :third, semi)
    yard.withdraw("bo")
    expect cues(yard.driver("bo")) == [waiting]
    yard.rule(:third, 0, "65.0", semi)
    expect cues(yard.driver("bo")) == ["Waiting for a marshal to confirm the new target."]
    expect cues(yard.marshal)
      == ["The target has changed. Confirm it, so that run 4 is recorded for bo."]
  })
}

test "a supervisor is asked to review the entry that a withdrawn driver left unanswered" {
  does_bo_accept = each(false, true)
  play(() => {
    yard = before_semifinal()
    yard.drive([(1, "60.0")], semi)
    yard.enter(:second, 2, "70.0", semi)
    entered = yard.sheet(semi).heat
    yard.withdraw("bo")
    expect cues(yard.boss) == ["bo has been withdrawn without answering run 2. Review it."]
    sheet = yard.sheet(semi)
    expect sheet.heat == entered and sheet.heat.second?.status == :entered
    expect sheet.log.all(line => line.by != "bo")

    yard.drive_one(:third, 0, "62.0", semi)
    for person in [yard.driver("ann"), copy yard.marshal] {
      expect cues(person) == ["Waiting for a supervisor to review run 2."]
    }

    if does_bo_accept {
      bo = yard.open_duel(yard.driver("bo"), semi)
      bo.click("Accept")
    } else {
      pat = yard.boss.open_tab("/")
      pat.click("ann v bo")
      pat.click(css("#run-2 .primary", text: "Review"))
      pat.type("Your ruling", "It stands.")
      pat.click("Settle this run")
    }

    expect yard.sheet().upper.name == "ann" and cues(yard.boss) == ["Enter run 1, for ann."]
  })
}

// Those who are left do only what their home screens ask, and the driver who has gone does nothing.
test "whenever a driver leaves, no screen waits for them, and the others are led to a result" {
  set_time_limit(5m)
  (leaver, runs_entered) = (each(Side.all), each(1..=4))
  fewest = if runs_entered == 4 { 3 } else { 0 }  // The last run waits for the other three.
  runs_accepted = each(fewest..runs_entered)
  play(() => {
    yard = drawn(["ann", "bo"])
    for slot in Slot.all[..runs_entered] {
      yard.enter(slot, slot.number, "50")
      if slot.number <= runs_accepted { yard.accept(slot) }
    }

    (gone, rival) = if leaver is :upper { ("ann", "bo") } else { ("bo", "ann") }
    yard.withdraw(gone)
    people = [yard.driver(rival), copy yard.marshal, copy yard.boss]
    while yard.sheet().heat.outcome() is :open {
      expect_no_wait_for(yard, people, leaver, gone)
      is_anyone_asked = people.any(person => does_as_asked(yard, person))
      expect is_anyone_asked
    }
  })
}

fn expect_no_wait_for(yard: Yard, people: [TestClient], leaver: Side, gone: Str) {
  for person in people {
    expect cues(person).all(it => not it.contains("Waiting for {gone}"))
  }

  tab = yard.open_duel(yard.marshal)
  unanswered = slots_with_entries(yard).filter(slot => slot.side == leaver)
  for slot in unanswered {
    expect tab.texts(css("#run-{slot.number} .state .badge")) == ["Waiting for a supervisor"]
  }

  tab.visit("/rodeos/{yard.id}/board")
  expect tab.texts(css(".stage")) == [if unanswered.is_empty() { "Under way" } else { "In review" }]
  expect not tab.has_text(css(".now"), "Up next: {gone}")
  tab.close()
}

fn slots_with_entries(yard: Yard) -> List<Slot> {
  heat = yard.sheet().heat
  Slot.all.filter(slot => heat.run(slot)?.status == :entered)
}

// Returns false if they're asked to do nothing.
fn does_as_asked(yard: Yard, person: TestClient) -> Bool {
  prompt = cues(person).first() else return false
  slot = Slot.all.first_where(it => prompt.contains("run {it.number}")) else return false
  if prompt.starts_with("Enter") {
    person.send(Server.runs.enter(yard.seen(slot), score(slot.number, "50")))
  } else if prompt.starts_with("Check your entry") {
    person.send(Server.runs.accept(yard.seen(slot)))
  } else if prompt.ends_with("Review it.") {
    person.send(yard.ruling(slot, score(slot.number, "50")))
  } else {
    return false
  }

  true
}

test "a supervisor is asked to decide between two withdrawn drivers" {
  play(() => {
    yard = drawn(["ann", "bo"])
    for name in ["ann", "bo"] { yard.withdraw(name) }
    expect cues(yard.boss)
      == ["Both drivers have been withdrawn. Review a run to score one of them ahead."]
    expect cues(yard.marshal)
      == ["Both drivers have been withdrawn. A supervisor will score one ahead."]
  })
}
