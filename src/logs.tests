// A duel's log, and who can read the reasons in it.
import test_tabs { css, wait }
import server/scenarios { TestClient }
import ../share/heat { Slot }
import ./duels
import ./main { play }
import ./rodeos { rename_trucks }
import ./runs
import ./yard { Yard, drawn, score }

with scenarios, test_tabs

test "the log has every step, and a driver's reason only for them and the supervisors" {
  play(() => {
    yard = drawn(["ann", "bo"])
    yard.enter(:first, 1, "50")
    yard.enter(:first, 2, "50")
    yard.driver("ann").send(Server.runs.ask_for_review(yard.seen(:first), "Mo was on the phone."))
    yard.boss.send(yard.ruling(:first, score(0, "50.5"), note: "Clean on the video."))

    tab = yard.open_duel(yard.marshal)
    expect tab.texts(css(".log p")) == [
      "Supervisor reviewed run 1: 0 touches in 0:50.50",
      "ann asked for a review of run 1",
      "mo corrected run 1: 2 touches in 0:50.00",
      "mo entered run 1: 1 touch in 0:50.00",
    ]
    expect tab.texts(css("#run-1 .score")) == ["0 touches 0:50.50"]
      and tab.texts(css(".run .badge")) == ["Reviewed"]
    expect tab.texts(css(".log q")) == ["Clean on the video."]
    for person in [yard.driver("ann"), copy yard.boss] {
      expect yard.open_duel(person).texts(css(".log q"))
        == ["Clean on the video.", "Mo was on the phone."]
    }
  })
}

test "the log keeps a dead heat's runs, and says who started the run-off and when" {
  play(() => {
    yard = drawn(["ann", "bo"])
    yard.drive([(1, "50"), (0, "52"), (0, "51"), (1, "49")])
    wait(2h)
    yard.marshal.send(Server.runs.start_run_off(yard.seen(:last)))

    tab = yard.open_duel(yard.driver("ann"))
    expect tab.texts(css(".log p")) == [
      "mo started a run-off",
      "bo accepted run 4",
      "mo entered run 4: 1 touch in 0:49.00",
      "ann accepted run 3",
      "mo entered run 3: 0 touches in 0:51.00",
      "bo accepted run 2",
      "mo entered run 2: 0 touches in 0:52.00",
      "ann accepted run 1",
      "mo entered run 1: 1 touch in 0:50.00",
    ]
    expect tab.texts(css(".log time"))[..2] == ["11:00 AM", "9:00 AM"]
  })
}

test "the log says which day each thing was done on" {
  play(() => {
    yard = drawn(["ann", "bo"])
    yard.drive([(0, "50")])
    wait(48h)
    yard.enter(:second, 0, "50")
    expect yard.open_duel(yard.marshal).texts(css(".log .day"))
      == ["Wednesday, March 3, 2027", "Monday, March 1, 2027"]
  })
}

test "a truck's new name goes in each duel's log, even a decided one's" {
  play(() => {
    yard = drawn(["ann", "bo", "cy"])
    rename_trucks(yard, "Toyta", "Lind")
    yard.drive([(0, "50"), (1, "50"), (0, "50"), (0, "50")], number: 3)
    wait(1m)
    rename_trucks(yard, "Toyota", "Lind")
    wait(1m)
    yard.enter(:first, 0, "50")
    wait(1m)
    rename_trucks(yard, "Toyota", "Linde")

    mended_a = "Supervisor renamed truck A from “Toyta” to “Toyota”"
    mended_b = "Supervisor renamed truck B from “Lind” to “Linde”"
    expect yard.open_duel(yard.marshal).texts(css(".log p"))
      == [mended_b, "mo entered run 1: 0 touches in 0:50.00", mended_a]
    expect yard.open_duel(yard.marshal, number: 3).texts(css(".log p"))[..3]
      == [mended_b, mended_a, "cy accepted run 4"]
  })
}

// ## Reasons

test "each run that's in review shows its own driver's reason" {
  play(() => {
    yard = drawn(["ann", "bo"])
    yard.enter(:first, 1, "50")
    yard.enter(:second, 1, "45")
    yard.driver("ann").send(Server.runs.ask_for_review(yard.seen(:first), "It was the wind."))
    yard.driver("bo").send(Server.runs.ask_for_review(yard.seen(:second), "It was down already."))
    expect yard.open_duel(yard.boss).texts(css(".run q"))
      == ["It was the wind.", "It was down already."]
    expect yard.open_duel(yard.driver("ann")).texts(css(".run q")) == ["It was the wind."]
  })
}

fn reasons(yard: Yard, person: TestClient, number: Int) -> List<Text> {
  person.send(Server.duels.get(yard.id, number)).log.filter_map(line => copy line.reason)
}

test "a supervisor reads every reason but her own rival's, even once their duel is decided" {
  play(() => {
    yard = drawn(["sue", "bo", "cy", "ann"])
    sue = yard.driver("sue")
    yard.give_role("sue", :supervisor)
    for (number, slot, name, reason) in [
      (2, Slot.first, "sue", "It was the wind."),
      (2, Slot.second, "ann", "Sue moved the cone."),
      (3, Slot.first, "bo", "It was down already."),
      (3, Slot.second, "cy", "The clock was late."),
    ] {
      yard.enter(slot, 1, "50", number)
      yard.driver(name).send(Server.runs.ask_for_review(yard.seen(slot, number), reason))
    }

    if each(false, true) {
      for slot in Slot.all {
        if slot.number > 2 { yard.enter(slot, slot.number, "50", number: 2) }
        yard.accept(slot, number: 2)
      }

      expect yard.sheet(2).heat.outcome() == :won(:upper)
    }

    expect yard.open_duel(sue, number: 2).texts(css(".log q")) == ["It was the wind."]
    expect reasons(yard, sue, 2) == ["It was the wind."]
    expect reasons(yard, yard.boss, 2) == ["It was the wind.", "Sue moved the cone."]
    expect reasons(yard, yard.marshal, 2).is_empty()
    expect reasons(yard, sue, 3) == ["It was down already.", "The clock was late."]
  })
}
