// What a duel's screen shows.
import test_tabs { becomes_true, css }
import server/scenarios
import ./account { joined }
import ./main { play }
import ./runs
import ./yard { drawn, score }

with scenarios, test_tabs

test "a duel that hasn't begun shows who drives which truck, and in what order" {
  play(() => {
    yard = drawn(["ann", "bo"])
    tab = joined("cy").open_tab("/rodeos/{yard.id}")
    tab.click(css(".pairing a"))
    expect tab.texts(css(".run h3")) == ["Run 1 ann", "Run 2 bo", "Run 3 ann", "Run 4 bo"]
    expect tab.texts(css(".run .truck")) == ["A Toyota", "B Linde", "B Linde", "A Toyota"]
    expect tab.texts(css(".figures")) == ["Yet to drive", "Yet to drive"]
    expect tab.count(css(".verdict")) == 0 and tab.count(css(".run button")) == 0
  })
}

test "the last driver is told what they need, once the other three runs are settled" {
  play(() => {
    yard = drawn(["ann", "bo"])
    yard.drive([(2, "58.40"), (1, "55.15")])
    yard.enter(:third, 1, "1:02.35")
    tab = yard.open_duel(yard.driver("bo"))
    expect tab.texts(css(".figures")) == ["3 touches 2:00.75", "1 touch 0:55.15"]
    expect tab.texts(css(".basis")) == ["Both runs, unconfirmed", "After one run"]
    expect tab.texts(css(".verdict h2")) == ["The last run is on hold"]

    yard.accept(:third)
    expect becomes_true(15s, () => tab.texts(css(".verdict h2")) == ["To win, you need"])
    expect tab.texts(css(".verdict li"))
      == ["1 touch or fewer, in any time", "2 touches, in 1:05.59 or quicker"]
    expect yard.open_duel(yard.driver("ann")).texts(css(".verdict h2")) == ["To win, bo needs"]

    yard.enter(:last, 2, "1:05.59")
    expect becomes_true(15s, () => tab.texts(css(".verdict h2")) == ["If the last entry stands"])
    yard.accept(:last)
    expect becomes_true(15s, () => tab.texts(css(".verdict h2")) == ["bo is the champion"])
    expect tab.texts(css(".verdict p")) == ["bo wins on time, by 0:00.01, with the touches level."]
    expect tab.texts(css(".tally.winner h2")) == ["bo"]
  })
}

test "a driver who can't catch up is told so, and the other goes through" {
  play(() => {
    yard = drawn(["ann", "bo", "cy"])
    yard.drive([(1, "70"), (2, "30"), (0, "70")], number: 3)
    tab = yard.open_duel(yard.driver("cy"), number: 3)
    expect tab.texts(css(".verdict h2")) == ["You can't win this one"]
    yard.enter(:last, 0, "30", number: 3)
    yard.accept(:last, number: 3)
    tab.reload()
    expect tab.texts(css(".verdict > *"))
      == ["bo goes through to the final", "bo wins on touches, 1 to 2, despite the slower time."]
  })
}

test "the log has every step, and a driver's reason only for them and the supervisors" {
  play(() => {
    yard = drawn(["ann", "bo"])
    yard.enter(:first, 1, "50")
    yard.enter(:first, 2, "50")
    yard.driver("ann").send(Server.runs.ask_for_review(yard.seen(:first), "Mo was on the phone."))
    yard.boss.send(Server.runs.review(yard.seen(:first), score(0, "50.5"), "Clean on the video."))

    tab = yard.open_duel(yard.marshal)
    expect tab.texts(css(".log p")) == [
      "Supervisor reviewed run 1: 0 touches in 0:50.50",
      "ann asked for a review of run 1",
      "mo corrected run 1: 2 touches in 0:50.00",
      "mo entered run 1: 1 touch in 0:50.00",
    ]
    expect tab.texts(css("#run-1 .score")) == ["0 touches 0:50.50"]
      and tab.texts(css(".run .badge")) == ["Reviewed"]
    expect tab.texts(css(".log q")) == ["Clean on the video."]
    for person in [yard.driver("ann"), copy yard.boss] {
      expect yard.open_duel(person).texts(css(".log q"))
        == ["Clean on the video.", "Mo was on the phone."]
    }
  })
}

test "an address that has no duel says so" {
  play(() => {
    yard = drawn(["ann", "bo", "cy"])
    tab = yard.open_duel(yard.marshal, number: each(1, 2, 127))
    expect tab.is_visible("That duel isn't in the bracket yet.")
  })
}
