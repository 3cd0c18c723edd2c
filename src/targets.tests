// What the last driver is told that they need, and what happens when a ruling changes it.
import test_tabs { css, wait }
import server/scenarios
import ./main { play }
import ./runs
import ./timing { entry_form }
import ./yard { drawn, says, score, shows, type_ruling }

with scenarios, test_tabs

test "the last driver is told what they need, once the other three runs are settled" {
  play(() => {
    yard = drawn(["ann", "bo"])
    yard.drive([(2, "58.40"), (1, "55.15")])
    yard.enter(:third, 1, "1:02.35")
    tab = yard.open_duel(yard.driver("bo"))
    expect tab.texts(css(".figures")) == ["3 touches 2:00.75", "1 touch 0:55.15"]
    expect tab.texts(css(".basis")) == ["Both runs, unconfirmed", "After one run"]
    expect tab.texts(css(".verdict h2")) == ["The last run is on hold"]
    expect tab.texts(css("#run-4 p")) == ["Still to come"]

    yard.accept(:third)
    expect shows(tab, ".verdict h2", ["To win, you need"])
    expect tab.texts(css("#run-4 p")) == ["Up next"]
    expect tab.texts(css(".verdict li"))
      == ["1 touch or fewer, in any time", "2 touches, in 1:05.59 or quicker"]
    expect yard.open_duel(yard.driver("ann")).texts(css(".verdict h2")) == ["To win, bo needs"]

    yard.enter(:last, 2, "1:05.59")
    expect shows(tab, ".verdict h2", ["If the last entry stands"])
    expect tab.count(css(".tally.winner")) == 0
    yard.accept(:last)
    expect shows(tab, ".verdict h2", ["bo is the provisional champion"])
    expect tab.texts(css(".verdict p")) == ["bo wins on time, by 0:00.01, with the touches level."]
    expect tab.texts(css(".tally.winner h2")) == ["bo"]
  })
}

// Ann's total is 2 touches in 1:40.00, and Bo's first run decides what kind of target he has.
test "the duel's screen, the first screen and the big screen give the same target" {
  cases: List<((Int, Str), List<Text>)> = [
    ((2, "40"), ["A clean run, in 0:59.99 or quicker"]),
    ((1, "1:40"), ["A clean run, in any time"]),
    ((0, "1:40"), ["1 touch or fewer, in any time"]),
    ((2, "1:39.99"), []),
  ]

  (first_run, ways) = each(cases)
  play(() => {
    yard = drawn(["ann", "bo"])
    yard.drive([(1, "50"), first_run, (1, "50")])
    tab = yard.open_duel(yard.driver("bo"))
    expect tab.texts(css(".verdict li")) == ways
    expect tab.is_visible("You can't win this one") == ways.is_empty()
    tab.visit("/")
    expect tab.texts(css(".way")) == ways
    expect tab.is_visible("You have the last run, though it can't win you the duel.")
      == ways.is_empty()
    tab.visit("/rodeos/{yard.id}/board")
    expect tab.texts(css(".verdict li")) == ways
    expect tab.is_visible("bo can't win this one") == ways.is_empty()
  })
}

test "an accepted run can be reviewed until the last is entered, and the target goes by the ruling" {
  play(() => {
    yard = drawn(["ann", "bo"])
    yard.drive([(1, "50"), (0, "45")])
    yard.enter(:third, 0, "50")
    (bo, boss) = (yard.open_duel(yard.driver("bo")), yard.open_duel(yard.boss))
    boss.click(css("#run-1 button", text: "Review"))
    expect boss.has_text(css("#run-1"), "Once the last run is entered, the first three can't")
    boss.click("One touch fewer")
    boss.type("Time", "48")
    boss.type("Your ruling", "Clean on the video.")
    boss.click("Settle this run")
    expect boss.count(css(".run button", text: "Review")) == 3

    yard.accept(:third)
    expect shows(bo, ".verdict li", ["A clean run, in 0:52.99 or quicker"])
    expect shows(boss, ".run .badge", ["Reviewed", "Accepted", "Accepted"])
    expect boss.count(css(".run button", text: "Review")) == 3

    yard.enter(:last, 0, "50")
    expect shows(boss, ".run button", ["Correct", "Review"])
      and boss.texts(css("#run-4 button")) == ["Correct", "Review"]
  })
}

// ## A target that changes

pub const confirm = "Confirm the new target"

test "a slip is put right, everyone is shown the new target, and its driver wins by it" {
  play(() => {
    yard = drawn(["ann", "bo"])
    yard.drive([(0, "60.0"), (0, "70.0"), (0, "7.10")])
    (bo, mo) = (yard.open_duel(yard.driver("bo")), yard.open_duel(yard.marshal))
    (boss, board) = (yard.open_duel(yard.boss), yard.boss.open_tab("/rodeos/{yard.id}/board"))
    expect bo.texts(css(".verdict h2")) == ["You can't win this one"]

    target = "A clean run, in 1:00.99 or quicker"
    change = "the target from “No run can win” to “{target}”."
    type_ruling(boss, 3, "71.0")
    expect boss.has_text(
      css("#run-3 .alert"),
      "This would change {change} The old one would be withdrawn",
    )
    boss.click("Settle this run")
    expect shows(bo, ".verdict h2", ["Your target has changed", "To win, you need"])
    expect shows(board, ".verdict h2", ["The target has changed", "To win, bo needs"])
    expect bo.texts(css(".verdict li")) == [target] and board.texts(css(".verdict li")) == [target]
    expect not bo.is_visible(confirm) and board.count(css(".up-next")) == 0
    expect shows(mo, ".verdict li", [target]) and not mo.is_visible("Enter run")
    expect mo.has_text(css("#run-4"), "The target has changed, so this run waits")
    expect yard.enter(:last, 0, "60.99") fails e and e.message.contains("The target has changed")

    mo.click(confirm)
    expect shows(bo, ".changed p", ["The last run starts afresh."])
    mo.type("Time", "60.99")
    mo.click("Enter run")
    expect yard.rule(:first, 0, "59") fails e and e.message.contains("the first three can't change")
    expect shows(bo, ".verdict h2", ["If the last entry stands"])
    bo.click("Accept")
    expect bo.texts(css(".verdict p")) == ["bo wins on time, by 0:00.01, with the touches level."]
    expect bo.texts(css(".log p"))[..5] == [
      "bo accepted run 4",
      "mo entered run 4: 0 touches in 1:00.99",
      "mo confirmed that the last driver has been told “{target}”, and will start afresh",
      "Supervisor reviewed run 3: 0 touches in 1:11.00",
      "That changed {change}",
    ]
  })
}

test "a run that was begun before the target changed is dropped, even if it's changed back" {
  (is_offline, is_reloaded) = (each(true, false), each(true, false))
  play(() => {
    yard = drawn(["ann", "bo"])
    yard.drive([(0, "60.0"), (0, "70.0"), (0, "71.0")])
    (mo, entering) =
      (yard.open_duel(yard.marshal), Server.runs.enter(yard.seen(:last), score(1, "50")))
    mo.type("Time", "50")
    mo.click("Start the clock")
    mo.click("One more touch")
    if is_offline { mo.set_network(:offline) }

    boss = yard.open_duel(yard.boss)
    for time in ["72.0", "71.0"] {
      type_ruling(boss, 3, time)
      boss.click("Settle this run")
    }

    boss.click(confirm)
    expect yard.marshal.send(entering) fails e and e.message.contains("has to start afresh")
    mo.set_network(:ok)
    if is_reloaded { mo.reload() }
    expect shows(mo, ".changed p", ["The last run starts afresh."], within: 1m)
    expect entry_form(mo) == ("", "0", false)
    mo.type("Time", "55")
    mo.click("Enter run")
    expect yard.sheet().heat.last?.score == score(0, "55")
  })
}

test "an entry that's overtaken by a new target and its confirmation is refused, and isn't kept" {
  play(() => {
    yard = drawn(["ann", "bo"])
    yard.drive([(0, "60.0"), (0, "70.0"), (0, "71.0")])
    mo = yard.open_duel(yard.marshal)
    mo.type("Time", "50")
    mo.set_network(:late_request(5s))
    mo.click("Enter run")
    yard.rule(:third, 0, "72.0")
    yard.boss.send(Server.runs.confirm_target(yard.seen_target()))
    expect says(mo, "has to start afresh")
    mo.set_network(:ok)
    wait(1m)
    expect entry_form(mo) == ("", "0", false) and yard.sheet().heat.last is none
  })
}

test "a target that changes under the marshal's thumb stops their confirmation" {
  play(() => {
    yard = drawn(["ann", "bo"])
    yard.drive([(0, "60.0"), (0, "70.0"), (0, "7.10")])
    yard.rule(:third, 0, "71.0")
    mo = yard.open_duel(yard.marshal)
    yard.rule(:third, 0, "72.0")
    expect shows(mo, ".verdict li", ["A clean run, in 1:01.99 or quicker"])
    mo.click(confirm)
    expect mo.has_text(css("body"), "has changed since") and yard.sheet().heat.awaits_confirmation
    mo.click(confirm)
    expect mo.is_visible("Enter run")
  })
}

test "a ruling that leaves the target as it was doesn't disturb the last run" {
  play(() => {
    yard = drawn(["ann", "bo"])
    yard.drive([(1, "30.0"), (0, "70.0"), (0, "30.0")])
    (mo, boss) = (yard.open_duel(yard.marshal), yard.open_duel(yard.boss))
    mo.click("Start the clock")
    type_ruling(boss, 3, "35.0")
    expect boss.count(css("#run-3 .alert")) == 0
    boss.click("Settle this run")
    expect shows(mo, ".run .badge", ["Accepted", "Accepted", "Reviewed"])
    expect mo.texts(css(".verdict li")) == ["A clean run, in any time"]
    for tab in [yard.open_duel(yard.driver("bo")), yard.driver("bo").open_tab("/")] {
      expect not tab.has_text(css("body"), "changed")
    }

    wait(1m)
    mo.click("Stop the clock")
    mo.click("Enter run")
    expect (yard.sheet().heat.last?.score.time else 0) >= 6_000
  })
}

test "a supervisor's own ruling doesn't stop their next, on another run" {
  play(() => {
    yard = drawn(["ann", "bo"])
    yard.drive([(0, "60.0"), (0, "70.0"), (0, "7.10")])
    boss = yard.open_duel(yard.boss)
    for run in [3, 1, 2] {
      type_ruling(boss, run, "71.0")
      boss.click("Settle this run")
    }

    expect yard.sheet().heat.target() == some(:on_time(score(0, "70.99")))
  })
}

test "a ruling that's overtaken by the target doesn't withdraw it until its form has warned" {
  play(() => {
    yard = drawn(["ann", "bo"])
    yard.drive([(0, "60.0"), (0, "70.0")])
    yard.enter(:third, 0, "71.0")
    boss = yard.open_duel(yard.boss)
    type_ruling(boss, 1, "61.0")
    boss.set_network(:late_request(2s))
    boss.click("Settle this run")
    yard.accept(:third)
    expect says(boss, "would now change the last run's", "#run-1")
    boss.set_network(:ok)
    wait(1m)
    expect boss.has_text(css("#run-1"), "The old one would be withdrawn")
    expect yard.sheet().heat.target_changes == 0
    boss.click("Settle this run")
    expect yard.sheet().heat.target_changes == 1
  })
}
