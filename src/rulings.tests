// A supervisor puts a wrong result right. Each scene is Ann and Bo's semifinal.
import test_tabs { becomes_true, css, wait }
import server/scenarios
import ./main { play }
import ./yard { Yard, after_last_run, before_last_run, score, semi, shows, type_ruling }
import ./finals
import ../share/heat { Slot }
import ./runs

with scenarios, test_tabs

const set_aside = "Set the last run aside, as it was driven to another target"

fn finalists(yard: Yard) -> List<Text> {
  yard.marshal.open_tab("/rodeos/{yard.id}").texts(css("#duel-1 .name"))
}

test "a second ruling still goes by the target that the last driver was told" {
  play(() => {
    yard = before_last_run()
    yard.enter(:last, 0, "50.0", semi)
    expect yard.rule(:third, 0, "65.0", semi) fails e and e.message.contains("until it's settled")
    yard.accept(:last, semi)
    yard.rule(:third, 0, "65.0", semi)
    expect finalists(yard) == ["bo", "cy"] and yard.sheet(semi).heat.target_changes == 0

    sue = yard.open_duel(yard.boss, semi)
    type_ruling(sue, 4, "58.0")
    expect sue.has_text(css("#run-4 .alert"), "The last run would be set aside")
    expect not sue.is_visible(set_aside) and sue.count(css(".consequence")) == 0
    sue.click("Settle this run")
    expect sue.texts(css(".verdict li")) == ["A clean run, in 0:54.99 or quicker"]
    expect finalists(yard) == ["Winner of Semifinal 1", "cy"]
  })
}

test "a supervisor has a choice if the last run neither wins nor met a target that has moved" {
  is_chosen = each(true, false)
  play(() => {
    yard = after_last_run(2, "55.0")
    sue = yard.open_duel(yard.boss, semi)
    type_ruling(sue, 1, "60.0")
    expect not sue.is_visible(set_aside)
    sue.click("One more touch")
    expect sue.is_visible("With this score: ann wins on touches, 1 to 2, despite the slower time.")
    if is_chosen { sue.click(set_aside) }
    expect sue.has_text(css("#run-1"), "The last run would be set aside") == is_chosen
    sue.click("Settle this run")
    if is_chosen {
      expect sue.texts(css(".verdict li"))
        == ["A clean run, in any time", "1 touch, in 1:00.99 or quicker"]
    } else {
      expect sue.texts(css(".verdict p"))
        == ["ann wins on touches, 1 to 2, despite the slower time."]
    }
  })
}

test "a ruling that would now do something else is stopped, whether or not its page has heard" {
  has_heard = each(true, false)
  play(() => {
    yard = after_last_run(0, "50.0")
    sue = yard.open_duel(yard.boss, semi)
    type_ruling(sue, 4, "58.0")
    expect sue.has_text(css(".consequence"), "bo wins")
    if not has_heard {
      sue.set_network(:late_request(2s))
      sue.click("Settle this run")
    }

    yard.rule(:third, 0, "65.0", semi)
    if has_heard {
      expect shows(sue, "#run-3 .badge", ["Reviewed"])
      sue.click("Settle this run")
    }

    why = if has_heard { "has changed since" } else { "would now do something else" }
    expect becomes_true(15s, () => sue.has_text(css("body"), why))
    sue.set_network(:ok)
    wait(1m)
    expect yard.sheet(semi).heat.last?.score == score(0, "50.0")
    expect sue.has_text(css("#run-4 .alert"), "The last run would be set aside")
    sue.click("Settle this run")
    expect yard.sheet(semi).heat.last is none
  })
}

test "a ruling from before the last run doesn't overturn the result that has come since" {
  play(() => {
    yard = before_last_run()
    ruling = yard.ruling(:third, score(0, "65.0"), number: semi)
    yard.enter(:last, 0, "60.0", semi)
    yard.accept(:last, semi)
    expect yard.boss.send(ruling) fails e and e.message.contains("would now do something else")
  })
}

test "a supervisor declares a final straight after their own ruling, but not after another's" {
  play(() => {
    yard = after_last_run(0, "62.0")
    yard.drive([(0, "60"), (0, "70"), (0, "71"), (0, "62")])
    (sue, before) = (yard.open_duel(yard.boss), yard.seen_final())
    type_ruling(sue, 4, "63")
    sue.click("Settle this run")
    expect yard.boss.send(Server.finals.declare(before)) fails e and e.code == "changed_elsewhere"
    sue.click("Declare the result official")
    sue.click("Declare it")
    expect yard.sheet().is_official
  })
}

test "the log has each result that a ruling has changed, and a run that it set aside" {
  play(() => {
    yard = after_last_run(0, "62.0")
    for (slot, time) in [
      (Slot.last, "62.0"),
      (Slot.last, "61.0"),
      (Slot.last, "60.0"),
      (Slot.third, "65.0"),
    ] {
      yard.rule(slot, 0, time, semi)
    }

    ann_wins = "“ann wins, by 0 touches in 2:11.00 to 0 touches in 2:12.00”"
    level = "“A dead heat, at 0 touches in 2:11.00”"
    bo_wins = "“bo wins, by 0 touches in 2:10.00 to 0 touches in 2:11.00”"
    expect yard.open_duel(yard.marshal, semi).texts(css(".log p"))[..10] == [
      "Supervisor reviewed run 3: 0 touches in 1:05.00",
      "That set run 4 aside, so it counts for nothing.",
      "That changed the result from {bo_wins} to undecided.",
      "That changed the target from “A clean run, in 1:00.99 or quicker” to “A clean run, in 0:54.99 or quicker”.",
      "Supervisor reviewed run 4: 0 touches in 1:00.00",
      "That changed the result from {level} to {bo_wins}.",
      "Supervisor reviewed run 4: 0 touches in 1:01.00",
      "That changed the result from {ann_wins} to {level}.",
      "Supervisor reviewed run 4: 0 touches in 1:02.00",
      "bo accepted run 4",
    ]
  })
}

test "nothing that was meant for a run that's been set aside is taken for the fresh one" {
  play(() => {
    yard = before_last_run()
    yard.enter(:last, 0, "60.0", semi)
    (mo, accepting) =
      (yard.open_duel(yard.marshal, semi), Server.runs.accept(yard.seen(:last, semi)))
    mo.click("Correct")
    mo.type("Time", "59")
    yard.accept(:last, semi)
    yard.rule(:third, 0, "65.0", semi)
    yard.marshal.send(Server.runs.confirm_target(yard.seen_target(semi)))
    yard.enter(:last, 0, "60.0", semi)

    expect yard.driver("bo").send(accepting) fails e and e.code == "changed_elsewhere"
    mo.reload()
    mo.click("Correct")
    expect mo.value("Time") == "1:00.00"
  })
}
