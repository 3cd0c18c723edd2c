// Entering, correcting, accepting and reviewing a run on the screen, and what overtakes those.
import test_tabs { css, wait }
import server/scenarios
import ./account { signed_in }
import ./main { play }
import ./runs
import ./yard { drawn, says, score, shows }

with scenarios, test_tabs

test "a marshal's slip is explained, and what they typed stays" {
  play(() => {
    yard = drawn(["ann", "bo"])
    tab = yard.open_duel(yard.marshal)
    tab.type("Time", "1:75")
    tab.click("Enter run")
    expect tab.is_visible("Enter a time such as 1:05.30 or 65.3, of under an hour.")
    tab.type("Time", "75")
    tab.type("Cones touched", each("", "-1", "100"))
    tab.click("Enter run")
    expect tab.has_text(css("form"), "Enter from 0 to 99 touches.") and tab.value("Time") == "75"
    tab.click("Did not finish")
    tab.click("Enter run")
    expect tab.texts(css(".score")) == ["Did not finish counts as 99 touches and 59:59.99"]
  })
}

test "an Accept that's overtaken by a correction is refused, and the driver sees the new entry" {
  play(() => {
    yard = drawn(["ann", "bo"])
    yard.enter(:first, 0, "50")
    (marshal, ann) = (yard.open_duel(yard.marshal), yard.open_duel(yard.driver("ann")))
    marshal.click("Correct")
    marshal.click(css("#run-1 [aria-label='One more touch']"))
    ann.set_network(:late_request(2s))
    ann.click("Accept")
    marshal.click("Save correction")
    expect says(ann, "The marshal has changed this entry")
    ann.set_network(:ok)
    expect shows(ann, ".score", ["1 touch 0:50.00"])
      and shows(ann, ".run .badge", ["Waiting for the driver"])
  })
}

test "a correction that arrives under the driver's thumb stops their next press" {
  play(() => {
    yard = drawn(["ann", "bo"])
    yard.enter(:first, 0, "50")
    ann = yard.open_duel(yard.driver("ann"))
    yard.enter(:first, 3, "50")
    expect shows(ann, ".score", ["3 touches 0:50.00"])
    ann.click("Accept")
    expect ann.has_text(css("body"), "has changed since")
      and yard.sheet().heat.first?.status == :entered
    ann.click("Accept")
    expect ann.texts(css(".run .badge")) == ["Accepted"]
  })
}

test "a driver asks for a review, and the supervisor sees what a ruling would decide" {
  play(() => {
    yard = drawn(["ann", "bo"])
    yard.drive([(1, "50"), (0, "45"), (0, "50")])
    yard.enter(:last, 2, "45")
    bo = yard.open_duel(yard.driver("bo"))
    bo.click("Ask for a review")
    expect bo.is_visible(
      "Only you, and supervisors who aren't driving in this duel, can read this."
    )
    bo.click("Send to a supervisor")
    expect bo.is_visible("Say why, in up to 500 characters.")
    bo.type("What's wrong with this entry?", "One was already down.")
    bo.click("Send to a supervisor")

    boss = yard.open_duel(yard.boss)
    expect boss.texts(css(".run q")) == ["One was already down."]
    boss.click(css("#run-4 button", text: "Review"))
    expect boss.is_visible("With this score: ann wins on touches, 1 to 2, despite the slower time.")
    boss.click("One touch fewer")
    expect boss.is_visible("With this score: bo wins on time, by 0:10.00, with the touches level.")
    boss.type("Your ruling", "It hadn't been reset.")
    boss.click("Settle this run")
    expect shows(bo, ".verdict h2", ["bo is the provisional champion"])
      and boss.texts(css(".run button")) == ["Review", "Review", "Review", "Review"]
  })
}

test "a correction that arrives while a supervisor writes their ruling stops it" {
  play(() => {
    yard = drawn(["ann", "bo"])
    yard.enter(:first, 0, "50")
    boss = yard.open_duel(yard.boss)
    boss.click("Review")
    boss.type("Your ruling", "It stands.")
    yard.enter(:first, 3, "50")
    expect shows(boss, ".score", ["3 touches 0:50.00"])
    boss.click("Settle this run")
    expect boss.has_text(css("body"), "has changed since")
    expect yard.sheet().heat.first?.score == score(3, "50")

    // They've left the score alone, which upholds it.
    boss.click("Settle this run")
    expect yard.sheet().heat.first?.status == :reviewed
    expect yard.sheet().heat.first?.score == score(3, "50")
  })
}

test "a correction that arrives while another is typed, or a request for a review, stops it" {
  (name, opening, field, sending) = each(
    ("mo", "Correct", "[name=time]", "Save correction"),
    ("ann", "Ask for a review", "textarea", "Send to a supervisor"),
  )

  play(() => {
    yard = drawn(["ann", "bo"])
    yard.enter(:first, 0, "50")
    tab = yard.open_duel(signed_in(name))
    tab.click(opening)
    tab.type(css("#run-1 {field}"), "49")
    yard.boss.send(Server.runs.enter(yard.seen(:first), score(3, "50")))
    expect shows(tab, ".score", ["3 touches 0:50.00"])
    tab.click(sending)
    expect tab.has_text(css("body"), "has changed since") and yard.sheet().log.size == 2
  })
}

test "a correction or a ruling changes only what was typed, whatever has been saved meanwhile" {
  is_ruling = each(true, false)
  (time, touches) = (each(none, some("49")), each(none, some(2)))
  (saved_time, saved_touches) = each(("51", 0), ("50", 3), ("51", 3))
  play(() => {
    yard = drawn(["ann", "bo"])
    yard.enter(:first, 0, "50")
    tab = yard.open_duel(yard.boss)
    tab.click(if is_ruling { "Review" } else { "Correct" })
    if is_ruling { tab.type("Your ruling", "On the video.") }
    if time is some(typed) { tab.type(css("#run-1 [name=time]"), typed) }
    if touches is some(typed) { tab.type(css("#run-1 input[name=touches]"), "{typed}") }

    yard.enter(:first, saved_touches, saved_time)
    expect shows(tab, ".score", ["{saved_touches} touches 0:{saved_time}.00"])
    sending = if is_ruling { "Settle this run" } else { "Save correction" }
    tab.click(sending)
    expect yard.sheet().log.size == 2
    tab.click(sending)
    expect not tab.is_visible(sending)
    expect yard.sheet().heat.first?.score == score(touches else saved_touches, time else saved_time)
  })
}

test "a run is entered once, whatever the network does" {
  play(() => {
    yard = drawn(["ann", "bo"])
    tab = yard.open_duel(yard.marshal)
    tab.type("Time", "50")
    tab.set_network(each(:lost_request(1), :lost_reply(1), :repeat(5s)))
    tab.click("Enter run")
    wait(45s)
    expect yard.sheet().log.size == 1 and tab.texts(css(".score")) == ["0 touches 0:50.00"]
    expect not tab.has_text(css("body"), "Another marshal")
  })
}
