// What a duel's screen shows, from before the first run to the result.
import test_tabs { css }
import server/scenarios
import ./account { joined }
import ./main { play }
import ./yard { drawn }

with scenarios, test_tabs

test "a duel that hasn't begun shows who drives which truck, and in what order" {
  play(() => {
    yard = drawn(["ann", "bo"])
    tab = joined("cy").open_tab("/rodeos/{yard.id}")
    tab.click(css(".pairing a"))
    expect tab.texts(css(".run h3")) == ["Run 1 ann", "Run 2 bo", "Run 3 ann", "Run 4 bo"]
    expect tab.texts(css(".run .truck")) == ["A Toyota", "B Linde", "B Linde", "A Toyota"]
    expect tab.texts(css(".figures")) == ["Yet to drive", "Yet to drive"]
    expect tab.count(css(".verdict")) == 0 and tab.count(css(".run button")) == 0
  })
}

test "a driver who can't catch up is told so, and the other goes through" {
  play(() => {
    yard = drawn(["ann", "bo", "cy"])
    yard.drive([(1, "70"), (2, "30"), (0, "70")], number: 3)
    tab = yard.open_duel(yard.driver("cy"), number: 3)
    expect tab.texts(css(".verdict h2")) == ["You can't win this one"]
    yard.enter(:last, 0, "30", number: 3)
    yard.accept(:last, number: 3)
    tab.reload()
    expect tab.texts(css(".verdict > *"))
      == ["bo goes through to the final", "bo wins on touches, 1 to 2, despite the slower time."]
  })
}

test "an early duel's winner is told which duel is next" {
  play(() => {
    yard = drawn(["ann", "bo", "cy", "di", "ed", "flo"])
    yard.drive([(0, "50"), (1, "50"), (0, "50"), (0, "50")], number: 7)
    tab = yard.open_duel(yard.driver("cy"), number: 7)
    expect tab.texts(css(".verdict h2")) == ["cy goes through to Semifinal 2"]
  })
}

test "a marshal starts a dead heat's run-off" {
  play(() => {
    yard = drawn(["ann", "bo"])
    yard.drive([(1, "50"), (1, "50"), (0, "50"), (0, "50")])
    expect not yard.open_duel(yard.driver("bo")).is_visible("Start the run-off")
    yard.give_role("ann", :supervisor)
    expect not yard.open_duel(yard.driver("ann")).is_visible("Start the run-off")
    tab = yard.open_duel(yard.marshal)
    tab.click("Start the run-off")
    expect tab.texts(css("h1")) == ["Final, run-off"] and tab.count(css(".score")) == 0
    expect tab.is_visible("Enter run")

    yard.drive([(1, "50"), (1, "50"), (0, "50"), (0, "50")])
    tab.reload()
    tab.click("Start the run-off")
    expect tab.texts(css("h1")) == ["Final, run-off 2"]
  })
}

test "an address that has no duel says so" {
  play(() => {
    yard = drawn(["ann", "bo", "cy"])
    tab = yard.open_duel(yard.marshal, number: each(1, 2, 127))
    expect tab.is_visible("That duel isn't in the bracket yet.")
  })
}
