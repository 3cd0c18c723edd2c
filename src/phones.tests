// How a duel's screen fits a marshal's phone.
import test_tabs { BrowserTab, css, wait }
import server/scenarios
import ../share/heat { Slot }
import ./main { play }
import ./targets { confirm }
import ./timing { entry_form, take_back }
import ./yard { after_last_run, before_last_run, drawn, semi, shows }

with scenarios, test_tabs

// Whether the clock and the cone counter are between the bars at the top and the bottom.
fn has_controls_in_view(tab: BrowserTab) -> Bool {
  (header, bar) = (tab.bounding_box(css(".shell > header")), tab.bounding_box(css("nav")))
  ["Start the clock", "One more touch"].all(control => {
    box = tab.bounding_box(control)
    max(0.0, header.y + header.height) <= box.y and box.y + box.height <= bar.y
  })
}

test "a marshal on a phone has the clock and the cone counter in view, for every run" {
  set_time_limit(5m)
  play(() => {
    yard = drawn(["ann", "bo"])
    tab = yard.open_duel(yard.marshal)
    tab.resize(360, 560)
    for slot in Slot.all[..3] {
      expect has_controls_in_view(tab)
      tab.type("Time", "50")
      tab.click("Enter run")
      yard.accept(slot)
    }

    expect shows(tab, ".entering h3", ["Run 4 bo"])
    expect has_controls_in_view(tab)
    yard.rule(:first, 1, "50")
    expect shows(tab, ".duel > .card button", [confirm])
    tab.click(confirm)
    expect has_controls_in_view(tab)
    counter = tab.bounding_box("One more touch")
    yard.protest("bo", :first)
    expect shows(tab, ".protested h2", ["Under protest"])
    expect tab.bounding_box("One more touch") == counter

    tab.resize(640, 360)
    tab.visit("/rodeos/{yard.id}")
    tab.click(css(".pairing a"))
    expect has_controls_in_view(tab)
  })
}

test "a marshal on a phone has Undo in view, and tapping it twice doesn't stop the clock" {
  set_time_limit(5m)
  (width, height) = each((360, 560), (640, 360))
  play(() => {
    yard = before_last_run()
    tab = yard.open_duel(yard.marshal, semi)
    tab.resize(width, height)
    tab.click("Start the clock")
    tab.double_click("Did not finish")
    yard.protest("ann", :first, semi)

    // The test may have scrolled to find that button, so it comes back to the top.
    tab.visit("/rodeos/{yard.id}")
    tab.click(css("#duel-2 a"))
    (header, undo) = (tab.bounding_box(css(".shell > header")), tab.bounding_box(take_back))
    expect header.y + header.height <= undo.y and has_controls_in_view(tab)
    expect undo.y + undo.height <= tab.bounding_box("Start the clock").y
    expect not undo.overlaps(tab.bounding_box(css(".hold-up")))
    tab.double_click(take_back)
    expect entry_form(tab) == ("", "0", true)
  })
}

test "a marshal on a phone is taken back to the clock when they start a run-off" {
  set_time_limit(5m)
  play(() => {
    yard = drawn(["ann", "bo"])
    yard.drive([(0, "50"), (0, "50"), (0, "50"), (0, "50")])
    tab = yard.open_duel(yard.marshal)
    tab.resize(360, 560)
    tab.click("Start the run-off")
    expect has_controls_in_view(tab)
  })
}

test "a phone says above the clock that the final waits for a protest, and no button moves" {
  set_time_limit(5m)
  (width, height) = each((360, 560), (640, 360))
  play(() => {
    yard = after_last_run(0, "62.0")
    tab = yard.open_duel(yard.marshal)
    tab.resize(width, height)
    clock = tab.bounding_box("Start the clock")
    yard.protest("di", :first, number: 3)
    expect shows(tab, ".hold-up > *", [
      "This run has to wait",
      "Semifinal 2 is under protest, so this duel waits for a supervisor's ruling.",
    ])

    (header, notice) = (tab.bounding_box(css(".shell > header")), tab.bounding_box(css(".hold-up")))
    expect header.y + header.height <= notice.y and notice.y + notice.height <= clock.y
    expect has_controls_in_view(tab) and tab.bounding_box("Start the clock") == clock
    yard.rule(:first, 0, "50", number: 3)
    expect shows(tab, ".entering .state", ["Up next"])
  })
}
