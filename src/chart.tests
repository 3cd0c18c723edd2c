import calls
import test_tabs { BrowserTab, css, wait }
import server/scenarios
import ./account { joined }
import ./lineup { rodeo_of }
import ./main { play }
import ./runs
import ./yard { Yard, drawn, numbered_drivers, shows }
import ./people

with scenarios, test_tabs

fn lines(tab: BrowserTab, number: Int) -> List<Text> { tab.texts(css("#duel-{number} .line")) }

fn stage_of(tab: BrowserTab, number: Int) -> List<Text> { tab.texts(css("#duel-{number} .stage")) }

test "before the draw, the bracket shows what it would be" {
  play(() => {
    id = rodeo_of(["ann", "bo", "cy", "di"].map(name => joined(name)))
    tab = joined("ed").open_tab("/rodeos/{id}")
    expect lines(tab, 2) == ["1 ann", "4 di"] and lines(tab, 3) == ["2 bo", "3 cy"]
    tab.click("Put my name down")
    expect tab.texts(css(".rounds h3")) == ["Quarterfinals", "Semifinals", "Final"]
    expect lines(tab, 5) == ["4 di", "5 ed"]
      and lines(tab, 2) == ["1 ann", "Winner of Quarterfinal 1"]
    expect tab.count(css(".pairing")) == 4 and tab.count(css(".pairing a")) == 0
    expect tab.texts(css(".line.me")) == ["5 ed"]
  })
}

test "an open bracket follows a duel, and advances its winner" {
  play(() => {
    yard = drawn(["ann", "bo", "cy"])
    tab = yard.driver("ann").open_tab("/rodeos/{yard.id}")
    expect stage_of(tab, 3) == ["Ready"] and lines(tab, 1) == ["1 ann", "Winner of Semifinal 1"]

    yard.drive([(2, "41.5"), (0, "1:10.25"), (1, "43.75")], number: 3)
    yard.enter(:last, 1, "1:05", number: 3)
    expect shows(tab, "#duel-3 .stage", ["Under way"])
    yard.driver("cy").send(Server.runs.ask_for_review(yard.seen(:last, 3), "Not me."))
    expect shows(tab, "#duel-3 .stage", ["In review"])
    expect lines(tab, 3) == ["2 bo", "3 cy"] and tab.count(css("#duel-3 .pip-accepted")) == 3

    yard.accept(:last, number: 3)
    expect shows(tab, "#duel-1 .line", ["1 ann", "3 cy"])
    expect lines(tab, 3) == ["2 bo 3 touches 1:25.25", "3 cy won 1 touch 2:15.25"]
  })
}

test "the final's winner is the champion, and a dead heat's isn't" {
  play(() => {
    yard = drawn(["ann", "bo"])
    yard.drive([(0, "50"), (0, "50"), (0, "50"), (0, "50")])
    tab = yard.marshal.open_tab("/rodeos/{yard.id}")
    expect stage_of(tab, 1) == ["Dead heat"] and tab.count(css(".champion")) == 0

    yard.marshal.send(Server.runs.start_run_off(yard.seen(:last)))
    yard.drive([(0, "50"), (0, "50"), (1, "50"), (0, "70")])
    tab.reload()
    expect tab.texts(css(".champion strong")) == ["bo"]
  })
}

test "the list of rodeos says how far each has got" {
  play(() => {
    yard = drawn(["ann", "bo", "cy"])
    _ = rodeo_of([yard.driver("ann")])
    yard.drive([(0, "50"), (1, "50"), (0, "50"), (0, "50")], number: 3)
    tab = yard.marshal.open_tab("/")
    expect tab.texts(css(".progress")) == ["1 driver signed up", "1 of 2 duels decided"]
    yard.drive([(0, "50"), (1, "50"), (0, "50")])
    yard.enter(:last, 0, "50")
    tab.reload()
    expect tab.texts(css(".progress")) == ["1 driver signed up", "1 of 2 duels decided"]
    yard.accept(:last)
    tab.reload()
    expect tab.texts(css(".progress")) == ["1 driver signed up", "Provisionally won by ann"]
  })
}

test "the big screen follows the duel that was touched last" {
  play(() => {
    yard = drawn(["ann", "bo", "cy", "di"])
    tab = yard.driver("di").open_tab("/rodeos/{yard.id}")
    tab.click("Big screen")
    expect tab.is_visible("The score appears here with the first run.")

    yard.drive([(1, "50")], number: 3)
    expect shows(tab, ".tally h2", ["bo", "cy"])
    expect tab.texts(css(".up-next")) == ["Up next: cy, on B Linde"]

    wait(1m)
    yard.drive([(0, "50"), (0, "45"), (0, "50")], number: 2)
    expect shows(tab, ".verdict h2", ["To win, di needs"])
    expect tab.texts(css(".verdict li")) == ["A clean run, in 0:54.99 or quicker"]
  })
}

test "the big screen cuts a large bracket down to the part that's being driven" {
  play(() => {
    yard = numbered_drivers(19)
    yard.drive([(0, "50")], number: 25)
    tab = yard.marshal.open_tab("/rodeos/{yard.id}/board")
    expect tab.texts(css(".rounds h3"))
      == ["Round of 32", "Round of 16", "Quarterfinals", "Semifinals"]
    expect lines(tab, 25) == ["15 driver15", "18 driver18"] and tab.count(css(".pairing")) == 9
  })
}

test "the big screen names a duel that's under protest, even if it's been cut off" {
  play(() => {
    yard = numbered_drivers(19)
    yard.drive([(0, "50")], number: 17)
    yard.protest("driver16", :first, number: 17)
    tab = yard.marshal.open_tab("/rodeos/{yard.id}/board")
    expect stage_of(tab, 17) == ["Under protest"] and tab.count(css(".elsewhere")) == 0
    wait(1m)
    yard.drive([(0, "50")], number: 25)
    expect shows(tab, ".elsewhere", ["Under protest: Duel 1"])
  })
}

test "a supervisor isn't offered Undo or Delete once a run has been entered" {
  play(() => {
    yard = drawn(["ann", "bo"])
    yard.enter(:first, 0, "50")
    tab = yard.boss.open_tab("/rodeos/{yard.id}")
    expect not tab.is_visible("Undo the draw")
    tab.click("Edit")
    expect tab.is_visible("Save") and not tab.is_visible("Delete rodeo")
  })
}

// A phone or a keyboard can't reach a tooltip. The bracket's are names, which the lineup and the
// standings show in full.
test "no screen has anything that's only in a tooltip" {
  play(() => {
    yard = drawn(["ann", "bo", "cy"])
    yard.drive([(0, "50")], number: 3)
    (rodeo, open) = ("/rodeos/{yard.id}", "/rodeos/{rodeo_of(yard.drivers.values())}")
    tab = yard.boss.open_tab("/")
    screens: List<Text> = ["/", "/people", "/account", "/new-rodeo", open]
    parts = ["", "?tab=standings", "/duels/3", "/board", "/edit"]
    for address in screens + parts.map(part => "{rodeo}{part}") {
      tab.visit(address)
      expect tab.count(css("[title]")) == tab.count(css(".line .name[title]"))
    }
  })
}

test "a bracket fills the big screen without running off it, however small it is" {
  set_time_limit(5m)
  size = each(2, 3, 4, 8, 16)
  play(() => {
    yard = numbered_drivers(size)
    number = yard.boss.send(Server.chart.get(yard.id)).pairings[0].number
    yard.drive([(0, "60"), (0, "70"), (0, "71"), (0, "62")], number)
    yard.protest(yard.sheet(number).lower.name, :last, number)
    tab = yard.marshal.open_tab("/rodeos/{yard.id}/board")
    tab.resize(1920, 1080)
    (frame, boxes) = (tab.bounding_box(css(".bracket")), tab.bounding_boxes(css(".pairing")))
    expect frame.y >= 0.0 and frame.y + frame.height <= 1080.0
    expect boxes.any(box => box.x + box.width >= 1850.0)
      and not tab.overflows_horizontally(css(".bracket"))
    expect boxes.sum(box => box.width * box.height) >= 0.2 * frame.width * 1080.0
  })
}

fn duel_numbers(yard: Yard) -> List<Int> {
  yard.boss.send(Server.chart.get(yard.id)).pairings.map(it => Int(it.number))
}

// Nothing may be off the screen, or cut off by the bracket's own edge.
fn expect_in_view(tab: BrowserTab, selector: Str, screens: [(Int, Int)]) {
  for (width, height) in screens {
    tab.resize(width, height)
    expect not tab.overflows_horizontally(css(".bracket"))
    for box in tab.bounding_boxes(css(selector)) {
      expect box.x >= 0.0 and box.x + box.width <= F64(width)
      expect box.y >= 0.0 and box.y + box.height <= F64(height)
    }
  }
}

test "a projector shows all of 16 drivers' duels, and the latest one's score and target" {
  set_time_limit(5m)
  (screens, parts) = ([(1280, 720), (1024, 768), (1920, 1080)], ".pairing, .now > *")
  play(() => {
    yard = numbered_drivers(16)
    numbers = duel_numbers(yard)
    yard.drive([(2, "60"), (1, "70"), (1, "71")], numbers[0])
    tab = yard.marshal.open_tab("/rodeos/{yard.id}/board")
    expect tab.count(css(".pairing")) == 15 and tab.count(css(".scoreboard, .target li")) == 3
    expect_in_view(tab, parts, screens)

    yard.drive_one(:last, 3, "62", numbers[0])
    for number in numbers[1..] {
      yard.drive([(0, "60"), (0, "70"), (0, "71"), (0, "62")], number)
    }

    expect shows(tab, ".verdict h2", ["driver1 is the provisional champion"])
    expect_in_view(tab, parts, screens)
  })
}

const televisions = [
  (1024, 768), (1280, 720), (1280, 1024), (1366, 768), (1920, 1080), (2560, 1080), (3840, 2160),
]

// These are the ends of each depth of bracket. The longest names make the score beside it tallest.
test "every duel that the big screen draws is wholly in view, whatever the rodeo and the screen" {
  set_time_limit(5m)
  size = each(2, 3, 4, 5, 8, 9, 16, 17, 128)
  play(() => {
    yard = numbered_drivers(size)
    number = duel_numbers(yard)[0]
    tab = yard.marshal.open_tab("/rodeos/{yard.id}/board")
    expect_in_view(tab, ".pairing", televisions)

    yard.drive([(2, "60"), (1, "70"), (1, "71")], number)
    sheet = yard.sheet(number)
    yard.protest(sheet.upper.name, :first, number)
    yard.withdraw(sheet.lower.name)
    for driver in [sheet.upper, sheet.lower] {
      longest = driver.name.pad_end(100, fill: 'W')
      _ = yard.boss.send(Server.people.rename(driver.id, calls.Edit.of(driver.name, longest)))
    }

    tab.reload()
    expect_in_view(tab, ".pairing", televisions)
    frame = tab.bounding_box(css(".bracket"))
    expect tab.bounding_boxes(css(".now > *")).all(box => not box.overlaps(frame))
  })
}

// Each box is one line of type.
test "at 1920x1080 the type is large enough for the crowd" {
  set_time_limit(5m)
  play(() => {
    yard = numbered_drivers(16)
    yard.drive([(0, "60")], number: 8)
    tab = yard.marshal.open_tab("/rodeos/{yard.id}/board")
    tab.resize(1920, 1080)
    expect tab.bounding_boxes(css(".name")).all(box => box.height >= 23.4)
    expect tab.bounding_boxes(css(".tally h2")).all(box => box.height >= 48.0)
  })
}
