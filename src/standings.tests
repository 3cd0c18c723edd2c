import test_tabs { BrowserTab, css }
import server/scenarios
import ./main { play }
import ./runs
import ./yard { Yard, before_semifinal, drawn, score, semi }

with scenarios, test_tabs

fn rows(tab: BrowserTab) -> List<Text> {
  tab.texts(css("tbody td")).chunks(7).map(cells => cells.join(" | "))
}

fn rows_of(yard: Yard) -> List<Text> {
  rows(yard.marshal.open_tab("/rodeos/{yard.id}?tab=standings"))
}

test "the standings add up each driver's settled runs, and rank them by how far they got" {
  play(() => {
    yard = drawn(["ann", "bo", "cy", "di"])
    yard.drive([(3, "40"), (0, "61"), (1, "41"), (0, "59.5")], number: 2)
    yard.drive([(0, "50"), (1, "30"), (1, "45"), (1, "31")], number: 3)
    yard.drive([(0, "70"), (0, "55"), (2, "20")])
    yard.enter(:last, 0, "10")

    tab = yard.marshal.open_tab("/rodeos/{yard.id}")
    tab.click("Standings")
    expect rows(tab) == [
      "bo | Still in | 1 | 3 | 1 | 2 | 0:50.00",
      "di | Still in | 1 | 4 | 2 | 3 | 0:59.50",
      "cy | Out in the semifinals | 0 | 2 | 2 | 0 | –",
      "ann | Out in the semifinals | 0 | 2 | 4 | 0 | –",
    ]

    yard.accept(:last)
    yard.declare()
    tab.reload()
    expect rows(tab)[..2]
      == ["bo | Champion | 2 | 4 | 1 | 3 | 0:10.00", "di | Runner-up | 1 | 4 | 2 | 3 | 0:59.50"]
  })
}

test "the higher seed comes first if the touches are level, though the other was quicker" {
  play(() => {
    yard = drawn(["ann", "cy", "di", "bo"])
    yard.drive([(0, "50.0"), (1, "90.0"), (0, "50.0"), (2, "90.0")], number: 3)
    yard.drive([(0, "50.0"), (1, "40.0"), (0, "50.0"), (2, "40.0")], semi)
    expect rows_of(yard) == [
      "ann | Still in | 1 | 2 | 0 | 2 | 0:50.00",
      "cy | Still in | 1 | 2 | 0 | 2 | 0:50.00",
      "di | Out in the semifinals | 0 | 2 | 3 | 0 | –",
      "bo | Out in the semifinals | 0 | 2 | 3 | 0 | –",
    ]
  })
}

test "a driver who hasn't driven yet isn't ranked above those who have" {
  play(() => {
    yard = drawn(["ann", "bo", "cy"])
    yard.drive([(2, "50"), (1, "50")], number: 3)
    expect yard.boss.send(Server.standings.get(yard.id)).map(row => row.name) == ["cy", "bo", "ann"]
  })
}

// Of six drivers, Ann and Bo have byes. Ann and Cy have each won once, and Cy has been more
// careful.
test "a finalist who had a bye is ranked above a semifinalist with as many wins" {
  play(() => {
    yard = drawn(["ann", "bo", "cy", "di", "ed", "flo"])
    yard.drive([(3, "50"), (4, "50"), (0, "50"), (0, "50")], number: 5)
    yard.drive([(0, "50"), (1, "50"), (0, "50"), (0, "50")], number: 7)
    yard.drive([(2, "50"), (3, "50"), (0, "50"), (0, "50")], number: 2)
    expect yard.boss.send(Server.standings.get(yard.id)).map(row => row.name)
      == ["ann", "cy", "bo", "di", "flo", "ed"]
  })
}

test "a run that's in review doesn't count until the supervisor has ruled" {
  play(() => {
    yard = drawn(["ann", "bo"])
    yard.enter(:first, 4, "50")
    yard.driver("ann").send(Server.runs.ask_for_review(yard.seen(:first), "It was two."))
    expect yard.boss.send(Server.standings.get(yard.id)).all(row => row.runs == 0)
    yard.boss.send(yard.ruling(:first, score(2, "50")))
    top = yard.boss.send(Server.standings.get(yard.id))[0]
    expect (top.name, top.runs, top.touches) == ("ann", 1, 2)
  })
}

// ## Withdrawals

test "a withdrawn driver isn't charged for his forfeits, and is last of those out in that round" {
  play(() => {
    yard = before_semifinal()
    yard.withdraw("bo")
    yard.drive_one(:first, 1, "60.0", semi)
    yard.drive_one(:third, 0, "62.0", semi)
    expect rows_of(yard)[2..]
      == ["di | Out in the semifinals | 0 | 2 | 3 | 0 | –", "bo | Withdrew | 0 | 0 | 0 | 0 | –"]
  })
}

test "a run that he drove counts, and so does a forfeit while a ruling gives it another score" {
  play(() => {
    yard = before_semifinal()
    yard.drive([(1, "60.0"), (2, "70.0")], semi)
    driven = yard.sheet(semi).heat.second
    yard.withdraw("bo")
    yard.drive_one(:third, 0, "62.0", semi)
    withdrew = "bo | Withdrew | 0 | 1 | 2 | 0 | –"
    expect rows_of(yard)[3] == withdrew and yard.sheet(semi).heat.second == driven

    yard.rule(:last, 1, "80.0", semi)
    expect rows_of(yard).has("bo | Out in the semifinals | 0 | 2 | 3 | 0 | –")
    expect yard.sheet().upper.name == "ann"
    yard.rule(:last, 99, "59:59.99", semi)
    expect rows_of(yard)[3] == withdrew
  })
}

test "a run that a marshal entered as not finished still counts once its driver is withdrawn" {
  play(() => {
    yard = drawn(["ann", "bo"])
    yard.drive([(1, "60"), (99, "59:59.99"), (0, "60")])
    yard.withdraw("bo")
    expect rows_of(yard)[1] == "bo | Withdrew | 0 | 1 | 99 | 0 | –"
  })
}

test "a finalist who is withdrawn before his rival is known keeps his win, and comes second" {
  play(() => {
    yard = before_semifinal()
    yard.withdraw("cy")
    yard.drive([(0, "60"), (1, "70"), (0, "60"), (0, "70")], semi)
    expect yard.sheet(3).heat.outcome() == :won(:upper) and yard.sheet().lower.name == "cy"
    for slot in [Slot.first, :third] { yard.drive_one(slot, 1, "60") }
    expect rows_of(yard)[..2] == [
      "ann | Provisional champion | 2 | 4 | 2 | 2 | 1:00.00",
      "cy | Withdrew | 1 | 2 | 0 | 2 | 0:50.00",
    ]
    yard.declare()
    expect rows_of(yard)[0].starts_with("ann | Champion")
  })
}

test "a driver who had a bye and never drove is ranked by the round that she went out in" {
  play(() => {
    yard = drawn(["ann", "bo", "cy"])
    yard.withdraw("ann")
    yard.drive([(0, "60"), (1, "70"), (0, "60"), (0, "70")], number: 3)
    for slot in [Slot.second, :last] { yard.drive_one(slot, 0, "60") }
    expect yard.boss.send(Server.standings.get(yard.id)).map(row => row.name) == ["bo", "ann", "cy"]
  })
}
