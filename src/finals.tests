// A champion is provisional until a supervisor declares the final official.
import test_tabs { css }
import server/scenarios { kill, start }
import ./main { play }
import ./yard { Yard, drawn }
import ./duels
import ./runs

with scenarios, test_tabs

// What the final's screen, the bracket, the standings, the big screen and the first screen say.
fn titles(yard: Yard) -> List<Text> {
  tab = yard.open_duel(yard.marshal)
  var shown = tab.texts(css(".verdict h2"))
  for (address, selector) in [
    ("/rodeos/{yard.id}", ".champion"),
    ("/rodeos/{yard.id}?tab=standings", "td .badge.primary"),
    ("/rodeos/{yard.id}/board", ".champion"),
    ("/", ".progress"),
  ] {
    tab.visit(address)
    shown += tab.texts(css(selector))
  }

  shown
}

test "the champion is provisional on every screen, until the final is declared" {
  play(() => {
    yard = drawn(["ann", "bo"])
    yard.drive([(0, "60"), (0, "70"), (0, "71"), (0, "62")])
    expect titles(yard) == [
      "ann is the provisional champion",
      "Provisional champion ann",
      "Provisional champion",
      "Provisional champion ann",
      "Provisionally won by ann",
    ]

    boss = yard.open_duel(yard.boss)
    boss.click("Declare the result official")
    boss.click("Declare it")
    expect boss.texts(css(".log p"))[0] == "Supervisor declared the result official"
    expect boss.count(css(".duel button")) == 0
    kill()
    start([])
    expect titles(yard)
      == ["ann is the champion", "Champion ann", "Champion", "Champion ann", "Won by ann"]
    expect yard.declare() fails e and e.message == "This result is already official."
  })
}

test "only a supervisor who isn't driving in the final declares it" {
  play(() => {
    yard = drawn(["ann", "bo"])
    yard.drive([(0, "60"), (0, "70"), (0, "71"), (0, "62")])
    yard.give_role("ann", :supervisor)
    for person in [yard.driver("ann"), yard.driver("bo"), copy yard.marshal] {
      expect not person.send(Server.duels.get(yard.id, 1)).may_declare
      expect person.send(Server.finals.declare(yard.seen_final())) fails e and e.kind is :forbidden
    }
  })
}

test "a final isn't declared without a winner, or from a screen that's out of date" {
  play(() => {
    yard = drawn(["ann", "bo"])
    yard.drive([(0, "60"), (0, "70"), (0, "71"), (0, "61")])
    level = yard.seen_final()
    expect not yard.sheet().may_declare
    expect yard.declare() fails e and e.message == "The final hasn't been decided."

    yard.marshal.send(Server.runs.start_run_off(yard.seen(:last)))
    yard.drive([(0, "60"), (0, "70"), (0, "71"), (0, "62")])
    expect yard.boss.send(Server.finals.declare(level)) fails e and e.code == "changed_elsewhere"
    yard.declare()
  })
}

test "a semifinal needs no declaration, and is official once the final has a run" {
  play(() => {
    yard = drawn(["ann", "bo", "cy"])
    yard.drive([(0, "60"), (0, "70"), (0, "71"), (0, "62")], number: 3)
    expect not yard.sheet(3).is_official and not yard.sheet(3).may_declare
    yard.enter(:first, 0, "50")
    expect yard.sheet(3).is_official and not yard.sheet(1).is_official
  })
}
