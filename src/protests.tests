// Protests, and what waits for them. Most scenes are Ann and Bo's semifinal.
import test_tabs
import server/scenarios { kill, start }
import ./finals
import ./main { play }
import ./runs
import ./yard { after_last_run, before_last_run, drawn, score, semi }

with scenarios, test_tabs

test "the last run and a run-off each wait for a protest, and a ruling can leave a dead heat" {
  play(() => {
    yard = before_last_run()
    yard.protest("bo", :first, semi)
    expect yard.enter(:last, 0, "62.0", semi) fails e
      and e.message
        == "Not entered. This duel is under protest, so its last run waits for a supervisor's ruling."
    yard.rule(:first, 0, "60.0", semi)
    yard.enter(:last, 0, "62.0", semi)
    yard.accept(:last, semi)
    expect yard.sheet(1).upper.name == "ann"

    yard.protest("bo", :last, semi)
    yard.boss.send(yard.ruling(:last, score(0, "61.0"), number: semi, prefers_fresh_run: true))
    expect yard.sheet(semi).heat.outcome() == :dead_heat
    expect yard.sheet(1) fails e and e.kind is :not_found

    yard.protest("ann", :second, semi)
    run_off = Server.runs.start_run_off(yard.seen(:last, semi))
    expect not yard.sheet(semi).may_start_run_off
    expect yard.marshal.send(run_off) fails e and e.message.contains("under protest")
    yard.rule(:second, 0, "70.0", semi)
    too_late = Server.runs.protest(yard.seen(:third, semi), "And that one.")
    yard.marshal.send(run_off)
    expect yard.driver("ann").send(too_late) fails e and e.message.contains("A run-off has started")

    yard.drive([(0, "50")], semi)
    yard.protest("bo", :first, semi)
  })
}

test "a protest of the first run can give the last driver the win, with no fresh run" {
  play(() => {
    yard = after_last_run(1, "55.0")
    expect yard.sheet(1).upper.name == "ann"
    yard.protest("bo", :first, semi)
    yard.rule(:first, 1, "60.0", semi)
    expect yard.sheet(1).upper.name == "bo"
      and yard.sheet(semi).heat.last?.score == score(1, "55.0")
    yard.enter(:first, 0, "50")
  })
}

test "a final isn't declared while it's under protest, and takes none once it is" {
  play(() => {
    yard = after_last_run(0, "62.0")
    yard.drive([(0, "50"), (1, "50"), (0, "50"), (0, "50")])
    declaring = Server.finals.declare(yard.seen_final())
    yard.protest("cy", :second)
    expect yard.boss.send(declaring) fails e and e.message.contains("under protest")
    kill()
    start([])
    expect yard.declare() fails e and e.message.contains("under protest")
    expect not yard.sheet().may_declare

    yard.rule(:second, 1, "50")
    yard.declare()
    expect yard.protest("cy", :first) fails e and e.message.contains("This result is official")
    expect yard.rule(:first, 0, "50") fails e and e.message.contains("This result is official")
  })
}

test "the final waits for a protest in either semifinal" {
  play(() => {
    yard = after_last_run(0, "60.0")
    yard.protest("ann", :last, semi)
    yard.protest("di", :first, 3)
    expect yard.enter(:first, 0, "50") fails e
      and e.message.contains("Semifinal 1 is under protest")
    yard.rule(:last, 0, "60.0", semi)
    expect yard.enter(:first, 0, "50") fails e
      and e.message.contains("Semifinal 2 is under protest")
  })
}

test "a protest is refused if its run has changed, but not if the rival has protested it too" {
  play(() => {
    yard = before_last_run()
    protesting = Server.runs.protest(yard.seen(:first, semi), "It was slower.")
    for name in ["ann", "bo"] { yard.driver(name).send(protesting) }
    yard.rule(:first, 0, "60.0", semi)
    expect yard.sheet(semi).offers.all(offer => offer.protests.is_empty())

    stale = Server.runs.protest(yard.seen(:second, semi), "It was slower.")
    yard.rule(:second, 0, "70.0", semi)
    expect yard.driver("ann").send(stale) fails e and e.code == "changed_elsewhere"
  })
}

test "a protest made while the last run is unsettled doesn't stop that from being settled" {
  play(() => {
    yard = before_last_run()
    yard.enter(:last, 0, "6.0", semi)
    yard.protest("ann", :first, semi)
    expect yard.rule(:first, 0, "60.0", semi) fails e and e.message.contains("until it's settled")
    yard.enter(:last, 0, "60.0", semi)
    yard.accept(:last, semi)
    expect yard.enter(:first, 0, "50") fails e and e.message.contains("under protest")
    yard.rule(:first, 0, "60.0", semi)
    yard.enter(:first, 0, "50")
  })
}

test "setting a run aside closes its protests and no others, and the fresh one can be protested" {
  play(() => {
    yard = after_last_run(0, "60.0")
    yard.protest("ann", :last, semi)
    yard.protest("ann", :second, semi)
    yard.rule(:third, 0, "65.0", semi)
    expect yard.sheet(semi).offers.map(offer => offer.protests.size) == [0, 1, 0, 0]

    yard.marshal.send(Server.runs.confirm_target(yard.seen_target(semi)))
    yard.rule(:second, 0, "70.0", semi)
    yard.enter(:last, 0, "54.0", semi)
    yard.accept(:last, semi)
    yard.protest("ann", :last, semi)
  })
}
