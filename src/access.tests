import server/access_test { Customer }
import server/scenarios { TestClient, anonymous }
import server/two_worlds
import ./account { joined, rename_self, signed_in }
import ./duels
import ./lineup
import ./main { play }
import ./people { id_of, invited }
import ./rodeos { details }
import ./yard { Yard, drawn, score }
import ./runs

// This fails if a user can see or change what's another's, or use what's only for staff. It finds
// each export by itself. What everyone is meant to see is listed here.
test "each route keeps users apart" with scenarios {
  set_time_limit(5m)
  access_test.run(play, set_up_users, [
    :shared("/_calls/account/join"),
    :shared("/_calls/reset/*"),
    :shared("/_calls/chart/get"),
    :shared("/_calls/duels/get"),
    :shared("/_calls/lineup/get"),
    :shared("/_calls/lineup/sign_up"),
    :shared("/_calls/lineup/pull_out"),
    :shared("/_calls/rodeos/list"),
    :shared("/_calls/rodeos/overview"),
    :shared("/_calls/standings/get"),
  ])
}

// The test above lets a `:shared` route send anything. This one plays a scene twice, changing only
// a secret, and fails if any route then sends an outsider something different.
test "only supervisors can tell what a member's email address is" with scenarios {
  set_time_limit(5m)
  two_worlds.run(play, worlds => {
    (admin, (bo, _)) = (signed_in("admin"), invited("bo"))
    _ = worlds.secretly_either(
      owner: admin,
      outsiders: [bo, anonymous()],
      () => admin.post_call(Server.people.invite("Ann", "ann@example.com", :driver)),
      () => admin.post_call(Server.people.invite("Ann", "amy@example.com", :driver)),
    )
  })
}

test "only the driver and supervisors outside the duel can tell why a review was asked for"
    with scenarios {
  set_time_limit(5m)
  rivals_role = each(Role.driver, Role.supervisor)
  two_worlds.run(play, worlds => {
    yard = drawn(["ann", "bo"])
    yard.give_role("bo", rivals_role)
    yard.boss.send(Server.people.invite("cy", "cy@example.com", :driver))
    _ = yard.driver("bo").post_call(Server.people.withdraw(id_of(yard.boss, "cy")))
    yard.enter(:first, 1, "50")
    yard.enter(:second, 0, "50")
    yard.accept(:second)
    yard.protest("bo", :second)
    (ann, seen) = (yard.driver("ann"), yard.seen(:first))
    _ = worlds.secretly_either(
      owner: ann,
      outsiders: [yard.driver("bo"), copy yard.marshal, anonymous()],
      () => ann.post_call(Server.runs.ask_for_review(seen, "Mo wasn't looking.")),
      () => ann.post_call(Server.runs.ask_for_review(seen, "The wind moved it.")),
    )
  })
}

test "only the driver and supervisors outside the duel can tell why a run was protested"
    with scenarios {
  set_time_limit(5m)
  two_worlds.run(play, worlds => {
    yard = drawn(["ann", "bo"])
    yard.give_role("bo", :supervisor)
    yard.boss.send(Server.people.invite("cy", "cy@example.com", :driver))
    _ = yard.driver("bo").post_call(Server.people.withdraw(id_of(yard.boss, "cy")))
    yard.drive([(0, "50")])
    yard.enter(:second, 1, "50")
    yard.driver("bo").send(Server.runs.ask_for_review(yard.seen(:second), "No cone moved."))
    (ann, seen) = (yard.driver("ann"), yard.seen(:first))
    _ = worlds.secretly_either(
      owner: ann,
      outsiders: [yard.driver("bo"), copy yard.marshal, anonymous()],
      () => ann.post_call(Server.runs.protest(seen, "Bo moved a cone.")),
      () => ann.post_call(Server.runs.protest(seen, "The clock was late.")),
    )
  })
}

// Everyone tries every call on every run, in a duel whose runs are each at a different stage, and
// whose first driver is a supervisor herself.
test "the server refuses whatever the duel's screen doesn't offer" with scenarios {
  set_time_limit(5m)
  play(() => {
    yard = drawn(["ann", "bo"])
    yard.give_role("ann", :supervisor)
    yard.drive([(0, "50")])
    yard.enter(:second, 1, "50")
    yard.driver("bo").send(Server.runs.ask_for_review(yard.seen(:second), "No cone moved."))
    yard.enter(:third, 0, "50")

    expect offered(yard, yard.driver("ann")) == ["accept third", "dispute third"]
    expect offered(yard, yard.driver("bo")) == ["accept second"]
    expect offered(yard, yard.marshal) == ["correct third"]
    expect offered(yard, yard.boss)
      == ["review first", "review second", "correct third", "review third"]
    onlooker = joined("cy")
    expect offered(yard, onlooker).is_empty()

    for person in [
      yard.driver("ann"),
      yard.driver("bo"),
      copy yard.marshal,
      copy yard.boss,
      onlooker,
    ] {
      for offer in person.send(Server.duels.get(yard.id, 1)).offers { try_the_rest(person, offer) }
    }
  })
}

fn offered(yard: Yard, person: TestClient) -> List<Text> {
  offers = person.send(Server.duels.get(yard.id, 1)).offers
  offers.flat_map(offer => offer.actions.map(action => "{action.name} {offer.turn.slot.name}"))
}

fn try_the_rest(person: TestClient, offer: duels.Offer) {
  seen = calls.Seen.of(offer.turn)
  attempts = [
    (
      if offer.turn.run is none { Action.enter } else { Action.correct },
      Server.runs.enter(seen, score(7, "7")),
    ),
    (Action.accept, Server.runs.accept(seen)),
    (Action.dispute, Server.runs.ask_for_review(seen, "Why not?")),
    (
      Action.review,
      Server.runs.review(
        calls.Seen.of(runs.Hearing { turn: offer.turn, protests: [], effect: :leaves(:open) }),
        score(7, "7"),
        "Why not?",
      ),
    ),
  ]

  for (action, call) in attempts {
    if offer.actions.has(action) { continue }
    expect person.send(call) fails e and e.kind is :forbidden | :invalid
  }

  if not offer.may_protest {
    expect person.send(Server.runs.protest(seen, "Why not?")) fails e
      and e.kind is :forbidden | :invalid
  }
}

const only_for_supervisors: List<Text> = [
  "/_calls/finals/declare",
  "/_calls/lineup/add",
  "/_calls/lineup/remove",
  "/_calls/lineup/move",
  "/_calls/lineup/shuffle",
  "/_calls/lineup/make_draw",
  "/_calls/lineup/undo_draw",
  "/_calls/people/*",
  "/_calls/rodeos/create",
  "/_calls/rodeos/update",
  "/_calls/rodeos/delete",
  "/_calls/runs/review",
  "/_calls/withdrawals/*",
]

const only_for_marshals: List<Text> = [
  "/_calls/runs/enter", "/_calls/runs/confirm_target", "/_calls/runs/start_run_off",
]

// This is called for each of two users, on one server. If the test can't make an export work, it
// prints a line to add here, and a release waits for that.
fn set_up_users(name: Str) -> Customer {
  (signed_out, admin) = (joined("old-{name}"), signed_in("admin"))
  expect signed_out.post("/_calls/sign_out", "").status() == 204
  (marshal, _) = invited("marshal-{name}", :marshal)
  (leaver, leaver_id) = invited("left-{name}", :supervisor)
  drivers = Map.of([Text(name), "rival-{name}"], it => (copy it, joined(it)))
  newcomer = joined("new-{name}")  // The drivers are in a draw, so they can't change their names.
  rename_self(newcomer, "Newcomer {name}")
  admin.send(Server.people.invite("guest-{name}", "guest-{name}@example.com", :driver))
  admin.send(Server.people.withdraw(id_of(admin, "guest-{name}")))
  set_up_rodeos(name, drivers, marshal, admin)
  Customer {
    people: drivers.values() + [newcomer],
    staff: [copy admin, copy marshal],  // They may see every user's data.
    staff_only: only_for_supervisors + only_for_marshals,
    refused: [(signed_out, "/_calls/account/me"), (marshal, only_for_supervisors.join(" "))],
    leavers: [(leaver, admin.new_call(Server.people.set_disabled(leaver_id, true)))],
  }
}

// Leaves a rodeo at each stage, so that the test can find a request that works for every route.
fn set_up_rodeos(name: Str, drivers: Map<Text, TestClient>, marshal: TestClient, boss: TestClient) {
  [won, level, new_target, under_way, ready, open] = List.filled_by(6, _ => {
    id = boss.send(Server.rodeos.create(details("{name}'s rodeo")))
    for _, driver in drivers { driver.send(Server.lineup.sign_up(id)) }
    Yard { id, boss, marshal, drivers }
  }) else never

  seeds = boss.send(Server.lineup.get(open.id)).seeding.drivers
  boss.send(Server.lineup.move(open.id, seeds[1].id, seeds[0].id))

  for yard in [copy won, copy level, copy new_target, copy under_way, ready] {
    boss.send(Server.lineup.make_draw(calls.Seen.of(boss.send(Server.lineup.get(yard.id)).seeding)))
  }

  won.drive([(0, "50"), (0, "50"), (0, "50"), (0, "51")])
  level.drive([(0, "50"), (0, "50"), (0, "50"), (0, "50")])
  new_target.drive([(0, "50"), (0, "50"), (0, "50")])
  under_way.enter(:first, 1, "50")
  under_way.driver(name)
    .send(Server.runs.ask_for_review(under_way.seen(:first), "{name} missed it."))
  under_way.enter(:second, 0, "50")
  under_way.enter(:third, 0, "50")
  new_target.rule(:third, 0, "51")
}
