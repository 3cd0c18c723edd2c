// What the scenes about duels share: a rodeo that's been drawn, and short ways to drive it.
import calls { ExportCall, Seen }
import tasks
import test_tabs { BrowserTab, becomes_true, css }
import server/scenarios { TestClient }
import ../share/clock_text
import ../share/heat { Slot }
import ../share/scoring { Score }
import ./account { joined, signed_in }
import ./duels { Offer, Sheet }
import ./finals { Final }
import ./lineup { draw, rodeo_of }
import ./people { id_of, invited }
import ./roles { Role }
import ./runs { Hearing, NewTarget, Turn }
import ./withdrawals

// ## Setting up

// `boss` is the first supervisor.
pub data Yard { id: Text, boss: TestClient, marshal: TestClient, drivers: Map<Text, TestClient> }

// The drivers are seeded in this order. The marshal is called mo.
pub fn drawn(names: [Str]) -> Yard {
  drivers = Map.of(names, name => (Text(name), joined(name)))
  id = rodeo_of(drivers.values())
  draw(id)
  Yard { id, boss: signed_in("admin"), marshal: invited("mo", :marshal).0, drivers }
}

// They're called driver1, driver2 and so on, by their seeds.
pub fn numbered_drivers(count: Int) -> Yard {
  drawn(List.filled_by(count, i => "driver{i + 1}").map(name => name[..]))
}

// The number of Ann and Bo's semifinal.
pub const semi = 2

// Cy has beaten Di in the other semifinal, with two clean runs to her 3 touches.
pub fn before_semifinal() -> Yard {
  yard = drawn(["ann", "cy", "di", "bo"])
  yard.drive([(0, "50"), (1, "50"), (0, "50"), (2, "50")], number: 3)
  yard
}

// Since then, three runs have left Bo needing "A clean run, in 1:00.99 or quicker".
pub fn before_last_run() -> Yard {
  yard = before_semifinal()
  yard.drive([(0, "60.0"), (0, "70.0"), (0, "71.0")], number: semi)
  yard
}

pub fn after_last_run(touches: Int, time: Str) -> Yard {
  yard = before_last_run()
  yard.drive_one(:last, touches, time, number: semi)
  yard
}

pub fn score(touches: Int, time: Str) -> Score {
  Score { touches, time: clock_text.read(time) else panic("that isn't a time") }
}

pub fn Yard.driver(self, name: Str) -> TestClient {
  @drivers.get(name) else panic("no such driver")
}

pub fn Yard.give_role(self, name: Str, role: Role) {
  @boss.send(Server.people.set_role(id_of(@boss, name), role))
}

// ## Calls
// Each is about the final, unless it's given another duel's number.

pub fn Yard.sheet(self, number: Int = 1) -> Sheet { @boss.send(Server.duels.get(@id, number)) }

pub fn Yard.seen(self, slot: Slot, number: Int = 1) -> Seen<Turn> {
  Seen.of(@sheet(number).offers[Int(slot)].turn)
}

pub fn Yard.seen_target(self, number: Int = 1) -> Seen<NewTarget> {
  target = @sheet(number).heat.target() else panic("there's no target")
  Seen.of(NewTarget { last: @seen(:last, number).value, target })
}

pub fn Yard.seen_final(self) -> Seen<Final> {
  sheet = @sheet()
  Seen.of(Final { rodeo_id: @id, run_offs: sheet.run_offs, heat: sheet.heat })
}

pub fn Yard.declare(self) { @boss.send(Server.finals.declare(@seen_final())) }

pub fn Yard.enter(self, slot: Slot, touches: Int, time: Str, number: Int = 1) {
  @marshal.send(Server.runs.enter(@seen(slot, number), score(touches, time)))
}

pub fn Yard.accept(self, slot: Slot, number: Int = 1) {
  sheet = @sheet(number)
  name = if slot.side is :upper { sheet.upper.name } else { sheet.lower.name }
  @driver(name).send(Server.runs.accept(@seen(slot, number)))
}

// A ruling, as a form that's up to date would send it now.
pub fn Yard.ruling(
  self,
  slot: Slot,
  ruled: Score,
  note: Str = "On the video.",
  number: Int = 1,
  prefers_fresh_run: Bool = false,
) -> ExportCall<()> {
  sheet = @sheet(number)
  effect = sheet.heat.effect(slot, ruled, prefers_fresh_run)
  Offer { turn, protests, .. } = sheet.offers[Int(slot)]
  Server.runs.review(Seen.of(Hearing { turn, protests, effect }), ruled, note)
}

pub fn Yard.rule(self, slot: Slot, touches: Int, time: Str, number: Int = 1) {
  @boss.send(@ruling(slot, score(touches, time), number: number))
}

pub fn Yard.protest(self, name: Str, slot: Slot, number: Int = 1) {
  @driver(name).send(Server.runs.protest(@seen(slot, number), "{name} saw it."))
}

pub fn Yard.withdrawal(self, name: Str) -> ExportCall<()> {
  Server.withdrawals.withdraw(@id, id_of(@boss, name), "Called to the dock")
}

pub fn Yard.withdraw(self, name: Str) { @boss.send(@withdrawal(name)) }

pub fn Yard.drive_one(self, slot: Slot, touches: Int, time: Str, number: Int = 1) {
  @enter(slot, touches, time, number)
  @accept(slot, number)
}

// Has each of these runs entered and accepted, from the duel's first on.
pub fn Yard.drive(self, scores: [(Int, Str)], number: Int = 1) {
  for i, (touches, time) in scores { @drive_one(Slot.all[i], touches, time, number) }
}

// Sends the calls at once, in each order that the simulation tries, and says which were saved.
pub fn race(racers: [(TestClient, ExportCall<()>)]) -> List<Bool> {
  simulate(only: [], () => {
    tasks.map_index(racers.size, i => racers[i].0.post_call(racers[i].1).status() < 300)
  })
}

// ## Screens

pub fn Yard.open_duel(self, person: TestClient, number: Int = 1) -> BrowserTab {
  person.open_tab("/rodeos/{@id}/duels/{number}")
}

// Waits for a screen to catch up, until these are just the texts that the selector finds.
pub fn shows(tab: BrowserTab, selector: Str, expected: List<Text>, within: Duration = 15s) -> Bool {
  becomes_true(within, () => tab.texts(css(selector)) == expected)
}

// Waits in the same way, for words that are only a part of what's there.
pub fn says(tab: BrowserTab, words: Str, selector: Str = "body") -> Bool {
  becomes_true(15s, () => tab.has_text(css(selector), words))
}

pub fn type_ruling(tab: BrowserTab, run: Int, time: Str) {
  tab.click(css("#run-{run} button", text: "Review"))
  tab.type(css("#run-{run} [name=time]"), time)
  tab.type("Your ruling", "On the video.")
}
