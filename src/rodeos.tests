import test_tabs { css }
import time
import server/scenarios
import ./account { joined, signed_in }
import ./main { play }
import ./yard { Yard, drawn }

// Scenes start on 2027-03-01.
pub fn details(name: Str = "Spring Rodeo", day: Str = "2027-03-05") -> Details {
  Details { name, day: time.Date.parse(day) else never, truck_a: "Toyota", truck_b: "Linde" }
}

test "rodeos are listed with the latest first" with scenarios, test_tabs {
  play(() => {
    (boss, ann) = (signed_in("admin"), joined("ann"))
    for (name, day) in [("May", "2027-05-01"), ("June", "2027-06-01"), ("April", "2027-04-01")] {
      _ = boss.send(Server.rodeos.create(details(name, day)))
    }

    expect ann.open_tab("/").texts(css("li h3")) == ["June", "May", "April"]
  })
}

test "a supervisor sets up a rodeo, edits it and deletes it" with scenarios, test_tabs {
  play(() => {
    tab = signed_in("admin").open_tab("/")
    tab.click("New rodeo")
    tab.type("Name", "Dock Day")
    tab.type("Day", "2027-02-27")
    tab.type("Truck A", "Toyota")
    tab.type("Truck B", "toyota")
    tab.click("Create rodeo")
    expect tab.is_visible("That day has passed.")
    tab.type("Day", "2027-03-01")
    tab.click("Create rodeo")
    expect tab.has_text(css("form"), "Give the trucks different names")
    tab.type("Truck B", "Linde")
    tab.click("Create rodeo")
    expect tab.texts(css(".facts > *")) == ["Monday, March 1, 2027", "A Toyota", "B Linde"]

    tab.click("Edit")
    tab.type("Name", "Dock Derby")
    tab.click("Save")
    expect tab.texts(css("h1")) == ["Dock Derby"]

    tab.click("Edit")
    tab.click("Delete rodeo")
    tab.click("Delete")
    expect tab.address() == "/" and tab.has_text(css("main"), "There are no rodeos yet.")
  })
}

test "a rodeo whose day has passed can be renamed, but not from an old screen" with scenarios {
  play(() => {
    boss = signed_in("admin")
    id = boss.send(Server.rodeos.create(details()))
    scenarios.wait(144h)
    _ = boss.send(Server.rodeos.update(id, Edit.of(details(), details("Renamed"))))
    expect boss.send(Server.rodeos.update(id, Edit.of(details(), details("Late")))) fails _
    backdating = Edit.of(details("Renamed"), details("Renamed", "2027-03-04"))
    expect boss.send(Server.rodeos.update(id, backdating)) fails e
      and e.message == "That day has passed."
  })
}

// A day ends last at UTC-12, which is at noon UTC on the day after.
test "a day can be chosen until it has passed everywhere" with scenarios {
  play(() => {
    creating = Server.rodeos.create(details(day: "2027-02-28"))
    scenarios.wait(179m)
    expect signed_in("admin").send(creating) succeeds
    scenarios.wait(2m)
    expect signed_in("admin").send(creating) fails e and e.message == "That day has passed."
  })
}

test "only a supervisor is offered a way to set up a rodeo" with scenarios, test_tabs {
  play(() => {
    id = signed_in("admin").send(Server.rodeos.create(details()))
    ann = joined("ann")
    tab = ann.open_tab("/")
    expect not tab.is_visible("New rodeo")
    tab.click("Spring Rodeo")
    expect not tab.is_visible("Edit")
    tab.visit("/rodeos/{id}/edit")
    expect tab.is_visible("Only a supervisor can change a rodeo.")
    expect ann.send(Server.rodeos.create(details())) fails e and e.kind is :forbidden
  })
}

// ## The trucks' names

pub fn rename_trucks(yard: Yard, truck_a: Text, truck_b: Text) {
  was = yard.boss.send(Server.rodeos.overview(yard.id)).summary.details
  _ = yard.boss.send(Server.rodeos.update(yard.id, Edit.of(was, Details {
    ..was,
    truck_a,
    truck_b,
  })))
}

test "after the final, a truck's spelling can be mended, but the two can't be swapped"
    with scenarios, test_tabs {
  play(() => {
    yard = drawn(["ann", "bo"])
    rename_trucks(yard, "Linde", "Toyta")
    yard.drive([(0, "50"), (1, "50"), (0, "50"), (0, "50")])

    tab = yard.boss.open_tab("/rodeos/{yard.id}/edit")
    tab.type("Truck A", "Toyta")
    tab.type("Truck B", "Linde")
    tab.click("Save")
    expect tab.has_text(css("form"), "The other truck has gone by that name")
    tab.type("Truck A", "Linde")
    tab.type("Truck B", "Toyota")
    tab.click("Save")
    expect yard.open_duel(yard.marshal).texts(css(".run .truck"))
      == ["A Linde", "B Toyota", "B Toyota", "A Linde"]
  })
}

test "the trucks can't be swapped by way of other names, or be given the same one" with scenarios {
  play(() => {
    yard = drawn(["ann", "bo"])
    yard.enter(:first, 0, "50")
    rename_trucks(yard, "One", "Two")
    expect rename_trucks(yard, " linde", "Two") fails e and e.field == "truck_a"
    expect rename_trucks(yard, "One", "TOYOTA") fails e and e.field == "truck_b"
    expect rename_trucks(yard, "Three", "three") fails e and e.message.contains("different names")
    rename_trucks(yard, "Toyota", "Linde")
  })
}

test "the trucks can't be swapped by adding a character that nobody can see" with scenarios {
  play(() => {
    yard = drawn(["ann", "bo"])
    yard.enter(:first, 0, "50")
    expect rename_trucks(yard, "Lin\u{200B}de", "Toyota\u{AD}") fails e and e.field == "truck_a"
    expect rename_trucks(yard, "Truck 1", "Truck  1") fails e
      and e.message.contains("different names")
    expect rename_trucks(yard, "Linde\u{2800}", "Toyota\u{2800}") fails e and e.field == "truck_a"
    rename_trucks(yard, "Toyota 8FG", "Linde")
  })
}

test "a truck's name has to show, with no control character, and none that turns the text"
    with scenarios {
  (name, why) =
    each(("\u{2800}", "shows"), ("Hy\u{1}ster", "control"), ("\u{202E}edniL", "direction"))
  play(() => {
    yard = drawn(["ann", "bo"])
    expect yard.boss.send(Server.rodeos.create(Details { ..details(), truck_a: name })) fails e
      and e.field == "truck_a"
      and e.message.contains(why)
    expect rename_trucks(yard, "Toyota", name) fails e
      and e.field == "truck_b"
      and e.message.contains(why)
  })
}

test "trucks keep the names that an earlier release saved, until each is given a new one" {
  was = Details { ..details(), truck_a: "Linde\u{1}", truck_b: "Linde\u{2800}" }
  now = each(
    Details { ..was, name: "Dock Day" },
    Details { ..was, truck_a: "Red" },
    Details { ..was, truck_b: "Blue" },
  )
  renamed = renamed_trucks(was, now)
  expect check_trucks(now, renamed) succeeds
  expect check_not_swapped(Rodeo { details: was }, now, renamed) succeeds
}
