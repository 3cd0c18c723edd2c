import tasks
import test_tabs { css, role }
import server/scenarios { TestClient }
import ./account { joined, signed_in }
import ./main { play }
import ./people { invited }
import ./rodeos { details }

with scenarios

// Sets up a rodeo whose drivers have signed up in this order, and returns its id.
pub fn rodeo_of(drivers: [TestClient]) -> Text {
  id = signed_in("admin").send(Server.rodeos.create(details()))
  for driver in drivers { driver.send(Server.lineup.sign_up(id)) }
  id
}

pub fn seen_seeding(id: Str) -> Seen<Seeding> {
  Seen.of(signed_in("admin").send(Server.lineup.get(id)).seeding)
}

pub fn draw(id: Str) {
  signed_in("admin").send(Server.lineup.make_draw(seen_seeding(id)))
}

fn names(id: Str) -> List<Text> { seen_seeding(id).value.drivers.map(it => it.name) }

test "a driver who signs up from several devices at once is in the lineup once" {
  play(() => {
    (ann, bo) = (joined("ann"), joined("bo"))
    id = rodeo_of([])
    clients = [copy ann, copy bo, copy ann, copy bo, copy ann]
    replies = tasks.map_index(clients.size, i => clients[i].post_call(Server.lineup.sign_up(id)))
    expect replies.all(reply => reply.status() == 200) and names(id).sorted() == ["ann", "bo"]
    ann.send(Server.lineup.pull_out(id))
    expect names(id) == ["bo"]
  })
}

test "a supervisor adds, moves and removes drivers" {
  play(() => {
    (boss, (_, cy), (_, di)) = (signed_in("admin"), invited("cy"), invited("di"))
    id = rodeo_of([joined("ann")])
    for driver in [copy cy, copy di] { boss.send(Server.lineup.add(id, driver)) }
    boss.send(Server.lineup.move(id, di, cy))
    expect names(id) == ["ann", "di", "cy"]
    boss.send(Server.lineup.move(id, di, none))
    expect names(id) == ["ann", "cy", "di"]

    boss.send(Server.lineup.remove(id, cy))
    expect boss.send(Server.lineup.move(id, cy, none)) fails e and e.kind is :invalid
    expect boss.send(Server.lineup.move(id, di, cy)) fails e and e.kind is :invalid
    boss.send(Server.people.set_disabled(cy, true))
    expect boss.send(Server.lineup.add(id, cy)) fails e and e.message.contains("disabled")
    expect boss.send(Server.lineup.add(id, "nobody")) fails e and e.kind is :not_found
    expect names(id) == ["ann", "di"]
  })
}

test "a shuffle changes the order, and loses nobody" {
  play(() => {
    everyone: List<Text> = ["ann", "bo", "cy", "di", "ed"]
    id = rodeo_of(everyone.map(name => joined(name)))
    var orders = Set<List<Text>>()
    for _ in 0..5 {
      signed_in("admin").send(Server.lineup.shuffle(id))
      expect names(id).sorted() == everyone
      orders.add(names(id))
    }

    expect orders.size > 1
  })
}

test "the draw needs two drivers, and the lineup that the supervisor saw" {
  play(() => {
    id = rodeo_of([joined("ann")])
    expect draw(id) fails e and e.message == "A draw needs at least two drivers."
    joined("bo").send(Server.lineup.sign_up(id))
    seen = seen_seeding(id)
    joined("cy").send(Server.lineup.sign_up(id))
    expect signed_in("admin").send(Server.lineup.make_draw(seen)) fails e
      and e.message.contains("The lineup has changed")
  })
}

test "the draw closes the lineup, until it's undone" {
  play(() => {
    (boss, ann, (late, late_id)) = (signed_in("admin"), joined("ann"), invited("late"))
    id = rodeo_of([copy ann, joined("bo")])
    draw(id)
    closed = "The draw has been made, so the lineup is closed."
    expect late.send(Server.lineup.sign_up(id)) fails e and e.message == closed
    expect ann.send(Server.lineup.pull_out(id)) fails e and e.message == closed
    expect boss.send(Server.lineup.add(id, late_id)) fails e and e.message == closed
    expect boss.send(Server.lineup.shuffle(id)) fails e and e.message == closed
    top_seed = seen_seeding(id).value.drivers[0].id
    expect boss.send(Server.lineup.move(id, top_seed, none)) fails e and e.message == closed
    expect boss.send(Server.lineup.remove(id, top_seed)) fails e and e.message == closed

    boss.send(Server.lineup.undo_draw(seen_seeding(id)))
    late.send(Server.lineup.sign_up(id))
    expect names(id) == ["ann", "bo", "late"]
  })
}

test "an old screen can't undo a newer draw, or delete a rodeo that people have since joined" {
  play(() => {
    (boss, id) = (signed_in("admin"), rodeo_of([joined("ann"), joined("bo")]))
    draw(id)
    undoing = Server.lineup.undo_draw(seen_seeding(id))
    deleting = Server.rodeos.delete(Seen.of(boss.send(Server.rodeos.overview(id)).summary))
    boss.send(undoing)
    joined("cy").send(Server.lineup.sign_up(id))
    draw(id)

    expect boss.send(undoing) fails e and e.code == "changed_elsewhere"
    expect boss.send(deleting) fails e and e.code == "changed_elsewhere"
    expect seen_seeding(id).value.is_drawn
  })
}

test "neither a driver nor a marshal can seed the drivers or make the draw" {
  play(() => {
    (ann, (bo, bo_id), (mo, _)) = (joined("ann"), invited("bo"), invited("mo", :marshal))
    id = rodeo_of([copy ann, bo])
    for person in [ann, mo] {
      expect person.send(Server.lineup.move(id, bo_id, none)) fails e and e.kind is :forbidden
      expect person.send(Server.lineup.make_draw(seen_seeding(id))) fails e and e.kind is :forbidden
    }
  })
}

test "an invitation can't be withdrawn while its driver is in a lineup" {
  play(() => {
    (boss, id) = (signed_in("admin"), rodeo_of([]))
    boss.send(Server.people.invite("cy", "cy@example.com", :driver))
    cy = people.id_of(boss, "cy")
    boss.send(Server.lineup.add(id, cy))
    expect boss.send(Server.people.withdraw(cy)) fails e and e.message.contains("Spring Rodeo")
    joined("ann").send(Server.lineup.sign_up(id))
    draw(id)
    expect boss.send(Server.people.withdraw(cy)) fails e and e.message.contains("Spring Rodeo")
    boss.send(Server.lineup.undo_draw(seen_seeding(id)))
    boss.send(Server.lineup.remove(id, cy))
    boss.send(Server.people.withdraw(cy))
  })
}

// ## Through the page

test "a driver puts their name down, and takes it off" with test_tabs {
  play(() => {
    tab = joined("bo").open_tab("/rodeos/{rodeo_of([joined("ann")])}")
    tab.click("Put my name down")
    expect tab.texts(css(".seeds .name")) == ["ann", "bo"] and tab.is_visible("2 drivers")
    expect not tab.is_visible("Make the draw") and not tab.is_visible("Remove ann")
    tab.click("Take my name off")
    expect tab.texts(css(".seeds .name")) == ["ann"] and tab.is_visible("1 driver")
  })
}

test "a supervisor picks and orders the drivers, and makes the draw" with test_tabs {
  play(() => {
    (id, _) = (rodeo_of([joined("ann"), joined("bo"), joined("cy")]), joined("di"))
    tab = signed_in("admin").open_tab("/rodeos/{id}")
    tab.click("Remove bo")
    tab.type("Add a driver", "di")
    tab.click(role(:option))
    expect tab.texts(css(".seeds .name")) == ["ann", "cy", "di"]

    tab.focus(css(".seeds li:first-child button:first-child"))
    for key in ["enter", "arrowdown", "enter"] { tab.press(key) }
    expect names(id) == ["cy", "ann", "di"] and tab.texts(css(".seeds .seed")) == ["1", "2", "3"]

    tab.click("Make the draw")
    expect seen_seeding(id).value.is_drawn and not tab.is_visible("Put my name down")
    tab.click("Undo the draw")
    expect tab.texts(css(".seeds .name")) == ["cy", "ann", "di"]
  })
}

test "the lineup shows all of a name that's too long for the bracket" with test_tabs {
  play(() => {
    long_name = "Maximiliana Wolfeschlegelsteinhausenbergerdorff-Featherstonehaugh of Dock Nine"
    ann = joined("ann")
    _ = ann.send(Server.account.rename(calls.Edit.of("ann", long_name)))
    tab = ann.open_tab("/rodeos/{rodeo_of([copy ann])}")
    expect tab.texts(css(".seeds .name")) == [long_name]
    expect not tab.overflows_horizontally(css(".seeds .name"))
  })
}
