// A rodeo's drivers before the draw. A supervisor can put them in order, and anyone can sign up.
import avatar { Avatar }
import calls
import icons { Icon }
import text_search
import extra/sortable { Sortable }
import widgets/combobox
import ../../src/account { Driver }
import ../../src/lineup { Seeding, SignUps }
import ../../src/people { Person }

pub view LineupPanel(sign_ups: SignUps, may_organize: Bool) {
  live seeding = sign_ups.seeding

  <section class="card stack" aria-label="Lineup">
    <div class="row">
      <h2>"Lineup"</h2>
      <span class="muted count">{@seeding.drivers.size.with_noun("driver", "drivers")}</span>
      if sign_ups.has_me {
        <button class="ghost end" on.click={await Server.lineup.pull_out(@seeding.rodeo_id)}>
          "Take my name off"
        </button>
      } else {
        <button
          class="end"
          class.primary={not may_organize}
          on.click={await Server.lineup.sign_up(@seeding.rodeo_id)}
        >
          "Put my name down"
        </button>
      }
    </div>
    if @seeding.drivers.is_empty() { <p class="empty">"Nobody has signed up yet."</p> }
    if may_organize {
      <SeedingEditor seeding={@seeding}/>
      <DriverPicker seeding={@seeding}/>
      <DrawButtons seeding={@seeding}/>
    } else {
      <ol class="seeds">
        for i, driver in @seeding.drivers { <li><SeedRow seed={i + 1} driver={driver}/></li> }
      </ol>
    }
  </section>
}

view SeedRow(seed: Int, driver: Driver) {
  <span class="entrant">
    <span class="seed">{seed}</span>
    <Avatar name={driver.name}/>
    <span class="name">{driver.name}</span>
  </span>
}

view SeedingEditor(seeding: Seeding) {
  // A dropped row stays where it was put while the server saves the move.
  live drivers = after_moves(
    seeding.drivers,
    Server.lineup.move.pending.map(call => (call.args.driver_id, call.args.above)),
  )

  <Sortable
    class="seeds"
    items={@drivers}
    id={driver => driver.id}
    name={driver => driver.name}
    label="Seeding"
    on.move={Server.lineup.move(seeding.rodeo_id, value.id, value.before)}
  >
    view row(driver) {
      <SeedRow seed={(@drivers.find(driver) else 0) + 1} driver={driver}/>
      <button
        class="ghost icon small"
        aria-label="Remove {driver.name}"
        on.click={await Server.lineup.remove(seeding.rodeo_id, driver.id)}
      >
        <Icon name={icons.x}/>
      </button>
    }
  </Sortable>
}

fn after_moves(drivers: List<Driver>, moves: [(Text, Text?)]) -> List<Driver> {
  var order = copy drivers
  for (id, above) in moves {
    from = order.find_where(it => it.id == id) else continue
    driver = order.remove(from)
    order.insert(order.find_where(it => it.id == above) else order.size, driver)
  }

  order
}

view DriverPicker(seeding: Seeding) {
  var typed = ""
  live everyone = Server.people.list()
  live offered = (@everyone else []).filter(person => {
    not person.is_disabled
      and not seeding.drivers.any(it => it.id == person.id)
      and text_search.contains(person.name, @typed)
  })

  fn add(person: Person) {
    @typed = ""
    await Server.lineup.add(seeding.rodeo_id, person.id)
  }

  <div class="picker">
    <combobox.Combobox
      aria-label="Add a driver"
      placeholder="Add a driver…"
      mode={:auto_highlight}
      text={@typed}
      options={@offered[..min(@offered.size, 50)]}
      no_options="Nobody else has that name. Invite them under People."
      on.input={@typed = value}
      on.pick={await add(value)}
    >
      view row(person) {
        "{person.name} " <small class="muted">{person.email}</small>
      }
    </combobox.Combobox>
  </div>
}

view DrawButtons(seeding: Seeding) {
  live decision = calls.deciding_on(seeding)
  live is_too_few = seeding.drivers.size < 2

  <p class="muted">"Drag the drivers into order, or shuffle them. Any byes go to the top seeds."</p>
  <div class="row">
    <button disabled={@is_too_few} on.click={await Server.lineup.shuffle(seeding.rodeo_id)}>
      <Icon name={icons.shuffle}/>
      "Shuffle"
    </button>
    <button
      class="primary end"
      disabled={@is_too_few}
      on.click={await Server.lineup.make_draw(@decision.seen)}
    >
      "Make the draw"
    </button>
  </div>
}

pub view UndoDrawButton(seeding: Seeding) {
  live decision = calls.deciding_on(seeding)

  <button class="ghost" on.click={await Server.lineup.undo_draw(@decision.seen)}>
    <Icon name={icons.undo_2}/>
    "Undo the draw"
  </button>
}
