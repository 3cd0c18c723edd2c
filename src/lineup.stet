// Who is in a rodeo and in what order, and the draw that fixes that.
import calls { Seen }
import random
import server/backend { After, Staff, Tx, User }
import ./access
import ./account { Driver }
import ../share/bracket { max_drivers }
import ./rodeo { Rodeo }
import ./state { State }

// What a supervisor decides on when they make the draw, or undo it. The top seed is first.
pub data Seeding { rodeo_id: Text, drivers: List<Driver>, is_drawn: Bool }

pub data SignUps { seeding: Seeding, has_me: Bool }

fn seeding(db: State, rodeo_id: Str, saved: Rodeo) -> Seeding {
  drivers = saved.lineup.map(id => account.driver(db, id))
  Seeding { rodeo_id, drivers, is_drawn: saved.is_drawn }
}

export query get(user: User, db: State, rodeo_id: Text) -> SignUps {
  saved = access.rodeo(db, rodeo_id)
  SignUps { seeding: seeding(db, rodeo_id, saved), has_me: saved.lineup.has(user.id) }
}

export mutation sign_up(user: User, edit db: State, rodeo_id: Text) {
  add_driver(edit db, rodeo_id, user.id)
}

export mutation pull_out(user: User, edit db: State, rodeo_id: Text) {
  remove_driver(edit db, rodeo_id, user.id)
}

export mutation add(_: Staff, edit db: State, edit tx: Tx, rodeo_id: Text, driver_id: Text) {
  member = tx.members.get(driver_id) else fail calls.not_found("There's no such person.")
  if member.disabled {
    fail calls.invalid("Their account is disabled, so they can't take part.")
  }

  add_driver(edit db, rodeo_id, driver_id)
}

export mutation remove(_: Staff, edit db: State, rodeo_id: Text, driver_id: Text) {
  remove_driver(edit db, rodeo_id, driver_id)
}

// Seeds a driver just above another, or last.
export mutation move(_: Staff, edit db: State, rodeo_id: Text, driver_id: Text, above: Text?) {
  saved = before_draw(db, rodeo_id)
  var order = saved.lineup.filter(id => id != driver_id)
  position = if above is some(other) { order.find(other) } else { some(order.size) }
  if position is some(at) and saved.lineup.has(driver_id) {
    order.insert(at, driver_id)
  } else {
    fail calls.invalid("The lineup has just changed. Have another look at it.")
  }

  db.rodeos.put(rodeo_id, Rodeo { ..saved, lineup: order })
}

// A transaction can't get a random number, so this picks one and Shuffle's `save` uses it.
export mutation shuffle(_: Staff, rodeo_id: Text) -> After<Shuffle, ()> {
  After(Shuffle { rodeo_id, seed: Random.below(1 << 50) })
}

data Shuffle { rodeo_id: Text, seed: Int }

Shuffle is backend.Change {
  fn save(self, _: Staff, edit db: State, edit _tx: Tx) {
    saved = before_draw(db, @rodeo_id)
    var order: List<Text> = saved.lineup, dice = random.new(@seed)
    dice.shuffle(edit order)
    db.rodeos.put(@rodeo_id, Rodeo { ..saved, lineup: order })
  }
}

export mutation make_draw(_: Staff, edit db: State, seen: Seen<Seeding>) {
  id = seen.value.rodeo_id
  saved = before_draw(db, id)
  seen.check_unchanged(
    seeding(db, id, saved),
    message: "The lineup has changed. Check it, and then make the draw.",
  )
  if saved.lineup.size < 2 { fail calls.invalid("A draw needs at least two drivers.") }
  db.rodeos.put(id, Rodeo { ..saved, is_drawn: true })
}

export mutation undo_draw(_: Staff, edit db: State, seen: Seen<Seeding>) {
  id = seen.value.rodeo_id
  saved = access.rodeo(db, id)
  seen.check_unchanged(seeding(db, id, saved))
  if db.has_runs(id) {
    fail calls.invalid("A run has been entered, so the draw stands.")
  }

  db.rodeos.put(id, Rodeo { ..saved, is_drawn: false })
}

fn before_draw(db: State, rodeo_id: Str) -> Rodeo {
  saved = access.rodeo(db, rodeo_id)
  if saved.is_drawn or db.has_runs(rodeo_id) {
    fail calls.invalid("The draw has been made, so the lineup is closed.")
  }

  saved
}

fn add_driver(edit db: State, rodeo_id: Str, driver_id: Text) {
  saved = before_draw(db, rodeo_id)
  if saved.lineup.has(driver_id) { return }
  if saved.lineup.size >= max_drivers {
    fail calls.invalid("This rodeo is full, with {max_drivers} drivers.")
  }

  db.rodeos.put(rodeo_id, Rodeo { ..saved, lineup: saved.lineup + [driver_id] })
}

fn remove_driver(edit db: State, rodeo_id: Str, driver_id: Str) {
  saved = before_draw(db, rodeo_id)
  db.rodeos.put(rodeo_id, Rodeo { ..saved, lineup: saved.lineup.filter(id => id != driver_id) })
}
