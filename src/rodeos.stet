// Setting up rodeos, and listing them.
import calls { Edit, Seen }
import time
import server/backend { Staff, Tx, User }
import ../share/bracket
import ../share/heat { Truck }
import ../share/rodeo_details { Details }
import ./access
import ./account
import ./names
import ./rodeo { Renaming, Rodeo }
import ./state { State }

// A rodeo is `drawn` until its first run is entered. `won` has the champion's name, and they're
// provisional until the rodeo `is_official`.
pub type RodeoStage = signing_up | drawn | under_way | won(Text)

pub data Summary {
  key id: Text,
  details: Details,
  stage: RodeoStage,
  is_official: Bool,
  drivers: Int,
  duels_decided: Int,
}

pub data Listing { rodeos: List<Summary>, may_organize: Bool }
pub data Overview { summary: Summary, may_organize: Bool, may_withdraw: Bool }

fn summary(db: State, id: Str, saved: Rodeo) -> Summary {
  Summary {
    id,
    details: saved.details,
    stage: stage(db, id, saved),
    is_official: db.is_official(id, bracket.final),
    drivers: saved.lineup.size,
    duels_decided: db.duels.all()
      .under(id)
      .keys()
      .count(((_, number)) => db.winner(id, number) is not none),
  }
}

fn stage(db: State, id: Str, saved: Rodeo) -> RodeoStage {
  if not saved.is_drawn { return :signing_up }
  if db.occupant(id, 1) is some(champion) { return :won(account.name_of(db, champion)) }
  if db.has_runs(id) { :under_way } else { :drawn }
}

// The latest day comes first.
export query list(user: User, db: State) -> Listing {
  summaries = access.rodeos(db).map(((id, saved)) => summary(db, id, saved))
  Listing {
    rodeos: summaries.sorted_by(it => it.details.day).reversed(),
    may_organize: access.is_supervisor(user),
  }
}

export query overview(user: User, db: State, id: Text) -> Overview {
  Overview {
    summary: summary(db, id, access.rodeo(db, id)),
    may_organize: access.is_supervisor(user),
    may_withdraw: access.may_withdraw(db, user, id),
  }
}

export mutation create(_: Staff, edit db: State, edit tx: Tx, details: Details) -> Text {
  check_not_past(details.day, tx.now)
  check_trucks(details, Truck.all)
  id = tx.new_id()
  db.rodeos.insert(id, Rodeo { details })
  id
}

export mutation update(
  _: Staff,
  edit db: State,
  edit tx: Tx,
  id: Text,
  change: Edit<Details>,
) -> Details {
  saved = access.rodeo(db, id)
  details = change.over(saved.details)
  if details.day != saved.details.day { check_not_past(details.day, tx.now) }
  renamed = renamed_trucks(saved.details, details)
  check_trucks(details, renamed)

  // A run only says which truck it was on by its letter, so a new name changes what every run
  // shows.
  var renamings = copy saved.renamings
  if not renamed.is_empty() and db.has_runs(id) {
    check_not_swapped(saved, details, renamed)
    renamings.push(Renaming { at: tx.now, by_id: tx.user_id, from: saved.details, to: details })
  }

  db.rodeos.put(id, Rodeo { ..saved, details, renamings })
  details
}

export mutation delete(_: Staff, edit db: State, seen: Seen<Summary>) {
  id = seen.value.id
  seen.check_unchanged(summary(db, id, access.rodeo(db, id)))
  if db.has_runs(id) {
    fail calls.invalid("Runs have been entered, so this rodeo stays on record.")
  }

  db.rodeos.remove(id)
  _ = db.withdrawals.remove_range(:under(id))
  proof state.withdrawals_unseat_nobody(old db, db)
}

// The server doesn't know the warehouse's time zone, so it goes by the world's latest, UTC-12.
fn check_not_past(day: time.Date, now: Moment) {
  if day < time.date(now - 12h) { fail calls.invalid("That day has passed.", field: "day") }
}

// ## The trucks' names
// Only a new name is checked, so a truck can keep one that would be refused now.

fn renamed_trucks(was: Details, now: Details) -> List<Truck> {
  Truck.all.filter(truck => now.truck_name(truck) != was.truck_name(truck))
}

// Its field in the form.
table field_of(truck: Truck) -> Literal {
  :a => "truck_a"
  :b => "truck_b"
}

fn check_trucks(details: Details, renamed: [Truck]) {
  for truck in renamed {
    if names.flaw_in(details.truck_name(truck)) is some(why) {
      fail calls.invalid(why, field: field_of(truck))
    }
  }

  if not renamed.is_empty() and names.as_read(details.truck_a) == names.as_read(details.truck_b) {
    fail calls.invalid(
      "Give the trucks different names, so that drivers can tell them apart.",
      field: "truck_b",
    )
  }
}

// Earlier names count too, or the two could be swapped by way of a third.
fn check_not_swapped(saved: Rodeo, details: Details, renamed: [Truck]) {
  for truck in renamed {
    other: Truck = if truck is :a { :b } else { :a }
    if has_gone_by(saved, other, details.truck_name(truck)) {
      fail calls.invalid(
        "The other truck has gone by that name, and runs have been entered, so they can't swap.",
        field: field_of(truck),
      )
    }
  }
}

fn has_gone_by(saved: Rodeo, truck: Truck, name: Str) -> Bool {
  key = names.as_read(name)
  names.as_read(saved.details.truck_name(truck)) == key
    or saved.renamings.any(it => names.as_read(it.from.truck_name(truck)) == key)
}
