// Setting up rodeos, and listing them.
import calls { Edit, Seen }
import time
import server/backend { Staff, Tx, User }
import ../share/bracket
import ../share/heat { Truck }
import ./access
import ./account
import ./rodeo { Details, Renaming, Rodeo, as_read, flaw_in }
import ./state { State }

// A rodeo is `drawn` until its first run is entered. `won` has the champion's name, and they're
// provisional until the rodeo `is_official`.
pub type RodeoStage = signing_up | drawn | under_way | won(Text)

pub data Summary {
  key id: Text,
  details: Details,
  stage: RodeoStage,
  is_official: Bool,
  drivers: Int,
  duels_decided: Int,
}

pub data Listing { rodeos: List<Summary>, may_organize: Bool }
pub data Overview { summary: Summary, may_organize: Bool, may_withdraw: Bool }

fn summary(db: State, id: Str, saved: Rodeo) -> Summary {
  Summary {
    id,
    details: saved.details,
    stage: stage(db, id, saved),
    is_official: db.is_official(id, bracket.final),
    drivers: saved.lineup.size,
    duels_decided: db.duels.all()
      .under(id)
      .keys()
      .count(((_, number)) => db.winner(id, number) is not none),
  }
}

fn stage(db: State, id: Str, saved: Rodeo) -> RodeoStage {
  if not saved.is_drawn { return :signing_up }
  if db.occupant(id, 1) is some(champion) { return :won(account.name_of(db, champion)) }
  if db.has_runs(id) { :under_way } else { :drawn }
}

// The latest day comes first.
export query list(user: User, db: State) -> Listing {
  summaries = access.rodeos(db).map(((id, saved)) => summary(db, id, saved))
  Listing {
    rodeos: summaries.sorted_by(it => it.details.day).reversed(),
    may_organize: access.is_supervisor(user),
  }
}

export query overview(user: User, db: State, id: Text) -> Overview {
  Overview {
    summary: summary(db, id, access.rodeo(db, id)),
    may_organize: access.is_supervisor(user),
    may_withdraw: access.may_withdraw(db, user, id),
  }
}

export mutation create(_: Staff, edit db: State, edit tx: Tx, details: Details) -> Text {
  check_not_past(details.day, tx.now)
  check_trucks(none, details)
  id = tx.new_id()
  db.rodeos.insert(id, Rodeo { details })
  id
}

export mutation update(
  _: Staff,
  edit db: State,
  edit tx: Tx,
  id: Text,
  change: Edit<Details>,
) -> Details {
  saved = access.rodeo(db, id)
  details = change.over(saved.details)
  if details.day != saved.details.day { check_not_past(details.day, tx.now) }
  check_trucks(saved.details, details)

  // A run only says which truck it was on by its letter, so a new name changes what every run
  // shows.
  var renamings = copy saved.renamings
  is_renamed = details.truck_a != saved.details.truck_a or details.truck_b != saved.details.truck_b
  if is_renamed and db.has_runs(id) {
    check_not_swapped(saved, details)
    renamings.push(Renaming { at: tx.now, by_id: tx.user_id, from: saved.details, to: details })
  }

  db.rodeos.put(id, Rodeo { ..saved, details, renamings })
  details
}

export mutation delete(_: Staff, edit db: State, seen: Seen<Summary>) {
  id = seen.value.id
  seen.check_unchanged(summary(db, id, access.rodeo(db, id)))
  if db.has_runs(id) {
    fail calls.invalid("Runs have been entered, so this rodeo stays on record.")
  }

  db.rodeos.remove(id)
  _ = db.withdrawals.remove_range(:under(id))
  proof state.withdrawals_unseat_nobody(old db, db)
}

// The server doesn't know the warehouse's time zone, so it goes by the world's latest, UTC-12.
fn check_not_past(day: time.Date, now: Moment) {
  if day < time.date(now - 12h) { fail calls.invalid("That day has passed.", field: "day") }
}

// A truck can keep the name that it has, even if that would be refused now.
fn check_trucks(was: Details?, details: Details) {
  (is_a_new, is_b_new) = (was?.truck_a != details.truck_a, was?.truck_b != details.truck_b)
  if is_a_new and flaw_in(details.truck_a) is some(why) {
    fail calls.invalid(why, field: "truck_a")
  }

  if is_b_new and flaw_in(details.truck_b) is some(why) {
    fail calls.invalid(why, field: "truck_b")
  }

  if (is_a_new or is_b_new) and as_read(details.truck_a) == as_read(details.truck_b) {
    fail calls.invalid(
      "Give the trucks different names, so that drivers can tell them apart.",
      field: "truck_b",
    )
  }
}

// Earlier names count too, or the two could be swapped by way of a third.
fn check_not_swapped(saved: Rodeo, details: Details) {
  why = "The other truck has gone by that name, and runs have been entered, so they can't swap."
  if details.truck_a != saved.details.truck_a and has_gone_by(saved, :b, details.truck_a) {
    fail calls.invalid(why, field: "truck_a")
  }

  if details.truck_b != saved.details.truck_b and has_gone_by(saved, :a, details.truck_b) {
    fail calls.invalid(why, field: "truck_b")
  }
}

fn has_gone_by(saved: Rodeo, truck: Truck, name: Str) -> Bool {
  key = as_read(name)
  as_read(saved.details.truck_name(truck)) == key
    or saved.renamings.any(it => as_read(it.from.truck_name(truck)) == key)
}
