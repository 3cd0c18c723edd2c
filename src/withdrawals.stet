// Withdrawing a driver who has to leave. Their runs follow from that, as `State.duel` is read.
import calls
import server/backend { Staff, Tx, User }
import ./access
import ./account { Driver }
import ./duel { Note, Withdrawal }
import ./names
import ./roles { Role }
import ./state { State }

// Those whom this supervisor may withdraw, in order of name.
export query candidates(staff: Staff, db: State, rodeo_id: Text) -> List<Driver> {
  if not access.may_withdraw(db, User.of_staff(staff), rodeo_id) { return [] }
  ids = db.still_in(rodeo_id).filter(id => not db.is_withdrawn(rodeo_id, id))
  ids.map(id => account.driver(db, id)).sorted_by(driver => names.as_read(driver.name))
}

export mutation withdraw(
  user: User,
  edit db: State,
  edit tx: Tx,
  rodeo_id: Text,
  driver_id: Text,
  note: Note,
) {
  claim succeeds
    == (user.role >= Role.supervisor.rank()
      and not (old db).could_still_win(rodeo_id, user.id)
      and (old db).still_in(rodeo_id).has(driver_id)
      and (old db).withdrawals.row((rodeo_id, driver_id)) is none)
  claim if succeeds { db.withdrawals.row((rodeo_id, driver_id))?.note == note }

  // It touches no run, and no other driver or rodeo.
  claim identical(db.duels, old db.duels)
  claim db.withdrawals.differs_only_at(old db.withdrawals, (rodeo_id, driver_id))

  saved = access.rodeo_to_withdraw_from(db, user, rodeo_id)
  if not saved.is_drawn {
    fail calls.invalid("The draw hasn't been made, so take their name off the lineup instead.")
  }

  if db.is_withdrawn(rodeo_id, driver_id) {
    fail calls.invalid("{account.name_of(db, driver_id)} has already been withdrawn.")
  }

  if not db.still_in(rodeo_id).has(driver_id) {
    fail calls.invalid("Only a driver who is still in this rodeo can be withdrawn.")
  }

  db.withdrawals.insert((rodeo_id, driver_id), Withdrawal { at: tx.now, by_id: tx.user_id, note })
  proof state.withdrawals_unseat_nobody(old db, db)
}
