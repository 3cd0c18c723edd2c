// What's needed to prove that nobody has a run in a duel that they haven't reached. A withdrawal
// can decide a duel without writing to it, so most of this shows that it never unseats a winner.
part of state

// Whether everyone who has a run is still entitled to their place in that duel. This says nothing
// of protests or of what's official, so it would notice if those rules let a winner be unseated.
pub spec fn State.has_rightful_drivers(self) -> Bool {
  every id: Text {
    every number: DuelNumber {
      if @duels.row((id, number)) is some(duel) {
        @occupant(id, 2 * number) == duel.upper and @occupant(id, 2 * number + 1) == duel.lower
      }
    }
  }
}

pub proof fn new_state_has_rightful_drivers() { claim State {}.has_rightful_drivers() }

// Whether a rodeo is as it was, but for any more drivers who have been withdrawn.
spec fn only_adds_withdrawals(before: State, after: State, id: Text) -> Bool {
  identical(after.rodeos.row(id), before.rodeos.row(id)) and every driver_id: Text {
    before.withdrawals.row((id, driver_id)) is none
      or after.withdrawals.row((id, driver_id)) is not none
  }
}

proof fn place_is_kept(before: State, after: State, id: Text, place: Place) {
  require identical(after.duels, before.duels) and only_adds_withdrawals(before, after, id)
  claim if before.occupant(id, place) is some(driver_id) { after.occupant(id, place) == driver_id }

  if before.duels.row((id, place)) is some(row) {
    duel.winner_is_kept(row, before.withdrawals_in(id, row), after.withdrawals_in(id, row))
  }
}

pub proof fn withdrawals_unseat_nobody(before: State, after: State) {
  require identical(after.duels, before.duels)
  require every id: Text {
    every number: DuelNumber {
      before.duels.row((id, number)) is none or only_adds_withdrawals(before, after, id)
    }
  }

  claim if before.has_rightful_drivers() { after.has_rightful_drivers() }

  if before.has_rightful_drivers() {
    prove every id: Text {
      every number: DuelNumber {
        if after.duels.row((id, number)) is some(row) {
          after.occupant(id, 2 * number) == row.upper
            and after.occupant(id, 2 * number + 1) == row.lower
        }
      }
    } by {
      if after.duels.row((id, number)) is not none {
        place_is_kept(before, after, id, 2 * number)
        place_is_kept(before, after, id, 2 * number + 1)
      }
    }
  }
}
