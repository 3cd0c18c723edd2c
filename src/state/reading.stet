// Reading a rodeo from the tables. Only runs and withdrawals are saved, so its forfeits, who has
// reached each duel and what's official are all worked out here.
part of state

pub fn State.is_withdrawn(self, rodeo_id: Str, driver_id: Str) -> Bool {
  @withdrawals.has((rodeo_id, driver_id))
}

pub fn State.withdrawals_in(self, rodeo_id: Str, duel: Duel) -> Withdrawals {
  claim result.upper == @withdrawals.row((rodeo_id, duel.upper))
  claim result.lower == @withdrawals.row((rodeo_id, duel.lower))

  Withdrawals {
    upper: @withdrawals.get((rodeo_id, duel.upper)),
    lower: @withdrawals.get((rodeo_id, duel.lower)),
  }
}

pub fn State.has_runs(self, rodeo_id: Str) -> Bool { @duels.count_under(rodeo_id) > 0 }

// Forfeits alone don't begin a duel, so they never close the results before it to protests.
pub fn State.has_begun(self, rodeo_id: Str, number: Int) -> Bool { @duels.has((rodeo_id, number)) }

// Forfeits are added as a duel is read, and saved with its next change. So a withdrawal writes to
// no duel, and no mutation can forget to record one.
pub fn State.begun_duel(self, rodeo_id: Str, number: Int) -> Duel? {
  // The rules and the code both call this, so only its claim would notice a mistake.
  claim if @duels.row((rodeo_id, number)) is some(row) {
    result == row.with_forfeits(@withdrawals_in(rodeo_id, row))
  } else {
    result is none
  }

  saved = try @duels.get((rodeo_id, number))
  saved.with_forfeits(@withdrawals_in(rodeo_id, saved))
}

pub fn State.winner(self, rodeo_id: Str, number: Int) -> Text? {
  claim if @duels.row((rodeo_id, number)) is some(row) {
    result == row.winner_with_forfeits(@withdrawals_in(rodeo_id, row))
  } else {
    result is none
  }

  saved = try @duels.get((rodeo_id, number))
  saved.winner_with_forfeits(@withdrawals_in(rodeo_id, saved))
}

// The driver who has reached a place in the bracket, by the draw or by winning the duel for it.
// Nothing else is saved when a winner advances, so the bracket can't disagree with the runs.
pub fn State.occupant(self, rodeo_id: Str, place: Place) -> Text? {
  // The rules and the code both call this and `duel`, so only their claims would notice a mistake.
  claim if @rodeos.row(rodeo_id) is some(row) and row.is_drawn {
    result == (row.starter(place) else @winner(rodeo_id, place))
  } else {
    result is none
  }

  saved = try @rodeos.get(rodeo_id)
  if not saved.is_drawn { return none }
  if saved.starter(place) is some(driver_id) { return driver_id }
  @winner(rodeo_id, place)
}

// Returns none until both of its drivers are known.
pub fn State.duel(self, rodeo_id: Str, number: DuelNumber) -> Duel? {
  claim if @begun_duel(rodeo_id, number) is some(begun) {
    result == begun
  } else if @occupant(rodeo_id, 2 * number) is some(upper)
      and @occupant(rodeo_id, 2 * number + 1) is some(lower) {
    fresh = Duel { upper, lower }
    result
      == if @protested_feeder(rodeo_id, number) is none {
        fresh.with_forfeits(@withdrawals_in(rodeo_id, fresh))
      } else {
        fresh
      }
  } else {
    result is none
  }

  if @begun_duel(rodeo_id, number) is some(saved) { return saved }
  due = Duel {
    upper: try @occupant(rodeo_id, 2 * number),
    lower: try @occupant(rodeo_id, 2 * number + 1),
  }

  if @protested_feeder(rodeo_id, number) is not none { return due }
  due.with_forfeits(@withdrawals_in(rodeo_id, due))
}

// The duels whose drivers are both known.
fn State.duels_of(self, rodeo_id: Str) -> List<Duel> {
  bracket.all_numbers.filter_map(number => @duel(rodeo_id, number))
}

// Those who haven't lost a duel, from the draw until the final is official.
pub fn State.still_in(self, rodeo_id: Str) -> List<Text> {
  saved = @rodeos.get(rodeo_id) else return []
  if not saved.is_drawn or @is_official(rodeo_id, bracket.final) { return [] }
  losers = @duels_of(rodeo_id).filter_map(duel => duel.loser())
  saved.lineup.filter(id => not losers.has(id))
}

// A result is official once a run is entered in its winner's next duel, or if it's the final's,
// once it's declared.
pub fn State.is_official(self, rodeo_id: Str, number: Int) -> Bool {
  // The rules and the code both call this, so only its claim would notice a mistake.
  claim result
    == (@begun_duel(rodeo_id, number) is some(row)
      and row.winner() is not none
      and ((number == 1 and not row.awaits_declaration)
        or (number != 1 and @duels.row((rodeo_id, number / 2)) is not none)))

  saved = @begun_duel(rodeo_id, number) else return false
  if saved.winner() is none { return false }
  if number == bracket.final {
    not saved.awaits_declaration
  } else {
    @has_begun(rodeo_id, number / 2)
  }
}

// Whether they're in the draw, and haven't lost a duel whose result is official. Until then a
// ruling could bring them back, to meet anyone who is left.
pub fn State.could_still_win(self, rodeo_id: Str, user_id: Str) -> Bool {
  // The rules and the code both call this, so only its claim would notice a mistake.
  claim result
    == (@rodeos.row(rodeo_id) is some(row)
      and row.is_drawn
      and row.lineup.has(user_id)
      and every number in bracket.all_numbers {
        @begun_duel(rodeo_id, number)?.loser() != user_id or not @is_official(rodeo_id, number)
      })

  saved = @rodeos.get(rodeo_id) else return false
  saved.is_drawn and saved.lineup.has(user_id) and not bracket.all_numbers.any(number => {
    @begun_duel(rodeo_id, number)?.loser() == user_id and @is_official(rodeo_id, number)
  })
}

// Of the two duels that lead to this one, the first that's under protest.
pub fn State.protested_feeder(self, rodeo_id: Str, number: DuelNumber) -> Int? {
  // The rules and the code both call this, so only its claim would notice a mistake.
  claim (result is none)
    == ((@duels.row((rodeo_id, 2 * number))?.open_protests.size else 0) == 0
      and (@duels.row((rodeo_id, 2 * number + 1))?.open_protests.size else 0) == 0)

  [2 * number, 2 * number + 1].first_where(
    it => @duels.get((rodeo_id, it))?.is_under_protest() == true
  )
}
