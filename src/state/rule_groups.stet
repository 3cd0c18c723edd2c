// The rules that every change has to keep, by subject. `keeps_rule` checks one at each change, and
// the `proved require` after it has it proved of every mutation. The longer tests of a row are in
// ../rules.stet, and state.tests breaks each rule on purpose.
part of state

// ## Lineups

fn keep_lineup_rules(before: State, after: State, edit tx: saved_state.Tx) {
  drivers_only_join_or_leave = tx.keeps_rule(
    "only a supervisor changes a rodeo, but for joining or leaving it",
    after.rodeos.all_changes(before.rodeos, (_, was, now) => {
      tx.role >= Role.supervisor.rank() or rules.only_joins_or_leaves(was, now, tx.user_id)
    }),
  )
  proved require drivers_only_join_or_leave

  draw_stands = tx.keeps_rule(
    "the draw stands once a run has been entered",
    after.rodeos.all_changes(before.rodeos, (id, was, now) => {
      after.duels.count_under(id) == 0 or rules.keeps_draw(was, now)
    }),
  )
  proved require draw_stands
}

// ## Names, of people and then of trucks

fn keep_name_rules(before: State, after: State, edit tx: saved_state.Tx) {
  is_supervisor = tx.role >= Role.supervisor.rank()
  people_name_themselves = tx.keeps_rule(
    "only a supervisor can set someone else's name",
    is_supervisor or after.names.all_changes(before.names, (id, _, _) => id == tx.user_id),
  )
  proved require people_name_themselves

  people_are_told_apart = tx.keeps_rule(
    "nobody is given a name that another account has",
    after.names.all_changes(before.names, (_, _, now) => {
      after.count_named(now else return true) == 1
    }),
  )
  proved require people_are_told_apart

  names_on_record_stand = tx.keeps_rule(
    "only a supervisor renames someone in a draw or a log",
    after.names.all_changes(before.names, (id, was, _) => {
      is_supervisor or was is none or not before.is_on_record(id)
    }),
  )
  proved require names_on_record_stand

  trucks_are_told_apart = tx.keeps_rule(
    "a truck never takes the other's name",
    after.rodeos.all_changes(before.rodeos, (id, was, now) => {
      rules.tells_trucks_apart(was, now, after.duels.count_under(id) > 0)
    }),
  )
  proved require trucks_are_told_apart

  truck_renamings_are_recorded = tx.keeps_rule(
    "once a run has been entered, a truck's new name is recorded",
    after.rodeos.all_changes(before.rodeos, (id, was, now) => {
      rules.records_renaming(was, now, after.duels.count_under(id) > 0, tx.user_id, tx.now)
    }),
  )
  proved require truck_renamings_are_recorded

  // This one is about both.
  new_names_are_plain = tx.keeps_rule(
    "a new name shows, and has no control or change of direction",
    after.names.all_changes(before.names, (_, was, now) => rules.names_person_plainly(was, now))
      and after.rodeos.all_changes(
        before.rodeos,
        (_, was, now) => rules.names_trucks_plainly(was, now),
      ),
  )
  proved require new_names_are_plain
}

// ## The bracket, and official results

fn keep_bracket_rules(before: State, after: State, edit tx: saved_state.Tx) {
  places_are_earned = tx.keeps_rule(
    "a duel's drivers were drawn there, or won their way",
    after.duels.all_changes(before.duels, ((id, key_number), _, now) => {
      (some(number), some(saved)) = (DuelNumber.of(key_number), now) else return false
      before.duel(id, number) is some(due)
        and due.upper == saved.upper
        and due.lower == saved.lower
        and after.occupant(id, 2 * number) == before.occupant(id, 2 * number)
        and after.occupant(id, 2 * number + 1) == before.occupant(id, 2 * number + 1)
    }),
  )
  proved require places_are_earned

  official_results_stand = tx.keeps_rule(
    "an official result never changes",
    after.duels.all_changes(before.duels, ((id, number), _, _) => {
      not before.is_official(id, number)
    }),
  )
  proved require official_results_stand

  finals_are_declared = tx.keeps_rule(
    "a final is only made official by a supervisor's declaration",
    after.duels.all_changes(before.duels, ((id, number), _, now) => {
      rules.declares_fairly(now, ends_rodeo(after, id, number), tx.user_id, tx.role)
    }),
  )
  proved require finals_are_declared
}

fn ends_rodeo(after: State, rodeo_id: Str, number: Int) -> Bool {
  number == bracket.final and after.is_official(rodeo_id, number)
}

// ## Runs

// Tests each duel that was saved against what people were shown before, which has the forfeits that
// were due. So a change has to save just those, as well as its own event.
fn all_duel_changes(before: State, after: State, passes: fn(Duel?, Duel?) -> Bool) -> Bool {
  after.duels.all_changes(before.duels, ((id, number), _, now) => {
    passes(before.duel(id, DuelNumber.of(number) else return false), now)
  })
}

fn keep_run_rules(before: State, after: State, edit tx: saved_state.Tx) {
  each_does_their_own_part = tx.keeps_rule(
    "a marshal enters, its driver accepts, and a supervisor reviews a run",
    all_duel_changes(before, after, (was, now) => {
      rules.changes_runs_fairly(was, now, tx.user_id, tx.role)
    }),
  )
  proved require each_does_their_own_part

  runs_are_in_order = tx.keeps_rule(
    "runs are entered in order",
    all_duel_changes(before, after, rules.enters_in_order),
  )
  proved require runs_are_in_order

  last_run_waits_for_the_rest = tx.keeps_rule(
    "the last run waits for the first three to be settled",
    all_duel_changes(before, after, rules.last_run_waits),
  )
  proved require last_run_waits_for_the_rest
}

// ## Targets

fn keep_target_rules(before: State, after: State, edit tx: saved_state.Tx) {
  told_target_stands = tx.keeps_rule(
    "the target that a last run was driven to never changes",
    all_duel_changes(before, after, rules.keeps_target),
  )
  proved require told_target_stands

  meeting_the_target_wins = tx.keeps_rule(
    "a last run that meets the target that was told wins",
    all_duel_changes(before, after, rules.honors_target),
  )
  proved require meeting_the_target_wins

  setting_aside_has_grounds = tx.keeps_rule(
    "a last run stands if it wins, or its target hasn't moved",
    all_duel_changes(before, after, rules.sets_aside_justly),
  )
  proved require setting_aside_has_grounds

  new_targets_are_confirmed = tx.keeps_rule(
    "the last run waits for a changed target to be confirmed",
    all_duel_changes(before, after, rules.waits_for_confirmation),
  )
  proved require new_targets_are_confirmed
}

// ## The log

fn keep_log_rules(before: State, after: State, edit tx: saved_state.Tx) {
  log_only_grows = tx.keeps_rule(
    "each change adds to the duel's log, and takes nothing out",
    all_duel_changes(before, after, rules.only_adds_to_log),
  )
  proved require log_only_grows

  log_matches_the_change = tx.keeps_rule(
    "the log says who did what, and when",
    all_duel_changes(before, after, (was, now) => rules.logs_truly(was, now, tx.user_id, tx.now)),
  )
  proved require log_matches_the_change
}

// ## Protests

fn keep_protest_rules(before: State, after: State, edit tx: saved_state.Tx) {
  protests_stay_open_until_heard = tx.keeps_rule(
    "a protest is logged, and is open until it's ruled on",
    all_duel_changes(before, after, rules.keeps_protests),
  )
  proved require protests_stay_open_until_heard

  drivers_protest_once = tx.keeps_rule(
    "each of its duel's drivers may protest a settled run once",
    all_duel_changes(before, after, (was, now) => rules.protests_fairly(was, now, tx.user_id)),
  )
  proved require drivers_protest_once

  duel_waits_for_protests = tx.keeps_rule(
    "the last run and a run-off wait for a protest",
    all_duel_changes(before, after, rules.waits_for_protests),
  )
  proved require duel_waits_for_protests

  results_wait_for_protests = tx.keeps_rule(
    "no result becomes official while it's under protest",
    after.duels.all_changes(before.duels, ((id, key_number), was, now) => {
      number = DuelNumber.of(key_number) else return false
      not (ends_rodeo(after, id, number) and now?.is_under_protest() == true)
        and (was is not none or after.protested_feeder(id, number) is none)
    }),
  )
  proved require results_wait_for_protests
}

// ## Reasons for a review or a protest

fn keep_reason_rules(before: State, after: State, edit tx: saved_state.Tx) {
  reasons_are_the_drivers_own = tx.keeps_rule(
    "a driver's reason is their own, and never changes",
    after.objections.all_changes(before.objections, ((id, number, position), was, now) => {
      was is none
        and now?.owner == tx.user_id
        and rules.objector(after.duels.get((id, number)), position) == tx.user_id
    }),
  )
  proved require reasons_are_the_drivers_own

  objections_have_reasons = tx.keeps_rule(
    "a request for a review, or a protest, has a reason",
    after.duels.all_changes(before.duels, ((id, number), _, now) => {
      position = before.duel(id, DuelNumber.of(number) else return false)?.log.size else 0
      rules.objector(now, position) is none or after.objections.has((id, number, position))
    }),
  )
  proved require objections_have_reasons
}

// ## Withdrawals and forfeits

fn keep_withdrawal_rules(before: State, after: State, edit tx: saved_state.Tx) {
  forfeits_begin_no_duel = tx.keeps_rule(
    "a duel only begins with an entry or a ruling",
    after.duels.all_changes(before.duels, (_, was, now) => {
      was is not none or now?.log.last()?.what is some(:step(_))
    }),
  )
  proved require forfeits_begin_no_duel

  only_supervisors_withdraw = tx.keeps_rule(
    "only a supervisor withdraws a driver, and that's recorded",
    after.withdrawals.all_changes(before.withdrawals, (_, _, now) => {
      made = now else return true
      tx.role >= Role.supervisor.rank() and made.by_id == tx.user_id and made.at == tx.now
    }),
  )
  proved require only_supervisors_withdraw

  contenders_withdraw_nobody = tx.keeps_rule(
    "nobody withdraws a driver from a rodeo that they could still win",
    after.withdrawals.all_changes(before.withdrawals, ((id, _), _, now) => {
      now is none or not before.could_still_win(id, tx.user_id)
    }),
  )
  proved require contenders_withdraw_nobody

  withdrawals_stand = tx.keeps_rule(
    "a withdrawal is of a driver who is still in, and is never undone",
    after.withdrawals.all_changes(before.withdrawals, ((id, driver_id), was, _) => {
      if was is none { before.still_in(id).has(driver_id) } else { not after.rodeos.has(id) }
    }),
  )
  proved require withdrawals_stand
}
