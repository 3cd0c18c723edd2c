// What the server saves, and the rules that it follows. Rows are held in memory, and each change is
// synced to a log on disk before the reply is sent.
part state/reading, state/rightful_drivers

import server/members
import server/private_rows { Private }
import server/saved_state
import server/store
import ../share/bracket { DuelNumber, Place }
import ./duel { Duel, Note, Withdrawal, Withdrawals }
import ./rodeo { Rodeo, as_read, flaw_in }
import ./roles { Role }
import ./rules

// A form shows the message that follows each `where`.
pub type UserName = Text
  where not it.is_blank() and it.char_count() <= 100, "Enter a name of up to 100 characters."

// Why a driver asked for a review, or protested. It may be a complaint about a colleague, so it's
// kept private.
pub data Objection { reason: Note }

pub type State {
  // By user id. Show these to others, and not email addresses.
  pub names: store.Table<Text, UserName, store.InMemory, NameIndexes> = store.Table(),
  pub rodeos: store.Table<Text, Rodeo> = store.Table(),  // by id

  // By the rodeo's id and the duel's number. A duel has no row until it has begun. A row lacks any
  // forfeits that have come due since it was saved, so read it with `duel` or `begun_duel`.
  pub duels: store.Table<(Text, Int), Duel> = store.Table(),

  // By the duel's key, and the position of the request or the protest in its log.
  pub objections: store.Table<(Text, Int, Int), Private<Objection>> = store.Table(),

  // By the rodeo's id and the driver's.
  pub withdrawals: store.Table<(Text, Text), Withdrawal> = store.Table(),
}

pub State is store.Tables

// This isn't a unique index, since accounts from an earlier release may share a name.
pub data NameIndexes { as_read: store.Index<Text> }

pub NameIndexes is store.Indexes<Text, UserName> {
  fn add_keys(edit self, _id: Text, name: UserName) { @as_read.add(as_read(name)) }
}

// How many accounts have a name that reads like this one.
pub fn State.count_named(self, name: Str) -> Int {
  @names.count_by(it => it.as_read, as_read(name))
}

// Whether they're in a drawn lineup or a duel's log. A truck's new name is in its duels' logs.
pub fn State.is_on_record(self, user_id: Str) -> Bool {
  @rodeos.all().values().any(saved => {
    (saved.is_drawn and saved.lineup.has(user_id)) or saved.renamings.any(it => it.by_id == user_id)
  })
    or @duels.all().values().any(duel => duel.log.any(event => event.by_id == user_id))
    or @withdrawals.all().values().any(it => it.by_id == user_id)
}

// Tests each duel that was saved against what people were shown before, which has the forfeits that
// were due. So a change has to save just those, as well as its own event.
fn all_duel_changes(before: State, after: State, passes: fn(Duel?, Duel?) -> Bool) -> Bool {
  after.duels.all_changes(before.duels, ((id, number), _, now) => {
    passes(before.duel(id, DuelNumber.of(number) else return false), now)
  })
}

pub const database = saved_state.Database<State>.new()

// Users sign in with an email address that they've shown is theirs. Their session is in a cookie.
pub const store_options: saved_state.Options = saved_state.Options {
  members: members.Options {
    token_transport: :cookie,
    names: :confirmed_emails,
    // So that a supervisor who leaves can be removed by another.
    top_role: Role.supervisor.rank(),
  },
}

pub State is saved_state.Stored {
  keeps_members = true
  keeps_jobs = true
  staff_role = Role.supervisor.rank()  // The lowest rank for an export that takes `Staff`.

  // This runs after every change, whichever mutation, job or sign-up made it. If a rule is broken,
  // nothing is saved. Each is tested in state.tests.
  fn rules(before: State, after: State, edit tx: saved_state.Tx) {
    // A new table won't compile until it's listed here. Give it a rule, or write `name: _`.
    State { names, rodeos, duels, objections, withdrawals } = after

    only_own_name = names.all_changes(before.names, (member_id, _, _) => member_id == tx.user_id)
    kept_names = tx.keeps_rule(
      "only a supervisor can set someone else's name",
      only_own_name or tx.role >= Role.supervisor.rank(),
    )
    proved require kept_names

    are_distinct = names.all_changes(before.names, (_, _, now) => {
      after.count_named(now else return true) == 1
    })

    kept_distinct = tx.keeps_rule("nobody is given a name that another account has", are_distinct)
    proved require kept_distinct

    records_stand = names.all_changes(before.names, (member_id, was, _) => {
      tx.role >= Role.supervisor.rank() or was is none or not before.is_on_record(member_id)
    })

    kept_on_record =
      tx.keeps_rule("only a supervisor renames someone in a draw or a log", records_stand)
    proved require kept_on_record

    only_own_entry = rodeos.all_changes(before.rodeos, (_, was, now) => {
      tx.role >= Role.supervisor.rank() or rules.only_joins_or_leaves(was, now, tx.user_id)
    })

    kept_entries = tx.keeps_rule(
      "only a supervisor changes a rodeo, but for joining or leaving it",
      only_own_entry,
    )
    proved require kept_entries

    draw_stands = rodeos.all_changes(before.rodeos, (id, was, now) => {
      duels.count_under(id) == 0 or rules.keeps_draw(was, now)
    })

    kept_draw = tx.keeps_rule("the draw stands once a run has been entered", draw_stands)
    proved require kept_draw

    are_apart = rodeos.all_changes(before.rodeos, (id, was, now) => {
      rules.tells_trucks_apart(was, now, duels.count_under(id) > 0)
    })

    kept_apart = tx.keeps_rule("a truck never takes the other's name", are_apart)
    proved require kept_apart

    are_plain = names.all_changes(
      before.names,
      (_, was, now) => now == was or flaw_in(now else return true) is none,
    ) and rodeos.all_changes(before.rodeos, (_, was, now) => rules.names_trucks_plainly(was, now))

    kept_plain =
      tx.keeps_rule("a new name shows, and has no control or change of direction", are_plain)
    proved require kept_plain

    is_on_record = rodeos.all_changes(before.rodeos, (id, was, now) => {
      rules.records_renaming(was, now, duels.count_under(id) > 0, tx.user_id, tx.now)
    })

    kept_record =
      tx.keeps_rule("once a run has been entered, a truck's new name is recorded", is_on_record)
    proved require kept_record

    have_earned_it = duels.all_changes(before.duels, ((id, key_number), _, now) => {
      (some(number), some(saved)) = (DuelNumber.of(key_number), now) else return false
      before.duel(id, number) is some(due)
        and due.upper == saved.upper
        and due.lower == saved.lower
        and after.occupant(id, 2 * number) == before.occupant(id, 2 * number)
        and after.occupant(id, 2 * number + 1) == before.occupant(id, 2 * number + 1)
    })

    kept_drivers =
      tx.keeps_rule("a duel's drivers were drawn there, or won their way", have_earned_it)
    proved require kept_drivers
    if not tx.skips_proof {
      proved require if before.has_rightful_drivers() { after.has_rightful_drivers() }
    }

    results_stand =
      duels.all_changes(before.duels, ((id, number), _, _) => not before.is_official(id, number))
    kept_results = tx.keeps_rule("an official result never changes", results_stand)
    proved require kept_results

    is_declared = duels.all_changes(before.duels, ((id, number), _, now) => {
      ends_rodeo = number == bracket.final and after.is_official(id, number)
      rules.declares_fairly(now, ends_rodeo, tx.user_id, tx.role)
    })

    kept_declared =
      tx.keeps_rule("a final is only made official by a supervisor's declaration", is_declared)
    proved require kept_declared

    are_fair = all_duel_changes(before, after, (was, now) => {
      rules.changes_runs_fairly(was, now, tx.user_id, tx.role)
    })

    kept_fair = tx.keeps_rule(
      "a marshal enters, its driver accepts, and a supervisor reviews a run",
      are_fair,
    )
    proved require kept_fair

    are_in_order = all_duel_changes(before, after, (was, now) => rules.enters_in_order(was, now))
    kept_order = tx.keeps_rule("runs are entered in order", are_in_order)
    proved require kept_order

    last_waits = all_duel_changes(before, after, (was, now) => rules.last_run_waits(was, now))
    kept_last = tx.keeps_rule("the last run waits for the first three to be settled", last_waits)
    proved require kept_last

    target_stands = all_duel_changes(before, after, (was, now) => rules.keeps_target(was, now))
    kept_target =
      tx.keeps_rule("the target that a last run was driven to never changes", target_stands)
    proved require kept_target

    is_honored = all_duel_changes(before, after, (was, now) => rules.honors_target(was, now))
    kept_honored = tx.keeps_rule("a last run that meets the target that was told wins", is_honored)
    proved require kept_honored

    is_just = all_duel_changes(before, after, (was, now) => rules.sets_aside_justly(was, now))
    kept_just = tx.keeps_rule("a last run stands if it wins, or its target hasn't moved", is_just)
    proved require kept_just

    is_held_up =
      all_duel_changes(before, after, (was, now) => rules.waits_for_confirmation(was, now))
    kept_waiting =
      tx.keeps_rule("the last run waits for a changed target to be confirmed", is_held_up)
    proved require kept_waiting

    is_logged = all_duel_changes(before, after, (was, now) => rules.only_adds_to_log(was, now))
    kept_log = tx.keeps_rule("each change adds to the duel's log, and takes nothing out", is_logged)
    proved require kept_log

    is_true = all_duel_changes(before, after, (was, now) => {
      rules.logs_truly(was, now, tx.user_id, tx.now)
    })

    kept_truth = tx.keeps_rule("the log says who did what, and when", is_true)
    proved require kept_truth

    are_heard = all_duel_changes(before, after, (was, now) => rules.keeps_protests(was, now))
    kept_protests = tx.keeps_rule("a protest is logged, and is open until it's ruled on", are_heard)
    proved require kept_protests

    is_entitled =
      all_duel_changes(before, after, (was, now) => rules.protests_fairly(was, now, tx.user_id))
    kept_entitled =
      tx.keeps_rule("each of its duel's drivers may protest a settled run once", is_entitled)
    proved require kept_entitled

    duel_waits = all_duel_changes(before, after, (was, now) => rules.waits_for_protests(was, now))
    kept_held = tx.keeps_rule("the last run and a run-off wait for a protest", duel_waits)
    proved require kept_held

    results_wait = duels.all_changes(before.duels, ((id, key_number), was, now) => {
      number = DuelNumber.of(key_number) else return false
      ends_rodeo = number == bracket.final and after.is_official(id, number)
      not (ends_rodeo and now?.is_under_protest() == true)
        and (was is not none or after.protested_feeder(id, number) is none)
    })

    kept_provisional =
      tx.keeps_rule("no result becomes official while it's under protest", results_wait)
    proved require kept_provisional

    are_own_words = objections.all_changes(
      before.objections,
      ((id, number, position), was, now) => {
        was is none
          and now?.owner == tx.user_id
          and rules.objector(duels.get((id, number)), position) == tx.user_id
      },
    )

    kept_words = tx.keeps_rule("a driver's reason is their own, and never changes", are_own_words)
    proved require kept_words

    has_reason = duels.all_changes(before.duels, ((id, number), _, now) => {
      position = before.duel(id, DuelNumber.of(number) else return false)?.log.size else 0
      rules.objector(now, position) is none or objections.has((id, number, position))
    })

    kept_reason = tx.keeps_rule("a request for a review, or a protest, has a reason", has_reason)
    proved require kept_reason

    is_begun_fairly = duels.all_changes(before.duels, (_, was, now) => {
      was is not none or now?.log.last()?.what is some(:step(_))
    })

    kept_beginning = tx.keeps_rule("a duel only begins with an entry or a ruling", is_begun_fairly)
    proved require kept_beginning

    by_supervisor = withdrawals.all_changes(before.withdrawals, (_, _, now) => {
      made = now else return true
      tx.role >= Role.supervisor.rank() and made.by_id == tx.user_id and made.at == tx.now
    })

    kept_withdrawer =
      tx.keeps_rule("only a supervisor withdraws a driver, and that's recorded", by_supervisor)
    proved require kept_withdrawer

    has_no_stake = withdrawals.all_changes(before.withdrawals, ((id, _), _, now) => {
      now is none or not before.could_still_win(id, tx.user_id)
    })

    kept_impartial = tx.keeps_rule(
      "nobody withdraws a driver from a rodeo that they could still win",
      has_no_stake,
    )
    proved require kept_impartial

    are_final = withdrawals.all_changes(before.withdrawals, ((id, driver_id), was, _) => {
      if was is none { before.still_in(id).has(driver_id) } else { not rodeos.has(id) }
    })

    kept_withdrawn =
      tx.keeps_rule("a withdrawal is of a driver who is still in, and is never undone", are_final)
    proved require kept_withdrawn
  }
}
