// What the server saves, and the rules that it follows. Rows are held in memory, and each change is
// synced to a log on disk before the reply is sent.
part state/reading, state/rightful_drivers, state/rule_groups

import server/members
import server/private_rows { Private }
import server/saved_state
import server/store
import ../share/bracket { DuelNumber, Place }
import ./duel { Duel, Note, Withdrawal, Withdrawals }
import ./names
import ./rodeo { Rodeo }
import ./roles { Role }
import ./rules

// A form shows the message that follows each `where`.
pub type UserName = Text
  where not it.is_blank() and it.char_count() <= 100, "Enter a name of up to 100 characters."

// Why a driver asked for a review, or protested. It may be a complaint about a colleague, so it's
// kept private.
pub data Objection { reason: Note }

pub type State {
  // By user id. Show these to others, and not email addresses.
  pub names: store.Table<Text, UserName, store.InMemory, NameIndexes> = store.Table(),
  pub rodeos: store.Table<Text, Rodeo> = store.Table(),  // by id

  // By the rodeo's id and the duel's number. A duel has no row until it has begun. A row lacks any
  // forfeits that have come due since it was saved, so read it with `duel` or `begun_duel`.
  pub duels: store.Table<(Text, Int), Duel> = store.Table(),

  // By the duel's key, and the position of the request or the protest in its log.
  pub objections: store.Table<(Text, Int, Int), Private<Objection>> = store.Table(),

  // By the rodeo's id and the driver's.
  pub withdrawals: store.Table<(Text, Text), Withdrawal> = store.Table(),
}

pub State is store.Tables

// This isn't a unique index, since accounts from an earlier release may share a name.
pub data NameIndexes { as_read: store.Index<Text> }

pub NameIndexes is store.Indexes<Text, UserName> {
  fn add_keys(edit self, _id: Text, name: UserName) { @as_read.add(names.as_read(name)) }
}

// How many accounts have a name that reads like this one.
pub fn State.count_named(self, name: Str) -> Int {
  @names.count_by(it => it.as_read, names.as_read(name))
}

// Whether they're in a drawn lineup or a duel's log. A truck's new name is in its duels' logs.
pub fn State.is_on_record(self, user_id: Str) -> Bool {
  @rodeos.all().values().any(saved => {
    (saved.is_drawn and saved.lineup.has(user_id)) or saved.renamings.any(it => it.by_id == user_id)
  })
    or @duels.all().values().any(duel => duel.log.any(event => event.by_id == user_id))
    or @withdrawals.all().values().any(it => it.by_id == user_id)
}

pub const database = saved_state.Database<State>.new()

// Users sign in with an email address that they've shown is theirs. Their session is in a cookie.
pub const store_options: saved_state.Options = saved_state.Options {
  members: members.Options {
    token_transport: :cookie,
    names: :confirmed_emails,
    // So that a supervisor who leaves can be removed by another.
    top_role: Role.supervisor.rank(),
  },
}

pub State is saved_state.Stored {
  keeps_members = true
  keeps_jobs = true
  staff_role = Role.supervisor.rank()  // The lowest rank for an export that takes `Staff`.

  // This runs after every change, whichever mutation, job or sign-up made it. If a rule is broken,
  // nothing is saved. The groups are in state/rule_groups.stet.
  fn rules(before: State, after: State, edit tx: saved_state.Tx) {
    // A new table won't compile until it's listed here. Give it a rule first.
    State { names: _, rodeos: _, duels: _, objections: _, withdrawals: _ } = after

    keep_lineup_rules(before, after, edit tx)
    keep_name_rules(before, after, edit tx)
    keep_bracket_rules(before, after, edit tx)
    keep_run_rules(before, after, edit tx)
    keep_target_rules(before, after, edit tx)
    keep_log_rules(before, after, edit tx)
    keep_protest_rules(before, after, edit tx)
    keep_reason_rules(before, after, edit tx)
    keep_withdrawal_rules(before, after, edit tx)

    // This one is about every row, so it's only proved. It has to stay here: unless this function
    // has a `proved require` of its own, it doesn't pass those of the groups on to the mutations.
    if not tx.skips_proof {
      proved require if before.has_rightful_drivers() { after.has_rightful_drivers() }
    }
  }
}
