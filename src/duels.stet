// One duel, as its screen shows it.
import server/backend { User }
import ../share/heat { Heat, Protest, Side, Slot, Truck }
import ../share/rodeo_details { Details }
import ../share/scoring { Target }
import ./access
import ./account { Driver }
import ../share/bracket { DuelNumber }
import ./duel { Action, Duel, Step, Withdrawals }
import ./refusals
import ./rodeo { Renaming }
import ./runs { Turn }
import ./state { State }

// A turn, its open protests, and what the user may do to it now.
pub data Offer { turn: Turn, protests: List<Protest>, actions: List<Action>, may_protest: Bool }

pub type Logged =
  | step(Step)
  | run_off
  | confirmed(Target)
  | declared
  | protest(Protest)
  | forfeit(Slot)
  | withdrew(side: Side, note: Text)
  | renamed(truck: Truck, from: Text, to: Text)

// `reason` is why the driver asked for a review or protested, if the user may read that.
pub data LogLine { at: Moment, by: Text, what: Logged, reason: Text? }

// `hold_up` says which protest the next run is waiting for, if any.
pub data Sheet {
  rodeo: Details,
  name: Text,
  next_duel: Text?,
  upper: Driver,
  lower: Driver,
  my_side: Side?,
  withdrawn: List<Side>,
  heat: Heat,
  run_offs: Int,
  is_official: Bool,
  is_under_protest: Bool,
  hold_up: Text?,
  offers: List<Offer>,
  may_confirm_target: Bool,
  may_start_run_off: Bool,
  may_declare: Bool,
  log: List<LogLine>,
}

export query get(user: User, db: State, rodeo_id: Text, number: DuelNumber) -> Sheet {
  saved = access.rodeo(db, rodeo_id)
  duel = access.duel(db, rodeo_id, number)
  setting = refusals.setting_of(db, rodeo_id, number, duel)
  renamed = saved.renamings.map(it => renaming_lines(it, account.name_of(db, it.by_id)))
  Sheet {
    rodeo: saved.details,
    name: bracket.duel_name(saved.lineup.size, number),
    next_duel: DuelNumber.of(number / 2).map(next => bracket.duel_name(saved.lineup.size, next)),
    upper: account.driver(db, duel.upper),
    lower: account.driver(db, duel.lower),
    my_side: duel.side_of(user.id),
    withdrawn: Side.all.filter(side => setting.withdrawals.has(side)),
    heat: duel.heat,
    run_offs: duel.run_offs,
    is_official: setting.is_official,
    is_under_protest: duel.is_under_protest(),
    hold_up: if duel.heat.up_next() is some(slot) {
      refusals.hold_up(db, rodeo_id, number, duel, slot)
    } else {
      none
    },
    offers: Slot.all.map(slot => Offer {
      turn: runs.turn(rodeo_id, saved.details, number, duel, slot),
      protests: duel.open_protests_of(slot),
      may_protest: access.may_protest(user, duel, setting, slot),
      actions: Action.all.filter(action => access.may_now(user, duel, setting, action, slot)),
    }),
    may_confirm_target: access.may_confirm_target(user, duel),
    may_start_run_off: access.may_start_run_off(user, duel, setting.withdrawals),
    may_declare: access.may_declare(user, number, duel),
    log: merged(
      log_lines(db, user, rodeo_id, number, duel),
      renamed.flat_map(lines => lines) + withdrawal_lines(db, setting.withdrawals),
    ),
  }
}

fn log_lines(
  db: State,
  user: User,
  rodeo_id: Str,
  number: DuelNumber,
  duel: Duel,
) -> List<LogLine> {
  // Until then a protest of an earlier duel can take a forfeit back, and nothing leaves a log.
  if not db.has_begun(rodeo_id, number) { return [] }
  List.filled_by(duel.log.size, position => {
    event = duel.log[position]
    stored = db.objections.get((rodeo_id, number, position))
    LogLine {
      at: event.at,
      by: account.name_of(db, event.by_id),
      what: match event.what {
        :step(step) => :step(step)
        :run_off => :run_off
        :confirmed(target) => :confirmed(target)
        :declared => :declared
        :protest(protest) => :protest(protest)
        :forfeit(slot) => :forfeit(slot)
      },
      reason: if stored is some(objection) { access.reason(user, duel, objection) } else { none },
    }
  })
}

// A truck's new name shows in all of the rodeo's duels, so it goes in all of their logs.
fn renaming_lines(renaming: Renaming, by: Str) -> List<LogLine> {
  Truck.all.filter_map(truck => {
    (from, to) = (renaming.from.truck_name(truck), renaming.to.truck_name(truck))
    if from == to { return none }
    LogLine { at: renaming.at, by, what: :renamed(truck, from, to), reason: none }
  })
}

fn withdrawal_lines(db: State, withdrawals: Withdrawals) -> List<LogLine> {
  Side.all.filter_map(side => {
    made = try withdrawals.get(side)
    LogLine {
      at: made.at,
      by: account.name_of(db, made.by_id),
      what: :withdrew(side, made.note),
      reason: none,
    }
  })
}

// A forfeit may have the very time of the withdrawal that it follows from.
fn comes_after(line: LogLine, other: LogLine) -> Bool {
  line.at > other.at or (line.at == other.at and line.what is :forfeit(_))
}

// This doesn't sort them, since a duel's own lines keep their order even if the clock was set back.
fn merged(take lines: List<LogLine>, others: [LogLine]) -> List<LogLine> {
  for other in others {
    lines.insert(lines.find_where(line => comes_after(line, other)) else lines.size, other)
  }

  lines
}
