// A rodeo's bracket, as it's drawn on the screen. Before the draw, it shows what the draw would be.
import server/backend { User }
import ../share/heat { Heat, Side, Slot, Status }
import ../share/scoring { Total }
import ./access
import ./account { Driver }
import ../share/bracket { DuelNumber, Place }
import ./duel { Duel }
import ./rodeo { Rodeo }
import ./state { State }

// `total` is none until the heat is over, so the bracket never shows a score that's in doubt.
pub data Entrant {
  driver: Driver,
  seed: Int,
  is_me: Bool,
  is_withdrawn: Bool,
  total: Total?,
  is_winner: Bool,
}

pub type Line = entrant(Entrant) | winner_of(Text)

pub table Stage | label: Str {
  waiting       | ""
  ready         | "Ready"
  under_way     | "Under way"
  in_review     | "In review"
  under_protest | "Under protest"
  on_hold       | "On hold"
  dead_heat     | "Dead heat"
  decided       | "Decided"
}

pub data Pairing {
  key number: DuelNumber,
  name: Text,
  upper: Line,
  lower: Line,
  stage: Stage,
  runs: List<Status?>,
}

// `latest` is the duel in which something last happened.
pub data Chart {
  rodeo_id: Text,
  round_names: List<Text>,
  pairings: List<Pairing>,
  latest: DuelNumber?,
}

export query get(user: User, db: State, rodeo_id: Text) -> Chart {
  saved = access.rodeo(db, rodeo_id)
  numbers = bracket.duels(saved.lineup.size)
  Chart {
    rodeo_id,
    round_names: bracket.rounds(saved.lineup.size).map(round => bracket.round_name(round.size)),
    pairings: numbers.map(number => pairing(db, user, rodeo_id, saved, number)),
    latest: latest(db, rodeo_id, numbers),
  }
}

fn latest(db: State, rodeo_id: Str, numbers: [DuelNumber]) -> DuelNumber? {
  times = numbers.filter_map(number => (number, try db.duel(rodeo_id, number)?.log.last()?.at))
  times.max_by(((_, at)) => at)?.0
}

fn pairing(db: State, user: User, rodeo_id: Str, saved: Rodeo, number: DuelNumber) -> Pairing {
  duel = db.duel(rodeo_id, number)
  heat = duel?.heat else Heat {}
  [upper, lower] = Side.all.map(side => {
    place = Place(2 * number + Int(side))
    driver_id = saved.starter(place) else db.occupant(rodeo_id, place)
    if driver_id is some(id) {
      Line.entrant(entrant(db, user, rodeo_id, saved, id, heat, side))
    } else {
      Line.winner_of(bracket.duel_name(saved.lineup.size, place))
    }
  }) else never

  Pairing {
    number,
    name: bracket.duel_name(saved.lineup.size, number),
    upper,
    lower,
    stage: if duel is some(known) { stage(db, rodeo_id, number, known) } else { :waiting },
    runs: Slot.all.map(slot => heat.run(slot)?.status),
  }
}

fn entrant(
  db: State,
  user: User,
  rodeo_id: Str,
  saved: Rodeo,
  id: Text,
  heat: Heat,
  side: Side,
) -> Entrant {
  Entrant {
    driver: account.driver(db, id),
    seed: (saved.lineup.find(id) else panic("every driver is in the lineup")) + 1,
    is_me: id == user.id,
    is_withdrawn: db.is_withdrawn(rodeo_id, id),
    total: if heat.outcome() is :open { none } else { heat.total(side) },
    is_winner: heat.outcome() == :won(side),
  }
}

fn stage(db: State, rodeo_id: Str, number: DuelNumber, duel: Duel) -> Stage {
  if duel.is_under_protest() { return :under_protest }
  if db.protested_feeder(rodeo_id, number) is not none { return :on_hold }
  match duel.heat.outcome() {
    :won(_) => :decided
    :dead_heat => :dead_heat
    :open if not duel.awaiting_review(db.withdrawals_in(rodeo_id, duel)).is_empty() => :in_review
    :open => if db.has_begun(rodeo_id, number) { :under_way } else { :ready }
  }
}
