// How each driver has done in a rodeo. Only accepted and reviewed runs count, and a dead heat's
// runs give way to its run-off's. A forfeit only counts if a ruling has given it another score.
import fields
import server/backend { User }
import ../share/bracket { DuelNumber }
import ../share/heat { Run, Slot }
import ../share/scoring { Score, did_not_finish }
import ./access
import ./account
import ./duel { Duel }
import ./state { State }

pub data Standing {
  id: Text,
  name: Text,
  result: Text,
  lost_in_round: Int?,  // A round goes by its number of duels, so the final is 1.
  in_last: Int,         // How far they've got, as in "the last 8". It's 1 for the champion.
  withdrew: Bool,       // They lost with a forfeit that doesn't count.
  wins: Int,
  runs: Int,
  touches: Int,
  clean_runs: Int,
  best_clean_time: Int?,
}

pub Standing is fields.Fields

// Whoever has got furthest comes first, and then whoever has touched the fewest cones. Nobody
// gets ahead by not having driven yet, or by withdrawing.
export query get(_: User, db: State, rodeo_id: Text) -> List<Standing> {
  saved = access.rodeo(db, rodeo_id)
  duels =
    bracket.duels(saved.lineup.size).filter_map(number => (number, try db.duel(rodeo_id, number)))
  champion = db.occupant(rodeo_id, 1)
  title = if db.is_official(rodeo_id, bracket.final) { "Champion" } else { "Provisional champion" }
  rows =
    saved.lineup.map(id => standing(db, id, duels, if champion == id { title } else { "Still in" }))
  rows.sorted_by(row => {
    is_out = row.lost_in_round is not none
    (is_out, not is_out and row.runs == 0, row.in_last, row.withdrew, row.touches)
  })
}

// `unbeaten` is their result if they haven't lost.
fn standing(db: State, id: Text, duels: [(DuelNumber, Duel)], unbeaten: Str) -> Standing {
  own = duels.filter(((_, duel)) => duel.has_driver(id))
  lost = own.first_where(((_, duel)) => duel.winner() is some(winner) and winner != id)
  lost_in_round = lost.map(((number, _)) => bracket.width_at(number))
  withdrew = lost is some((_, last_duel)) and settled_runs(last_duel, id).any(is_left_out)
  scores = own.flat_map(((_, duel)) => counted_scores(duel, id))
  clean_times = scores.filter(score => score.touches == 0).map(score => Int(score.time))
  Standing {
    id,
    name: account.name_of(db, id),
    result: if withdrew { "Withdrew" } else { result_text(lost_in_round, unbeaten) },
    lost_in_round,
    in_last: in_last(own, id),
    withdrew,
    wins: own.count(((_, duel)) => duel.winner() == id),
    runs: scores.size,
    touches: scores.sum(score => score.touches),
    clean_runs: clean_times.size,
    best_clean_time: clean_times.min(),
  }
}

// Wins can't tell this, since a driver who had a bye needs one fewer.
fn in_last(own: [(DuelNumber, Duel)], id: Str) -> Int {
  driven =
    own.filter(((_, duel)) => duel.winner() is not none or not counted_scores(duel, id).is_empty())
  (number, duel) = driven.last() else return bracket.max_drivers
  bracket.width_at(if duel.winner() == id { number } else { 2 * number })
}

fn result_text(lost_in_round: Int?, unbeaten: Str) -> Text {
  match lost_in_round {
    none => unbeaten
    some(1) => "Runner-up"
    some(round) => "Out in the {bracket.round_name(round).lower_ascii()}"
  }
}

fn is_left_out(run: Run) -> Bool { run.is_forfeit and run.score == did_not_finish }

fn counted_scores(duel: Duel, driver_id: Str) -> List<Score> {
  settled_runs(duel, driver_id).filter(run => not is_left_out(run)).map(run => run.score)
}

fn settled_runs(duel: Duel, driver_id: Str) -> List<Run> {
  Slot.all
    .filter(slot => duel.driver(slot.side) == driver_id and duel.heat.is_settled(slot))
    .filter_map(slot => duel.heat.run(slot))
}
