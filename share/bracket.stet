// The shape of a knockout, which depends only on how many drivers it has.
//
// A place is a number. Place 1 is the champion's, and place n is fought for by those in places 2n
// and 2n + 1. That's duel n, so duel 1 is the final, and duels 2 and 3 are the semifinals.

pub const max_drivers = 128

pub type DriverCount = Int where 0 <= it <= max_drivers
pub type DuelNumber = Int where 1 <= it < max_drivers
pub type Place = Int where 1 <= it < 2 * max_drivers

pub const final: DuelNumber = 1
pub const all_numbers: List<DuelNumber> = List.filled_by(max_drivers - 1, i => DuelNumber(i + 1))

const widths = [1, 2, 4, 8, 16, 32, 64, max_drivers]

// The number of places in the first round. Those that are left over are byes.
fn opening_width(drivers: DriverCount) -> Int {
  widths.first_where(width => width >= drivers) else max_drivers
}

// The number of places in the same round as this one, which is also the first of them.
pub fn width_at(place: Place) -> Int { widths.last_where(width => width <= place) else 1 }

// The seed who reaches this place if the better seed always wins. In each round the best that's
// left meets the worst, so the top two can only meet in the final.
fn favorite(place: Place) -> Int {
  claim terminates

  if place == 1 { return 1 }

  // allow(deep-input): each call halves the place, so there's one for each round.
  better = favorite(place / 2)
  if place % 2 == 0 { better } else { width_at(place) + 1 - better }
}

// The seed, counted from 1, whom the draw puts in this place. A driver who has a bye starts a round
// later than the others.
pub fn starter(drivers: DriverCount, place: Place) -> Int? {
  claim if result is some(seed) { 1 <= seed <= drivers }

  (opening, width, seed) = (opening_width(drivers), width_at(place), favorite(place))
  has_bye = opening + 1 - seed > drivers
  starting_width = if has_bye { opening / 2 } else { opening }
  if seed <= drivers and width == starting_width { seed } else { none }
}

// Whether this duel is driven. It isn't if it's a bye, or if the bracket is too small to have it.
fn has_duel(drivers: DriverCount, number: DuelNumber) -> Bool {
  number < opening_width(drivers) and starter(drivers, number) is none
}

// The duels of each round, from the first round to the final, including those that are byes.
pub fn rounds(drivers: DriverCount) -> List<List<DuelNumber>> {
  widths
    .filter(width => width < opening_width(drivers))
    .reversed()
    .map(width => List.filled_by(width, i => DuelNumber(width + i)))
}

// The duels that are driven, from the first round to the final.
pub fn duels(drivers: DriverCount) -> List<DuelNumber> {
  rounds(drivers).flat_map(round => round.filter(number => has_duel(drivers, number)))
}

pub table round_name(duels: Int) -> Text {
  1    => "Final"
  2    => "Semifinals"
  4    => "Quarterfinals"
  else => "Round of {2 * duels}"
}

// Duels are counted from the top of the bracket, round by round, and byes aren't counted.
pub fn duel_name(drivers: DriverCount, number: DuelNumber) -> Text {
  (width, driven) = (width_at(number), duels(drivers))
  in_round = driven.count(other => width <= other <= number)
  match width {
    1 => "Final"
    2 => "Semifinal {in_round}"
    4 => "Quarterfinal {in_round}"
    else => "Duel {driven.count(other => other >= 2 * width) + in_round}"
  }
}
