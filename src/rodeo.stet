// A rodeo is one knockout, held on one day with two trucks.
import ../share/bracket { Place, max_drivers }
import ../share/rodeo_details { Details }

// An edit that renamed one truck or both, once a run had been entered.
pub data Renaming { at: Moment, by_id: Text, from: Details, to: Details }

// The drivers' ids, with the top seed first. Nobody is in a rodeo twice.
pub type Lineup = List<Text>
  where it.size <= max_drivers and it.all(id => it.count(other => other == id) == 1)

pub data Rodeo {
  details: Details,
  lineup: Lineup = [],
  is_drawn: Bool = false,
  renamings: List<Renaming> = [],
} where not is_drawn or lineup.size >= 2

// The driver whom the draw puts in this place of the bracket.
pub fn Rodeo.starter(self, place: Place) -> Text? {
  claim result
    == if bracket.starter(@lineup.size, place) is some(seed) { @lineup.get(seed - 1) } else { none }

  seed = try bracket.starter(@lineup.size, place)
  @lineup[seed - 1]
}
