// The tests that `State.rules` makes of each row that changes. They say what may be saved,
// whichever mutation saves it, so they don't use access.stet or the mutations' own checks.
import ./rodeo { Rodeo }

// All that someone who isn't a supervisor can do to a rodeo is join or leave it, before the draw.
pub fn only_joins_or_leaves(old_rodeo: Rodeo?, new_rodeo: Rodeo?, user_id: Str) -> Bool {
  (some(was), some(now)) = (old_rodeo, new_rodeo) else return false
  now.details == was.details
    and not was.is_drawn
    and not now.is_drawn
    and now.lineup.filter(id => id != user_id) == was.lineup.filter(id => id != user_id)
}
