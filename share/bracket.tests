fn starters(drivers: DriverCount, from: Int, to: Int) -> List<Int> {
  List.filled_by(to - from, i => starter(drivers, from + i) else 0)
}

test "eight drivers are drawn 1 v 8, 4 v 5, 2 v 7 and 3 v 6" {
  expect starters(8, 8, 16) == [1, 8, 4, 5, 2, 7, 3, 6]
  expect rounds(8) == [[4, 5, 6, 7], [2, 3], [1]]
}

test "of six drivers, the top two get byes" {
  expect starters(6, 8, 16) == [0, 0, 4, 5, 0, 0, 3, 6]
  expect starters(6, 4, 8) == [1, 0, 2, 0]
}

// Plays out the part of the bracket that leads to a place, and returns all the seeds in it.
fn seeds_under(drivers: DriverCount, place: Place) -> List<Int> {
  if starter(drivers, place) is some(seed) { return [seed] }
  expect has_duel(drivers, place)
  seeds_under(drivers, 2 * place) + seeds_under(drivers, 2 * place + 1)
}

test "at every size, each driver has just one way to the final, and each duel knocks one out" {
  drivers = each(2..=max_drivers)
  expect seeds_under(drivers, 1).sorted() == List.filled_by(drivers, i => i + 1)
  expect starters(drivers, 1, 2 * max_drivers).count(seed => seed > 0) == drivers
  expect duels(drivers).size == drivers - 1
  expect seeds_under(drivers, 2).has(1) and seeds_under(drivers, 3).has(2)
}

test "at every size, any byes go to the top seeds, and nobody gets two" {
  drivers = each(2..=max_drivers)
  var field = 2
  while field < drivers { field *= 2 }
  with_byes = starters(drivers, field / 2, field).filter(seed => seed > 0)
  expect with_byes.sorted() == List.filled_by(field - drivers, i => i + 1)
  expect starters(drivers, 1, field / 2).all(seed => seed == 0)
}

expect rounds(each(0, 1)).is_empty()

expect duel_name(16, 1) == "Final"
  and duel_name(16, 3) == "Semifinal 2"
  and duel_name(16, 4) == "Quarterfinal 1"

expect duel_name(16, 10) == "Duel 3" and round_name(8) == "Round of 16"
expect duel_name(6, 5) == "Quarterfinal 1" and duel_name(6, 7) == "Quarterfinal 2"
expect duel_name(19, 25) == "Duel 2" and duel_name(19, 8) == "Duel 4"
