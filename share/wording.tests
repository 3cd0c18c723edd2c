fn on_time(touches: Int) -> Target { :on_time(Score { touches, time: 6_499 }) }

expect ways_to_win(on_time(0)) == ["A clean run, in 1:04.99 or quicker"]
expect ways_to_win(on_time(1)) == ["A clean run, in any time", "1 touch, in 1:04.99 or quicker"]

expect ways_to_win(on_time(3))
  == ["2 touches or fewer, in any time", "3 touches, in 1:04.99 or quicker"]

expect ways_to_win(:any_time(0)) == ["A clean run, in any time"]
expect ways_to_win(:any_time(1)) == ["1 touch or fewer, in any time"]
expect ways_to_win(:any_time(99)) == ["Any run at all"]
expect ways_to_win(:out_of_reach).is_empty()

expect target(on_time(1)) == "A clean run, in any time; or 1 touch, in 1:04.99 or quicker"
expect target(:out_of_reach) == "No run can win"

expect score(did_not_finish) == "did not finish"

test "a margin says what decided the duel" {
  winner = Total { touches: 1, time: 9_000 }
  expect margin(winner, Total { touches: 3, time: 9_000 }) == "on touches, 1 to 3"
  expect margin(winner, Total { touches: 3, time: 9_001 }) == "on touches, 1 to 3"
  expect margin(winner, Total { touches: 2, time: 8_999 })
    == "on touches, 1 to 2, despite the slower time"
  expect margin(winner, Total { touches: 1, time: 9_035 })
    == "on time, by 0:00.35, with the touches level"
}
