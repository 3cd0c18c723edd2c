expect write(6_530) == "1:05.30"
expect write(7) == "0:00.07"
expect write(719_998) == "119:59.98"

expect read(each("1:05.30", "1:05.3", "65.3", " 65,30 ")) == 6_530
expect read("45") == 4_500
expect read("45.07") == 4_507
expect read("59:59.99") == 359_999

test "what isn't a run's time is refused, and never rounded or guessed at" {
  expect read(each("", "0", "-5", "+5", "fast", "60:00", "99999999999999999999")) is none
  expect read(each("1:5", "1:60", "1:05:30", "1.05.30", "45.678", "45.", ".5", ":30")) is none
}

test "every time reads back as it's written" (time: RunTime) { expect read(write(time)) == time }
