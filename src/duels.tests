// What a duel's screen shows, and what people do on it.
import test_tabs { BrowserTab, css, wait }
import server/scenarios { TestClient }
import ./account { joined, signed_in }
import ./lineup
import ./main { play }
import ./rodeos { rename_trucks }
import ./runs
import ./yard {
  Yard, after_last_run, before_last_run, drawn, says, score, semi, shows, type_ruling,
}

with scenarios, test_tabs

test "a duel that hasn't begun shows who drives which truck, and in what order" {
  play(() => {
    yard = drawn(["ann", "bo"])
    tab = joined("cy").open_tab("/rodeos/{yard.id}")
    tab.click(css(".pairing a"))
    expect tab.texts(css(".run h3")) == ["Run 1 ann", "Run 2 bo", "Run 3 ann", "Run 4 bo"]
    expect tab.texts(css(".run .truck")) == ["A Toyota", "B Linde", "B Linde", "A Toyota"]
    expect tab.texts(css(".figures")) == ["Yet to drive", "Yet to drive"]
    expect tab.count(css(".verdict")) == 0 and tab.count(css(".run button")) == 0
  })
}

test "the last driver is told what they need, once the other three runs are settled" {
  play(() => {
    yard = drawn(["ann", "bo"])
    yard.drive([(2, "58.40"), (1, "55.15")])
    yard.enter(:third, 1, "1:02.35")
    tab = yard.open_duel(yard.driver("bo"))
    expect tab.texts(css(".figures")) == ["3 touches 2:00.75", "1 touch 0:55.15"]
    expect tab.texts(css(".basis")) == ["Both runs, unconfirmed", "After one run"]
    expect tab.texts(css(".verdict h2")) == ["The last run is on hold"]
    expect tab.texts(css("#run-4 p")) == ["Still to come"]

    yard.accept(:third)
    expect shows(tab, ".verdict h2", ["To win, you need"])
    expect tab.texts(css("#run-4 p")) == ["Up next"]
    expect tab.texts(css(".verdict li"))
      == ["1 touch or fewer, in any time", "2 touches, in 1:05.59 or quicker"]
    expect yard.open_duel(yard.driver("ann")).texts(css(".verdict h2")) == ["To win, bo needs"]

    yard.enter(:last, 2, "1:05.59")
    expect shows(tab, ".verdict h2", ["If the last entry stands"])
    expect tab.count(css(".tally.winner")) == 0
    yard.accept(:last)
    expect shows(tab, ".verdict h2", ["bo is the provisional champion"])
    expect tab.texts(css(".verdict p")) == ["bo wins on time, by 0:00.01, with the touches level."]
    expect tab.texts(css(".tally.winner h2")) == ["bo"]
  })
}

// Ann's total is 2 touches in 1:40.00, and Bo's first run decides what kind of target he has.
test "the duel's screen, the first screen and the big screen give the same target" {
  cases: List<((Int, Str), List<Text>)> = [
    ((2, "40"), ["A clean run, in 0:59.99 or quicker"]),
    ((1, "1:40"), ["A clean run, in any time"]),
    ((0, "1:40"), ["1 touch or fewer, in any time"]),
    ((2, "1:39.99"), []),
  ]

  (first_run, ways) = each(cases)
  play(() => {
    yard = drawn(["ann", "bo"])
    yard.drive([(1, "50"), first_run, (1, "50")])
    tab = yard.open_duel(yard.driver("bo"))
    expect tab.texts(css(".verdict li")) == ways
    expect tab.is_visible("You can't win this one") == ways.is_empty()
    tab.visit("/")
    expect tab.texts(css(".way")) == ways
    expect tab.is_visible("You have the last run, though it can't win you the duel.")
      == ways.is_empty()
    tab.visit("/rodeos/{yard.id}/board")
    expect tab.texts(css(".verdict li")) == ways
    expect tab.is_visible("bo can't win this one") == ways.is_empty()
  })
}

test "an accepted run can be reviewed until the last is entered, and the target goes by the ruling" {
  play(() => {
    yard = drawn(["ann", "bo"])
    yard.drive([(1, "50"), (0, "45")])
    yard.enter(:third, 0, "50")
    (bo, boss) = (yard.open_duel(yard.driver("bo")), yard.open_duel(yard.boss))
    boss.click(css("#run-1 button", text: "Review"))
    expect boss.has_text(css("#run-1"), "Once the last run is entered, the first three can't")
    boss.click("One touch fewer")
    boss.type("Time", "48")
    boss.type("Your ruling", "Clean on the video.")
    boss.click("Settle this run")
    expect boss.count(css(".run button", text: "Review")) == 3

    yard.accept(:third)
    expect shows(bo, ".verdict li", ["A clean run, in 0:52.99 or quicker"])
    expect shows(boss, ".run .badge", ["Reviewed", "Accepted", "Accepted"])
    expect boss.count(css(".run button", text: "Review")) == 3

    yard.enter(:last, 0, "50")
    expect shows(boss, ".run button", ["Correct", "Review"])
      and boss.texts(css("#run-4 button")) == ["Correct", "Review"]
  })
}

test "a driver who can't catch up is told so, and the other goes through" {
  play(() => {
    yard = drawn(["ann", "bo", "cy"])
    yard.drive([(1, "70"), (2, "30"), (0, "70")], number: 3)
    tab = yard.open_duel(yard.driver("cy"), number: 3)
    expect tab.texts(css(".verdict h2")) == ["You can't win this one"]
    yard.enter(:last, 0, "30", number: 3)
    yard.accept(:last, number: 3)
    tab.reload()
    expect tab.texts(css(".verdict > *"))
      == ["bo goes through to the final", "bo wins on touches, 1 to 2, despite the slower time."]
  })
}

test "an early duel's winner is told which duel is next" {
  play(() => {
    yard = drawn(["ann", "bo", "cy", "di", "ed", "flo"])
    yard.drive([(0, "50"), (1, "50"), (0, "50"), (0, "50")], number: 7)
    tab = yard.open_duel(yard.driver("cy"), number: 7)
    expect tab.texts(css(".verdict h2")) == ["cy goes through to Semifinal 2"]
  })
}

test "the log has every step, and a driver's reason only for them and the supervisors" {
  play(() => {
    yard = drawn(["ann", "bo"])
    yard.enter(:first, 1, "50")
    yard.enter(:first, 2, "50")
    yard.driver("ann").send(Server.runs.ask_for_review(yard.seen(:first), "Mo was on the phone."))
    yard.boss.send(yard.ruling(:first, score(0, "50.5"), note: "Clean on the video."))

    tab = yard.open_duel(yard.marshal)
    expect tab.texts(css(".log p")) == [
      "Supervisor reviewed run 1: 0 touches in 0:50.50",
      "ann asked for a review of run 1",
      "mo corrected run 1: 2 touches in 0:50.00",
      "mo entered run 1: 1 touch in 0:50.00",
    ]
    expect tab.texts(css("#run-1 .score")) == ["0 touches 0:50.50"]
      and tab.texts(css(".run .badge")) == ["Reviewed"]
    expect tab.texts(css(".log q")) == ["Clean on the video."]
    for person in [yard.driver("ann"), copy yard.boss] {
      expect yard.open_duel(person).texts(css(".log q"))
        == ["Clean on the video.", "Mo was on the phone."]
    }
  })
}

test "the log keeps a dead heat's runs, and says who started the run-off and when" {
  play(() => {
    yard = drawn(["ann", "bo"])
    yard.drive([(1, "50"), (0, "52"), (0, "51"), (1, "49")])
    wait(2h)
    yard.marshal.send(Server.runs.start_run_off(yard.seen(:last)))

    tab = yard.open_duel(yard.driver("ann"))
    expect tab.texts(css(".log p")) == [
      "mo started a run-off",
      "bo accepted run 4",
      "mo entered run 4: 1 touch in 0:49.00",
      "ann accepted run 3",
      "mo entered run 3: 0 touches in 0:51.00",
      "bo accepted run 2",
      "mo entered run 2: 0 touches in 0:52.00",
      "ann accepted run 1",
      "mo entered run 1: 1 touch in 0:50.00",
    ]
    expect tab.texts(css(".log time"))[..2] == ["11:00 AM", "9:00 AM"]
  })
}

test "the log says which day each thing was done on" {
  play(() => {
    yard = drawn(["ann", "bo"])
    yard.drive([(0, "50")])
    wait(48h)
    yard.enter(:second, 0, "50")
    expect yard.open_duel(yard.marshal).texts(css(".log .day"))
      == ["Wednesday, March 3, 2027", "Monday, March 1, 2027"]
  })
}

test "a truck's new name goes in each duel's log, even a decided one's" {
  play(() => {
    yard = drawn(["ann", "bo", "cy"])
    rename_trucks(yard, "Toyta", "Lind")
    yard.drive([(0, "50"), (1, "50"), (0, "50"), (0, "50")], number: 3)
    wait(1m)
    rename_trucks(yard, "Toyota", "Lind")
    wait(1m)
    yard.enter(:first, 0, "50")
    wait(1m)
    rename_trucks(yard, "Toyota", "Linde")

    mended_a = "Supervisor renamed truck A from “Toyta” to “Toyota”"
    mended_b = "Supervisor renamed truck B from “Lind” to “Linde”"
    expect yard.open_duel(yard.marshal).texts(css(".log p"))
      == [mended_b, "mo entered run 1: 0 touches in 0:50.00", mended_a]
    expect yard.open_duel(yard.marshal, number: 3).texts(css(".log p"))[..3]
      == [mended_b, mended_a, "cy accepted run 4"]
  })
}

test "an address that has no duel says so" {
  play(() => {
    yard = drawn(["ann", "bo", "cy"])
    tab = yard.open_duel(yard.marshal, number: each(1, 2, 127))
    expect tab.is_visible("That duel isn't in the bracket yet.")
  })
}

// ## Entering, accepting and reviewing

test "a marshal times a run and counts its touches, and its driver accepts it" {
  play(() => {
    yard = drawn(["ann", "bo"])
    (marshal, ann) = (yard.open_duel(yard.marshal), yard.open_duel(yard.driver("ann")))
    marshal.click("Start the clock")
    for button in [
      "One touch fewer", "One more touch", "One more touch", "One more touch", "One touch fewer",
    ] {
      marshal.click(button)
    }

    wait(65s)
    marshal.click("Stop the clock")
    expect marshal.value("Time").starts_with("1:05.") and marshal.value("Cones touched") == "2"
    marshal.type("Time", "65,3")
    marshal.click("Enter run")
    expect shows(ann, "#run-1 .score", ["2 touches 1:05.30"])
    ann.click("Accept")
    expect shows(marshal, ".run .badge", ["Accepted"]) and not marshal.is_visible("Correct")
    expect marshal.value("Time") == "" and marshal.value("Cones touched") == "0"
  })
}

test "the clock keeps running while the driver before accepts their run" {
  play(() => {
    yard = drawn(["ann", "bo"])
    yard.enter(:first, 0, "50")
    tab = yard.open_duel(yard.marshal)
    tab.click("Start the clock")
    yard.accept(:first)
    wait(20s)
    tab.click("Stop the clock")
    tab.click("Enter run")
    expect 2_000 <= (yard.sheet().heat.second?.score.time else 0) < 2_100
  })
}

test "the clock and the count of cones outlast a reload in the middle of a run" {
  play(() => {
    yard = drawn(["ann", "bo"])
    tab = yard.open_duel(yard.marshal)
    tab.click("Start the clock")
    tab.click("One more touch")
    wait(20s)
    tab.reload()
    expect tab.value("Cones touched") == "1"
    wait(20s)
    tab.click("Stop the clock")
    tab.click("Enter run")
    expect yard.sheet().heat.first is some(run)
      and run.score.touches == 1
      and 4_000 <= run.score.time < 4_100
  })
}

const still_running = "Not entered, as the clock was running."

test "a false start's time isn't entered while the clock is running for the real run" {
  play(() => {
    yard = drawn(["ann", "bo"])
    tab = yard.open_duel(yard.marshal)
    tab.click("Start the clock")
    wait(3s)
    for button in ["Stop the clock", "Start the clock", "One more touch", "One more touch"] {
      tab.click(button)
    }

    wait(60s)
    tab.click("Enter run")
    expect yard.sheet().heat.first is none
    expect tab.has_text(css("#run-1"), still_running)
    wait(5s)
    tab.click("Stop the clock")
    tab.click("Enter run")
    expect yard.sheet().heat.first is some(run)
      and run.score.touches == 2
      and 6_500 <= run.score.time < 6_600
  })
}

test "a start that was pressed by mistake is canceled, and the time before it is entered" {
  play(() => {
    yard = drawn(["ann", "bo"])
    tab = yard.open_duel(yard.marshal)
    tab.click("Start the clock")
    wait(50s)
    tab.click("Stop the clock")
    taken = tab.value("Time")
    tab.click("Start the clock")
    wait(5s)
    tab.click("Cancel the clock")
    tab.click("Enter run")
    expect taken.starts_with("0:50.") and yard.sheet().heat.first?.score == score(0, taken)
  })
}

type Press = start_or_stop | cancel | count_a_touch | type_a_time | give_up | refresh

// Each press comes 2 seconds after the last, so the clock's time is worked out in whole seconds.
test "whatever a marshal presses, only a time that they've finished taking is entered" {
  set_time_limit(5m)
  presses = [Press.start_or_stop, each(Press.all), each(Press.all)]
  play(() => {
    yard = drawn(["ann", "bo"])
    tab = yard.open_duel(yard.marshal)
    tab.type("Time", "3")
    var seconds = 3, touches = 0, running_for: Int? = none
    for press in presses {
      match press {
        :start_or_stop => {
          tab.click(if running_for is none { "Start the clock" } else { "Stop the clock" })
          (seconds, running_for) = if running_for is some(taken) {
            (taken, none)
          } else {
            (seconds, some(0))
          }
        }
        :cancel => {
          expect tab.is_visible("Cancel the clock") == (running_for is not none)
          if running_for is not none { tab.click("Cancel the clock") }
          running_for = none
        }
        :count_a_touch => {
          tab.click("One more touch")
          touches = min(touches + 1, 99)
        }
        :type_a_time => {
          tab.type("Time", "50")
          seconds = 50
        }
        :give_up => {
          tab.click("Did not finish")
          (seconds, touches, running_for) = (3_599, 99, none)
        }
        :refresh => tab.reload()
      }

      wait(2s)
      running_for = running_for.map(so_far => so_far + 2)
    }

    made = entry_form(tab)
    tab.click("Enter run")
    saved = yard.sheet().heat.first.map(run => (Int(run.score.touches), run.score.time / 100))
    if running_for is none {
      expect saved == some((touches, seconds))
    } else {
      expect saved is none
      expect entry_form(tab) == made and tab.has_text(css("#run-1"), still_running)
    }
  })
}

type Making = typing | counting | timing | stopping | giving_up
type Leaving = reload | back | link | new_tab

fn entry_form(tab: BrowserTab) -> (Text, Text, Bool) {
  (tab.value("Time"), tab.value("Cones touched"), tab.is_visible("Stop the clock"))
}

test "however a marshal fills in a run, and however they leave, it's there when they come back" {
  (making, leaving) = (each(Making.all), each(Leaving.all))
  play(() => {
    yard = drawn(["ann", "bo"])
    var tab = yard.open_duel(yard.marshal)
    blank = entry_form(tab)
    match making {
      :typing => tab.type("Time", "50")
      :counting => tab.click("One more touch")
      :timing | :stopping => tab.click("Start the clock")
      :giving_up => tab.click("Did not finish")
    }

    wait(20s)
    if making is :stopping { tab.click("Stop the clock") }
    made = entry_form(tab)
    match leaving {
      :reload => tab.reload()
      :back | :link => {
        tab.click("Spring Rodeo")
        if leaving is :back { tab.back() } else { tab.click(css(".pairing a")) }
      }
      :new_tab => {
        tab.close()
        tab = yard.open_duel(yard.marshal)
      }
    }

    expect made != blank and entry_form(tab) == made
  })
}

const take_back = "Undo “Did not finish”"

test "a stray tap on Did not finish is taken back, and the clock has run on meanwhile" {
  is_reloaded = each(false, true)
  play(() => {
    yard = drawn(["ann", "bo"])
    tab = yard.open_duel(yard.marshal)
    for button in ["Start the clock", "One more touch", "One more touch"] { tab.click(button) }
    wait(30s)
    tab.click("Did not finish")
    if is_reloaded { tab.reload() }
    wait(5s)
    tab.click(take_back)
    expect entry_form(tab) == ("", "2", true) and tab.has_text(css(".stopwatch"), "Stop at 0:35.")
    wait(25s)
    tab.click("Stop the clock")
    tab.click("Enter run")
    expect yard.sheet().heat.first is some(run)
      and run.score.touches == 2
      and 6_000 <= run.score.time < 6_100
  })
}

test "a stray tap can be taken back whatever is pressed next, and that loses no clock or time" {
  // What's pressed before the tap and after it, 10 seconds apart, and the time that's then entered.
  cases: List<(List<Text>, List<Text>, Int)> = [
    (["Start the clock"], ["Start the clock", "Stop the clock"], 40),
    (["Start the clock", "Stop the clock"], ["One touch fewer"], 10),
    ([], ["Start the clock", "One more touch"], 20),
    ([], ["Start the clock", "Stop the clock"], 10),
  ]

  (before, after, seconds) = each(cases)
  play(() => {
    yard = drawn(["ann", "bo"])
    tab = yard.open_duel(yard.marshal)
    for button in before + ["Did not finish"] + after {
      tab.click(button)
      wait(10s)
    }

    tab.click(take_back)
    if tab.is_visible("Stop the clock") { tab.click("Stop the clock") }
    tab.click("Enter run")
    expect yard.sheet().heat.first is some(run)
      and run.score.touches == 0
      and run.score.time / 100 == seconds
  })
}

test "in a correction, Did not finish has no Undo, and Cancel takes it back" {
  play(() => {
    yard = drawn(["ann", "bo"])
    yard.enter(:first, 1, "60.0")
    (entered, tab) = (yard.sheet(), yard.open_duel(yard.marshal))
    tab.click("Correct")
    tab.click(css("#run-1 button", text: "Did not finish"))
    expect tab.value(css("#run-1 [name=time]")) == "59:59.99" and not tab.is_visible(take_back)
    tab.click("Cancel")
    expect yard.sheet() == entered
    tab.click("Correct")
    expect tab.value(css("#run-1 [name=time]")) == "1:00.00"
    expect tab.value(css("#run-1 input[name=touches]")) == "1"
  })
}

test "a clock that's started after its truck was renamed outlasts a reload, or a look at the bracket" {
  is_reloaded = each(true, false)
  play(() => {
    yard = drawn(["ann", "bo"])
    yard.drive([(0, "50"), (0, "50")])
    tab = yard.open_duel(yard.marshal)
    rename_trucks(yard, "Toyota", "Linde E20")
    wait(5m)
    for button in ["Start the clock", "One more touch", "One more touch"] { tab.click(button) }
    wait(30s)
    if is_reloaded {
      tab.reload()
    } else {
      tab.click("Spring Rodeo")
      tab.click(css(".pairing a"))
    }

    expect entry_form(tab) == ("", "2", true)
    tab.click("Stop the clock")
    tab.click("Enter run")
    expect yard.sheet().heat.third is some(run)
      and run.score.touches == 2
      and 3_000 <= run.score.time < 3_100
  })
}

type Mishap = stray_tap | renaming | reload | look_at_bracket
type Happening = press_clock | count_a_touch | mishap(Mishap)
type Happenings = List<Happening> where it.size <= 8

fn suffer(yard: Yard, tab: BrowserTab, mishap: Mishap, new_name: Text) {
  match mishap {
    :stray_tap => tab.click("Did not finish")
    :renaming => {
      rename_trucks(yard, new_name, "Linde")
      expect shows(tab, "#run-1 .truck", ["A {new_name}"])
    }
    :reload => tab.reload()
    :look_at_bracket => {
      tab.click("Spring Rodeo")
      tab.click(css(".pairing a"))
    }
  }
}

// He takes a stray tap back before his next real one. The only difference that a mishap may make is
// that he's asked to check a truck that was renamed after he began.
test "whatever goes wrong while a run is timed, it's entered as the marshal timed and counted it" (
  happenings: Happenings,
) {
  set_time_limit(5m)
  play(() => {
    yard = drawn(["ann", "bo"])
    tab = yard.open_duel(yard.marshal)
    var touches = 0, started: Moment? = none, taken: Duration? = none, is_given_up = false
    var is_renamed_since_begun = false
    for i, happening in happenings + [Happening.mishap(:reload)] {
      if is_given_up and happening is not :mishap(_) {
        tab.click(take_back)
        is_given_up = false
      }

      match happening {
        :press_clock => {
          tab.click(css(".stopwatch"))
          if started is some(start) { taken = Clock.now() - start }
          started = if started is none { Clock.now() } else { none }
        }
        :count_a_touch => {
          tab.click("One more touch")
          touches += 1
        }
        :mishap(mishap) => {
          suffer(yard, tab, mishap, "Toyota {i}")
          if mishap is :stray_tap { is_given_up = true }
          is_begun = is_given_up or touches > 0 or started is not none or taken is not none
          if mishap is :renaming and is_begun { is_renamed_since_begun = true }
        }
      }

      wait(10s)
    }

    if is_given_up { tab.click(take_back) }
    expect not tab.is_visible(take_back)
    expect tab.value("Cones touched") == "{touches}"
    expect tab.is_visible("Stop the clock") == (started is not none)
    if started is some(start) {
      tab.click("Stop the clock")
      taken = Clock.now() - start
    }

    time = taken else {
      expect tab.value("Time") == ""
      return
    }

    tab.click("Enter run")
    if is_renamed_since_begun {
      expect yard.sheet().heat.first is none
      expect tab.has_text(css("#run-1"), "Check that it's the right one.")
      tab.click("Enter run")
    }

    expect yard.sheet().heat.first is some(run)
      and run.score.touches == touches
      and (run.score.time * 10 - time.ms()).abs() < 500
    tab.reload()
    expect not tab.is_visible(unsaved)
  })
}

const unsaved = "You typed this earlier, and it hasn't been saved."

test "what a marshal left is only listed, once the run is entered or is on another truck" {
  play(() => {
    yard = drawn(["ann", "bo"])
    tab = yard.open_duel(yard.marshal)
    tab.click("One more touch")
    tab.close()
    is_entered = each(true, false)
    if is_entered { yard.enter(:first, 0, "50") } else { rename_trucks(yard, "Linde", "Toyota") }

    again = yard.open_duel(yard.marshal)
    if is_entered { again.click("Correct") }
    expect again.value(css("#run-1 input[name=touches]")) == "0" and again.is_visible(unsaved)
  })
}

test "nothing is left over from an entry that was saved, or a correction that was canceled" {
  play(() => {
    yard = drawn(["ann", "bo"])
    tab = yard.open_duel(yard.marshal)
    tab.click("Start the clock")
    rename_trucks(yard, "Toyota 8", "Linde")
    wait(20s)
    tab.click("Stop the clock")
    for _ in 0..2 { tab.click(css("#run-1 .primary")) }  // The new name stops the first press.
    tab.click("Correct")
    tab.type(css("#run-1 [name=time]"), "49")
    tab.click("Cancel")
    tab.reload()
    expect yard.sheet().log.size == 1 and not tab.is_visible(unsaved)
  })
}

test "a marshal's slip is explained, and what they typed stays" {
  play(() => {
    yard = drawn(["ann", "bo"])
    tab = yard.open_duel(yard.marshal)
    tab.type("Time", "1:75")
    tab.click("Enter run")
    expect tab.is_visible("Enter a time such as 1:05.30 or 65.3, of under an hour.")
    tab.type("Time", "75")
    tab.type("Cones touched", each("", "-1", "100"))
    tab.click("Enter run")
    expect tab.has_text(css("form"), "Enter from 0 to 99 touches.") and tab.value("Time") == "75"
    tab.click("Did not finish")
    tab.click("Enter run")
    expect tab.texts(css(".score")) == ["Did not finish counts as 99 touches and 59:59.99"]
  })
}

test "an Accept that's overtaken by a correction is refused, and the driver sees the new entry" {
  play(() => {
    yard = drawn(["ann", "bo"])
    yard.enter(:first, 0, "50")
    (marshal, ann) = (yard.open_duel(yard.marshal), yard.open_duel(yard.driver("ann")))
    marshal.click("Correct")
    marshal.click(css("#run-1 [aria-label='One more touch']"))
    ann.set_network(:late_request(2s))
    ann.click("Accept")
    marshal.click("Save correction")
    expect says(ann, "The marshal has changed this entry")
    ann.set_network(:ok)
    expect shows(ann, ".score", ["1 touch 0:50.00"])
      and shows(ann, ".run .badge", ["Waiting for the driver"])
  })
}

test "a correction that arrives under the driver's thumb stops their next press" {
  play(() => {
    yard = drawn(["ann", "bo"])
    yard.enter(:first, 0, "50")
    ann = yard.open_duel(yard.driver("ann"))
    yard.enter(:first, 3, "50")
    expect shows(ann, ".score", ["3 touches 0:50.00"])
    ann.click("Accept")
    expect ann.has_text(css("body"), "has changed since")
      and yard.sheet().heat.first?.status == :entered
    ann.click("Accept")
    expect ann.texts(css(".run .badge")) == ["Accepted"]
  })
}

test "a driver asks for a review, and the supervisor sees what a ruling would decide" {
  play(() => {
    yard = drawn(["ann", "bo"])
    yard.drive([(1, "50"), (0, "45"), (0, "50")])
    yard.enter(:last, 2, "45")
    bo = yard.open_duel(yard.driver("bo"))
    bo.click("Ask for a review")
    expect bo.is_visible(
      "Only you, and supervisors who aren't driving in this duel, can read this."
    )
    bo.click("Send to a supervisor")
    expect bo.is_visible("Say why, in up to 500 characters.")
    bo.type("What's wrong with this entry?", "One was already down.")
    bo.click("Send to a supervisor")

    boss = yard.open_duel(yard.boss)
    expect boss.texts(css(".run q")) == ["One was already down."]
    boss.click(css("#run-4 button", text: "Review"))
    expect boss.is_visible("With this score: ann wins on touches, 1 to 2, despite the slower time.")
    boss.click("One touch fewer")
    expect boss.is_visible("With this score: bo wins on time, by 0:10.00, with the touches level.")
    boss.type("Your ruling", "It hadn't been reset.")
    boss.click("Settle this run")
    expect shows(bo, ".verdict h2", ["bo is the provisional champion"])
      and boss.texts(css(".run button")) == ["Review", "Review", "Review", "Review"]
  })
}

test "a correction that arrives while a supervisor writes their ruling stops it" {
  play(() => {
    yard = drawn(["ann", "bo"])
    yard.enter(:first, 0, "50")
    boss = yard.open_duel(yard.boss)
    boss.click("Review")
    boss.type("Your ruling", "It stands.")
    yard.enter(:first, 3, "50")
    expect shows(boss, ".score", ["3 touches 0:50.00"])
    boss.click("Settle this run")
    expect boss.has_text(css("body"), "has changed since")
    expect yard.sheet().heat.first?.score == score(3, "50")

    // They've left the score alone, which upholds it.
    boss.click("Settle this run")
    expect yard.sheet().heat.first?.status == :reviewed
    expect yard.sheet().heat.first?.score == score(3, "50")
  })
}

test "a correction that arrives while another is typed, or a request for a review, stops it" {
  (name, opening, field, sending) = each(
    ("mo", "Correct", "[name=time]", "Save correction"),
    ("ann", "Ask for a review", "textarea", "Send to a supervisor"),
  )

  play(() => {
    yard = drawn(["ann", "bo"])
    yard.enter(:first, 0, "50")
    tab = yard.open_duel(signed_in(name))
    tab.click(opening)
    tab.type(css("#run-1 {field}"), "49")
    yard.boss.send(Server.runs.enter(yard.seen(:first), score(3, "50")))
    expect shows(tab, ".score", ["3 touches 0:50.00"])
    tab.click(sending)
    expect tab.has_text(css("body"), "has changed since") and yard.sheet().log.size == 2
  })
}

test "a correction or a ruling changes only what was typed, whatever has been saved meanwhile" {
  is_ruling = each(true, false)
  (time, touches) = (each(none, some("49")), each(none, some(2)))
  (saved_time, saved_touches) = each(("51", 0), ("50", 3), ("51", 3))
  play(() => {
    yard = drawn(["ann", "bo"])
    yard.enter(:first, 0, "50")
    tab = yard.open_duel(yard.boss)
    tab.click(if is_ruling { "Review" } else { "Correct" })
    if is_ruling { tab.type("Your ruling", "On the video.") }
    if time is some(typed) { tab.type(css("#run-1 [name=time]"), typed) }
    if touches is some(typed) { tab.type(css("#run-1 input[name=touches]"), "{typed}") }

    yard.enter(:first, saved_touches, saved_time)
    expect shows(tab, ".score", ["{saved_touches} touches 0:{saved_time}.00"])
    sending = if is_ruling { "Settle this run" } else { "Save correction" }
    tab.click(sending)
    expect yard.sheet().log.size == 2
    tab.click(sending)
    expect not tab.is_visible(sending)
    expect yard.sheet().heat.first?.score == score(touches else saved_touches, time else saved_time)
  })
}

test "what a marshal typed for one driver isn't kept for the next, after a new draw" {
  play(() => {
    yard = drawn(["ann", "bo"])
    tab = yard.open_duel(yard.marshal)
    tab.type("Time", "50")
    tab.set_network(:offline)
    ann = yard.sheet().upper.id
    yard.boss.send(Server.lineup.undo_draw(lineup.seen_seeding(yard.id)))
    yard.boss.send(Server.lineup.move(yard.id, ann, none))
    lineup.draw(yard.id)
    tab.set_network(:ok)
    expect shows(tab, "#run-1 h3", ["Run 1 bo"], within: 1m)
    expect tab.value("Time") == ""
  })
}

test "swapping the trucks during the first run stops its entry, so nobody drives one truck twice" {
  is_reloaded = each(false, true)
  play(() => {
    yard = drawn(["ann", "bo"])
    tab = yard.open_duel(yard.marshal)
    tab.type("Time", "50")
    rename_trucks(yard, "Linde", "Toyota")
    expect shows(tab, "#run-1 .truck", ["A Linde"])
    if is_reloaded { tab.reload() }
    tab.click("Enter run")
    expect yard.sheet().heat.first is none
    why = if is_reloaded { "truck is now called Linde" } else { "has changed since" }
    expect tab.has_text(css("body"), why) and tab.value("Time") == "50"
  })
}

test "each run that's in review shows its own driver's reason" {
  play(() => {
    yard = drawn(["ann", "bo"])
    yard.enter(:first, 1, "50")
    yard.enter(:second, 1, "45")
    yard.driver("ann").send(Server.runs.ask_for_review(yard.seen(:first), "It was the wind."))
    yard.driver("bo").send(Server.runs.ask_for_review(yard.seen(:second), "It was down already."))
    expect yard.open_duel(yard.boss).texts(css(".run q"))
      == ["It was the wind.", "It was down already."]
    expect yard.open_duel(yard.driver("ann")).texts(css(".run q")) == ["It was the wind."]
  })
}

fn reasons(yard: Yard, person: TestClient, number: Int) -> List<Text> {
  person.send(Server.duels.get(yard.id, number)).log.filter_map(line => copy line.reason)
}

test "a supervisor reads every reason but her own rival's, even once their duel is decided" {
  play(() => {
    yard = drawn(["sue", "bo", "cy", "ann"])
    sue = yard.driver("sue")
    yard.give_role("sue", :supervisor)
    for (number, slot, name, reason) in [
      (2, Slot.first, "sue", "It was the wind."),
      (2, Slot.second, "ann", "Sue moved the cone."),
      (3, Slot.first, "bo", "It was down already."),
      (3, Slot.second, "cy", "The clock was late."),
    ] {
      yard.enter(slot, 1, "50", number)
      yard.driver(name).send(Server.runs.ask_for_review(yard.seen(slot, number), reason))
    }

    if each(false, true) {
      for slot in Slot.all {
        if slot.number > 2 { yard.enter(slot, slot.number, "50", number: 2) }
        yard.accept(slot, number: 2)
      }

      expect yard.sheet(2).heat.outcome() == :won(:upper)
    }

    expect yard.open_duel(sue, number: 2).texts(css(".log q")) == ["It was the wind."]
    expect reasons(yard, sue, 2) == ["It was the wind."]
    expect reasons(yard, yard.boss, 2) == ["It was the wind.", "Sue moved the cone."]
    expect reasons(yard, yard.marshal, 2).is_empty()
    expect reasons(yard, sue, 3) == ["It was down already.", "The clock was late."]
  })
}

test "a marshal starts a dead heat's run-off" {
  play(() => {
    yard = drawn(["ann", "bo"])
    yard.drive([(1, "50"), (1, "50"), (0, "50"), (0, "50")])
    expect not yard.open_duel(yard.driver("bo")).is_visible("Start the run-off")
    yard.give_role("ann", :supervisor)
    expect not yard.open_duel(yard.driver("ann")).is_visible("Start the run-off")
    tab = yard.open_duel(yard.marshal)
    tab.click("Start the run-off")
    expect tab.texts(css("h1")) == ["Final, run-off"] and tab.count(css(".score")) == 0
    expect tab.is_visible("Enter run")

    yard.drive([(1, "50"), (1, "50"), (0, "50"), (0, "50")])
    tab.reload()
    tab.click("Start the run-off")
    expect tab.texts(css("h1")) == ["Final, run-off 2"]
  })
}

test "a run is entered once, whatever the network does" {
  play(() => {
    yard = drawn(["ann", "bo"])
    tab = yard.open_duel(yard.marshal)
    tab.type("Time", "50")
    tab.set_network(each(:lost_request(1), :lost_reply(1), :repeat(5s)))
    tab.click("Enter run")
    wait(45s)
    expect yard.sheet().log.size == 1 and tab.texts(css(".score")) == ["0 touches 0:50.00"]
    expect not tab.has_text(css("body"), "Another marshal")
  })
}

// ## A target that changes

const confirm = "Confirm the new target"

test "a slip is put right, everyone is shown the new target, and its driver wins by it" {
  play(() => {
    yard = drawn(["ann", "bo"])
    yard.drive([(0, "60.0"), (0, "70.0"), (0, "7.10")])
    (bo, mo) = (yard.open_duel(yard.driver("bo")), yard.open_duel(yard.marshal))
    (boss, board) = (yard.open_duel(yard.boss), yard.boss.open_tab("/rodeos/{yard.id}/board"))
    expect bo.texts(css(".verdict h2")) == ["You can't win this one"]

    target = "A clean run, in 1:00.99 or quicker"
    change = "the target from “No run can win” to “{target}”."
    type_ruling(boss, 3, "71.0")
    expect boss.has_text(
      css("#run-3 .alert"),
      "This would change {change} The old one would be withdrawn",
    )
    boss.click("Settle this run")
    expect shows(bo, ".verdict h2", ["Your target has changed", "To win, you need"])
    expect shows(board, ".verdict h2", ["The target has changed", "To win, bo needs"])
    expect bo.texts(css(".verdict li")) == [target] and board.texts(css(".verdict li")) == [target]
    expect not bo.is_visible(confirm) and board.count(css(".up-next")) == 0
    expect shows(mo, ".verdict li", [target]) and not mo.is_visible("Enter run")
    expect mo.has_text(css("#run-4"), "The target has changed, so this run waits")
    expect yard.enter(:last, 0, "60.99") fails e and e.message.contains("The target has changed")

    mo.click(confirm)
    expect shows(bo, ".changed p", ["The last run starts afresh."])
    mo.type("Time", "60.99")
    mo.click("Enter run")
    expect yard.rule(:first, 0, "59") fails e and e.message.contains("the first three can't change")
    expect shows(bo, ".verdict h2", ["If the last entry stands"])
    bo.click("Accept")
    expect bo.texts(css(".verdict p")) == ["bo wins on time, by 0:00.01, with the touches level."]
    expect bo.texts(css(".log p"))[..5] == [
      "bo accepted run 4",
      "mo entered run 4: 0 touches in 1:00.99",
      "mo confirmed that the last driver has been told “{target}”, and will start afresh",
      "Supervisor reviewed run 3: 0 touches in 1:11.00",
      "That changed {change}",
    ]
  })
}

test "a run that was begun before the target changed is dropped, even if it's changed back" {
  (is_offline, is_reloaded) = (each(true, false), each(true, false))
  play(() => {
    yard = drawn(["ann", "bo"])
    yard.drive([(0, "60.0"), (0, "70.0"), (0, "71.0")])
    (mo, entering) =
      (yard.open_duel(yard.marshal), Server.runs.enter(yard.seen(:last), score(1, "50")))
    mo.type("Time", "50")
    mo.click("Start the clock")
    mo.click("One more touch")
    if is_offline { mo.set_network(:offline) }

    boss = yard.open_duel(yard.boss)
    for time in ["72.0", "71.0"] {
      type_ruling(boss, 3, time)
      boss.click("Settle this run")
    }

    boss.click(confirm)
    expect yard.marshal.send(entering) fails e and e.message.contains("has to start afresh")
    mo.set_network(:ok)
    if is_reloaded { mo.reload() }
    expect shows(mo, ".changed p", ["The last run starts afresh."], within: 1m)
    expect entry_form(mo) == ("", "0", false)
    mo.type("Time", "55")
    mo.click("Enter run")
    expect yard.sheet().heat.last?.score == score(0, "55")
  })
}

test "an entry that's overtaken by a new target and its confirmation is refused, and isn't kept" {
  play(() => {
    yard = drawn(["ann", "bo"])
    yard.drive([(0, "60.0"), (0, "70.0"), (0, "71.0")])
    mo = yard.open_duel(yard.marshal)
    mo.type("Time", "50")
    mo.set_network(:late_request(5s))
    mo.click("Enter run")
    yard.rule(:third, 0, "72.0")
    yard.boss.send(Server.runs.confirm_target(yard.seen_target()))
    expect says(mo, "has to start afresh")
    mo.set_network(:ok)
    wait(1m)
    expect entry_form(mo) == ("", "0", false) and yard.sheet().heat.last is none
  })
}

test "a target that changes under the marshal's thumb stops their confirmation" {
  play(() => {
    yard = drawn(["ann", "bo"])
    yard.drive([(0, "60.0"), (0, "70.0"), (0, "7.10")])
    yard.rule(:third, 0, "71.0")
    mo = yard.open_duel(yard.marshal)
    yard.rule(:third, 0, "72.0")
    expect shows(mo, ".verdict li", ["A clean run, in 1:01.99 or quicker"])
    mo.click(confirm)
    expect mo.has_text(css("body"), "has changed since") and yard.sheet().heat.awaits_confirmation
    mo.click(confirm)
    expect mo.is_visible("Enter run")
  })
}

test "a ruling that leaves the target as it was doesn't disturb the last run" {
  play(() => {
    yard = drawn(["ann", "bo"])
    yard.drive([(1, "30.0"), (0, "70.0"), (0, "30.0")])
    (mo, boss) = (yard.open_duel(yard.marshal), yard.open_duel(yard.boss))
    mo.click("Start the clock")
    type_ruling(boss, 3, "35.0")
    expect boss.count(css("#run-3 .alert")) == 0
    boss.click("Settle this run")
    expect shows(mo, ".run .badge", ["Accepted", "Accepted", "Reviewed"])
    expect mo.texts(css(".verdict li")) == ["A clean run, in any time"]
    for tab in [yard.open_duel(yard.driver("bo")), yard.driver("bo").open_tab("/")] {
      expect not tab.has_text(css("body"), "changed")
    }

    wait(1m)
    mo.click("Stop the clock")
    mo.click("Enter run")
    expect (yard.sheet().heat.last?.score.time else 0) >= 6_000
  })
}

test "a supervisor's own ruling doesn't stop their next, on another run" {
  play(() => {
    yard = drawn(["ann", "bo"])
    yard.drive([(0, "60.0"), (0, "70.0"), (0, "7.10")])
    boss = yard.open_duel(yard.boss)
    for run in [3, 1, 2] {
      type_ruling(boss, run, "71.0")
      boss.click("Settle this run")
    }

    expect yard.sheet().heat.target() == some(:on_time(score(0, "70.99")))
  })
}

test "a ruling that's overtaken by the target doesn't withdraw it until its form has warned" {
  play(() => {
    yard = drawn(["ann", "bo"])
    yard.drive([(0, "60.0"), (0, "70.0")])
    yard.enter(:third, 0, "71.0")
    boss = yard.open_duel(yard.boss)
    type_ruling(boss, 1, "61.0")
    boss.set_network(:late_request(2s))
    boss.click("Settle this run")
    yard.accept(:third)
    expect says(boss, "would now change the last run's", "#run-1")
    boss.set_network(:ok)
    wait(1m)
    expect boss.has_text(css("#run-1"), "The old one would be withdrawn")
    expect yard.sheet().heat.target_changes == 0
    boss.click("Settle this run")
    expect yard.sheet().heat.target_changes == 1
  })
}

// ## On a phone

// Whether the clock and the cone counter are between the bars at the top and the bottom.
fn has_controls_in_view(tab: BrowserTab) -> Bool {
  (header, bar) = (tab.bounding_box(css(".shell > header")), tab.bounding_box(css("nav")))
  ["Start the clock", "One more touch"].all(control => {
    box = tab.bounding_box(control)
    max(0.0, header.y + header.height) <= box.y and box.y + box.height <= bar.y
  })
}

test "a marshal on a phone has the clock and the cone counter in view, for every run" {
  set_time_limit(5m)
  play(() => {
    yard = drawn(["ann", "bo"])
    tab = yard.open_duel(yard.marshal)
    tab.resize(360, 560)
    for slot in Slot.all[..3] {
      expect has_controls_in_view(tab)
      tab.type("Time", "50")
      tab.click("Enter run")
      yard.accept(slot)
    }

    expect shows(tab, ".entering h3", ["Run 4 bo"])
    expect has_controls_in_view(tab)
    yard.rule(:first, 1, "50")
    expect shows(tab, ".duel > .card button", [confirm])
    tab.click(confirm)
    expect has_controls_in_view(tab)
    counter = tab.bounding_box("One more touch")
    yard.protest("bo", :first)
    expect shows(tab, ".protested h2", ["Under protest"])
    expect tab.bounding_box("One more touch") == counter

    tab.resize(640, 360)
    tab.visit("/rodeos/{yard.id}")
    tab.click(css(".pairing a"))
    expect has_controls_in_view(tab)
  })
}

test "a marshal on a phone has Undo in view, and tapping it twice doesn't stop the clock" {
  set_time_limit(5m)
  (width, height) = each((360, 560), (640, 360))
  play(() => {
    yard = before_last_run()
    tab = yard.open_duel(yard.marshal, semi)
    tab.resize(width, height)
    tab.click("Start the clock")
    tab.double_click("Did not finish")
    yard.protest("ann", :first, semi)

    // The test may have scrolled to find that button, so it comes back to the top.
    tab.visit("/rodeos/{yard.id}")
    tab.click(css("#duel-2 a"))
    (header, undo) = (tab.bounding_box(css(".shell > header")), tab.bounding_box(take_back))
    expect header.y + header.height <= undo.y and has_controls_in_view(tab)
    expect undo.y + undo.height <= tab.bounding_box("Start the clock").y
    expect not undo.overlaps(tab.bounding_box(css(".hold-up")))
    tab.double_click(take_back)
    expect entry_form(tab) == ("", "0", true)
  })
}

test "a marshal on a phone is taken back to the clock when they start a run-off" {
  set_time_limit(5m)
  play(() => {
    yard = drawn(["ann", "bo"])
    yard.drive([(0, "50"), (0, "50"), (0, "50"), (0, "50")])
    tab = yard.open_duel(yard.marshal)
    tab.resize(360, 560)
    tab.click("Start the run-off")
    expect has_controls_in_view(tab)
  })
}

test "a phone says above the clock that the final waits for a protest, and no button moves" {
  set_time_limit(5m)
  (width, height) = each((360, 560), (640, 360))
  play(() => {
    yard = after_last_run(0, "62.0")
    tab = yard.open_duel(yard.marshal)
    tab.resize(width, height)
    clock = tab.bounding_box("Start the clock")
    yard.protest("di", :first, number: 3)
    expect shows(tab, ".hold-up > *", [
      "This run has to wait",
      "Semifinal 2 is under protest, so this duel waits for a supervisor's ruling.",
    ])

    (header, notice) = (tab.bounding_box(css(".shell > header")), tab.bounding_box(css(".hold-up")))
    expect header.y + header.height <= notice.y and notice.y + notice.height <= clock.y
    expect has_controls_in_view(tab) and tab.bounding_box("Start the clock") == clock
    yard.rule(:first, 0, "50", number: 3)
    expect shows(tab, ".entering .state", ["Up next"])
  })
}
