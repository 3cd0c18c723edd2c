// A marshal's clock and count, and how they're kept on the device until the run is entered.
import test_tabs { BrowserTab, css, wait }
import server/scenarios
import ./lineup
import ./main { play }
import ./rodeos { rename_trucks }
import ./yard { Yard, drawn, score, shows }

with scenarios, test_tabs

// The time, the touches, and whether the clock is running.
pub fn entry_form(tab: BrowserTab) -> (Text, Text, Bool) {
  (tab.value("Time"), tab.value("Cones touched"), tab.is_visible("Stop the clock"))
}

pub const take_back = "Undo “Did not finish”"

// ## The clock

test "a marshal times a run and counts its touches, and its driver accepts it" {
  play(() => {
    yard = drawn(["ann", "bo"])
    (marshal, ann) = (yard.open_duel(yard.marshal), yard.open_duel(yard.driver("ann")))
    marshal.click("Start the clock")
    for button in [
      "One touch fewer", "One more touch", "One more touch", "One more touch", "One touch fewer",
    ] {
      marshal.click(button)
    }

    wait(65s)
    marshal.click("Stop the clock")
    expect marshal.value("Time").starts_with("1:05.") and marshal.value("Cones touched") == "2"
    marshal.type("Time", "65,3")
    marshal.click("Enter run")
    expect shows(ann, "#run-1 .score", ["2 touches 1:05.30"])
    ann.click("Accept")
    expect shows(marshal, ".run .badge", ["Accepted"]) and not marshal.is_visible("Correct")
    expect marshal.value("Time") == "" and marshal.value("Cones touched") == "0"
  })
}

test "the clock keeps running while the driver before accepts their run" {
  play(() => {
    yard = drawn(["ann", "bo"])
    yard.enter(:first, 0, "50")
    tab = yard.open_duel(yard.marshal)
    tab.click("Start the clock")
    yard.accept(:first)
    wait(20s)
    tab.click("Stop the clock")
    tab.click("Enter run")
    expect 2_000 <= (yard.sheet().heat.second?.score.time else 0) < 2_100
  })
}

test "the clock and the count of cones outlast a reload in the middle of a run" {
  play(() => {
    yard = drawn(["ann", "bo"])
    tab = yard.open_duel(yard.marshal)
    tab.click("Start the clock")
    tab.click("One more touch")
    wait(20s)
    tab.reload()
    expect tab.value("Cones touched") == "1"
    wait(20s)
    tab.click("Stop the clock")
    tab.click("Enter run")
    expect yard.sheet().heat.first is some(run)
      and run.score.touches == 1
      and 4_000 <= run.score.time < 4_100
  })
}

const still_running = "Not entered, as the clock was running."

test "a false start's time isn't entered while the clock is running for the real run" {
  play(() => {
    yard = drawn(["ann", "bo"])
    tab = yard.open_duel(yard.marshal)
    tab.click("Start the clock")
    wait(3s)
    for button in ["Stop the clock", "Start the clock", "One more touch", "One more touch"] {
      tab.click(button)
    }

    wait(60s)
    tab.click("Enter run")
    expect yard.sheet().heat.first is none
    expect tab.has_text(css("#run-1"), still_running)
    wait(5s)
    tab.click("Stop the clock")
    tab.click("Enter run")
    expect yard.sheet().heat.first is some(run)
      and run.score.touches == 2
      and 6_500 <= run.score.time < 6_600
  })
}

test "a start that was pressed by mistake is canceled, and the time before it is entered" {
  play(() => {
    yard = drawn(["ann", "bo"])
    tab = yard.open_duel(yard.marshal)
    tab.click("Start the clock")
    wait(50s)
    tab.click("Stop the clock")
    taken = tab.value("Time")
    tab.click("Start the clock")
    wait(5s)
    tab.click("Cancel the clock")
    tab.click("Enter run")
    expect taken.starts_with("0:50.") and yard.sheet().heat.first?.score == score(0, taken)
  })
}

type Press = start_or_stop | cancel | count_a_touch | type_a_time | give_up | refresh

// Each press comes 2 seconds after the last, so the clock's time is worked out in whole seconds.
test "whatever a marshal presses, only a time that they've finished taking is entered" {
  set_time_limit(5m)
  presses = [Press.start_or_stop, each(Press.all), each(Press.all)]
  play(() => {
    yard = drawn(["ann", "bo"])
    tab = yard.open_duel(yard.marshal)
    tab.type("Time", "3")
    var seconds = 3, touches = 0, running_for: Int? = none
    for press in presses {
      match press {
        :start_or_stop => {
          tab.click(if running_for is none { "Start the clock" } else { "Stop the clock" })
          (seconds, running_for) = if running_for is some(taken) {
            (taken, none)
          } else {
            (seconds, some(0))
          }
        }
        :cancel => {
          expect tab.is_visible("Cancel the clock") == (running_for is not none)
          if running_for is not none { tab.click("Cancel the clock") }
          running_for = none
        }
        :count_a_touch => {
          tab.click("One more touch")
          touches = min(touches + 1, 99)
        }
        :type_a_time => {
          tab.type("Time", "50")
          seconds = 50
        }
        :give_up => {
          tab.click("Did not finish")
          (seconds, touches, running_for) = (3_599, 99, none)
        }
        :refresh => tab.reload()
      }

      wait(2s)
      running_for = running_for.map(so_far => so_far + 2)
    }

    made = entry_form(tab)
    tab.click("Enter run")
    saved = yard.sheet().heat.first.map(run => (Int(run.score.touches), run.score.time / 100))
    if running_for is none {
      expect saved == some((touches, seconds))
    } else {
      expect saved is none
      expect entry_form(tab) == made and tab.has_text(css("#run-1"), still_running)
    }
  })
}

// ## "Did not finish"

test "a stray tap on Did not finish is taken back, and the clock has run on meanwhile" {
  is_reloaded = each(false, true)
  play(() => {
    yard = drawn(["ann", "bo"])
    tab = yard.open_duel(yard.marshal)
    for button in ["Start the clock", "One more touch", "One more touch"] { tab.click(button) }
    wait(30s)
    tab.click("Did not finish")
    if is_reloaded { tab.reload() }
    wait(5s)
    tab.click(take_back)
    expect entry_form(tab) == ("", "2", true) and tab.has_text(css(".stopwatch"), "Stop at 0:35.")
    wait(25s)
    tab.click("Stop the clock")
    tab.click("Enter run")
    expect yard.sheet().heat.first is some(run)
      and run.score.touches == 2
      and 6_000 <= run.score.time < 6_100
  })
}

test "a stray tap can be taken back whatever is pressed next, and that loses no clock or time" {
  // What's pressed before the tap and after it, 10 seconds apart, and the time that's then entered.
  cases: List<(List<Text>, List<Text>, Int)> = [
    (["Start the clock"], ["Start the clock", "Stop the clock"], 40),
    (["Start the clock", "Stop the clock"], ["One touch fewer"], 10),
    ([], ["Start the clock", "One more touch"], 20),
    ([], ["Start the clock", "Stop the clock"], 10),
  ]

  (before, after, seconds) = each(cases)
  play(() => {
    yard = drawn(["ann", "bo"])
    tab = yard.open_duel(yard.marshal)
    for button in before + ["Did not finish"] + after {
      tab.click(button)
      wait(10s)
    }

    tab.click(take_back)
    if tab.is_visible("Stop the clock") { tab.click("Stop the clock") }
    tab.click("Enter run")
    expect yard.sheet().heat.first is some(run)
      and run.score.touches == 0
      and run.score.time / 100 == seconds
  })
}

test "in a correction, Did not finish has no Undo, and Cancel takes it back" {
  play(() => {
    yard = drawn(["ann", "bo"])
    yard.enter(:first, 1, "60.0")
    (entered, tab) = (yard.sheet(), yard.open_duel(yard.marshal))
    tab.click("Correct")
    tab.click(css("#run-1 button", text: "Did not finish"))
    expect tab.value(css("#run-1 [name=time]")) == "59:59.99" and not tab.is_visible(take_back)
    tab.click("Cancel")
    expect yard.sheet() == entered
    tab.click("Correct")
    expect tab.value(css("#run-1 [name=time]")) == "1:00.00"
    expect tab.value(css("#run-1 input[name=touches]")) == "1"
  })
}

// ## Keeping a run

type Making = typing | counting | timing | stopping | giving_up
type Leaving = reload | back | link | new_tab

test "however a marshal fills in a run, and however they leave, it's there when they come back" {
  (making, leaving) = (each(Making.all), each(Leaving.all))
  play(() => {
    yard = drawn(["ann", "bo"])
    var tab = yard.open_duel(yard.marshal)
    blank = entry_form(tab)
    match making {
      :typing => tab.type("Time", "50")
      :counting => tab.click("One more touch")
      :timing | :stopping => tab.click("Start the clock")
      :giving_up => tab.click("Did not finish")
    }

    wait(20s)
    if making is :stopping { tab.click("Stop the clock") }
    made = entry_form(tab)
    match leaving {
      :reload => tab.reload()
      :back | :link => {
        tab.click("Spring Rodeo")
        if leaving is :back { tab.back() } else { tab.click(css(".pairing a")) }
      }
      :new_tab => {
        tab.close()
        tab = yard.open_duel(yard.marshal)
      }
    }

    expect made != blank and entry_form(tab) == made
  })
}

test "a clock that's started after its truck was renamed outlasts a reload, or a look at the bracket" {
  is_reloaded = each(true, false)
  play(() => {
    yard = drawn(["ann", "bo"])
    yard.drive([(0, "50"), (0, "50")])
    tab = yard.open_duel(yard.marshal)
    rename_trucks(yard, "Toyota", "Linde E20")
    wait(5m)
    for button in ["Start the clock", "One more touch", "One more touch"] { tab.click(button) }
    wait(30s)
    if is_reloaded {
      tab.reload()
    } else {
      tab.click("Spring Rodeo")
      tab.click(css(".pairing a"))
    }

    expect entry_form(tab) == ("", "2", true)
    tab.click("Stop the clock")
    tab.click("Enter run")
    expect yard.sheet().heat.third is some(run)
      and run.score.touches == 2
      and 3_000 <= run.score.time < 3_100
  })
}

// The release of 2027-01-09 stored this on a device, with RODEO and DRIVER in place of the ids. Mo
// had started the clock and counted 2 touches, and then tapped "Did not finish".
const kept_run: Str = embed "samples/kept_run.json"

test "a run that an earlier release kept on the device still opens, even if its truck was renamed" {
  is_renamed = each(false, true)
  play(() => {
    yard = drawn(["ann", "bo"])
    (tab, ann) = (yard.marshal.open_tab("/"), yard.sheet().upper.id)
    draft = kept_run.replace("RODEO", yard.id).replace("DRIVER", ann)
    tab.store(:unsent, "stet-draft/3c85128d-222c-49aa-9132-b09dc7ed099f", draft)
    if is_renamed {
      rename_trucks(yard, "Toyota 8", "Linde")
      old_name = "entry 0 first {ann} Toyota"
      tab.store(:unsent, "draft of {yard.id} 1 {old_name} 8", old_name)
    }

    wait(1m)
    tab.visit("/rodeos/{yard.id}/duels/1")
    tab.reload()
    expect entry_form(tab) == ("59:59.99", "99", false)
    tab.click(take_back)
    expect entry_form(tab) == ("", "2", true)
    tab.click("Stop the clock")
    tab.click("Enter run")
    expect tab.has_text(css("#run-1"), "This run's truck is now called Toyota 8.") == is_renamed
    if is_renamed { tab.click("Enter run") }
    expect yard.sheet().heat.first is some(run)
      and run.score.touches == 2
      and 6_000 <= run.score.time < 6_100
  })
}

const unsaved = "You typed this earlier, and it hasn't been saved."

type Mishap = stray_tap | renaming | reload | look_at_bracket
type Incident = press_clock | count_a_touch | mishap(Mishap)
type Incidents = List<Incident> where it.size <= 8

fn suffer(yard: Yard, tab: BrowserTab, mishap: Mishap, new_name: Text) {
  match mishap {
    :stray_tap => tab.click("Did not finish")
    :renaming => {
      rename_trucks(yard, new_name, "Linde")
      expect shows(tab, "#run-1 .truck", ["A {new_name}"])
    }
    :reload => tab.reload()
    :look_at_bracket => {
      tab.click("Spring Rodeo")
      tab.click(css(".pairing a"))
    }
  }
}

// He takes a stray tap back before his next real one. The only difference that a mishap may make is
// that he's asked to check a truck that was renamed after he began.
test "whatever goes wrong while a run is timed, it's entered as the marshal timed and counted it" (
  incidents: Incidents,
) {
  set_time_limit(5m)
  play(() => {
    yard = drawn(["ann", "bo"])
    tab = yard.open_duel(yard.marshal)
    var touches = 0, started: Moment? = none, taken: Duration? = none, is_given_up = false
    var is_renamed_since_begun = false
    for i, incident in incidents + [Incident.mishap(:reload)] {
      if is_given_up and incident is not :mishap(_) {
        tab.click(take_back)
        is_given_up = false
      }

      match incident {
        :press_clock => {
          tab.click(css(".stopwatch"))
          if started is some(start) { taken = Clock.now() - start }
          started = if started is none { Clock.now() } else { none }
        }
        :count_a_touch => {
          tab.click("One more touch")
          touches += 1
        }
        :mishap(mishap) => {
          suffer(yard, tab, mishap, "Toyota {i}")
          if mishap is :stray_tap { is_given_up = true }
          is_begun = is_given_up or touches > 0 or started is not none or taken is not none
          if mishap is :renaming and is_begun { is_renamed_since_begun = true }
        }
      }

      wait(10s)
    }

    if is_given_up { tab.click(take_back) }
    expect not tab.is_visible(take_back)
    expect tab.value("Cones touched") == "{touches}"
    expect tab.is_visible("Stop the clock") == (started is not none)
    if started is some(start) {
      tab.click("Stop the clock")
      taken = Clock.now() - start
    }

    time = taken else {
      expect tab.value("Time") == ""
      return
    }

    tab.click("Enter run")
    if is_renamed_since_begun {
      expect yard.sheet().heat.first is none
      expect tab.has_text(css("#run-1"), "Check that it's the right one.")
      tab.click("Enter run")
    }

    expect yard.sheet().heat.first is some(run)
      and run.score.touches == touches
      and (run.score.time * 10 - time.ms()).abs() < 500
    tab.reload()
    expect not tab.is_visible(unsaved)
  })
}

test "what a marshal left is only listed, once the run is entered or is on another truck" {
  play(() => {
    yard = drawn(["ann", "bo"])
    tab = yard.open_duel(yard.marshal)
    tab.click("One more touch")
    tab.close()
    is_entered = each(true, false)
    if is_entered { yard.enter(:first, 0, "50") } else { rename_trucks(yard, "Linde", "Toyota") }

    again = yard.open_duel(yard.marshal)
    if is_entered { again.click("Correct") }
    expect again.value(css("#run-1 input[name=touches]")) == "0" and again.is_visible(unsaved)
  })
}

test "nothing is left over from an entry that was saved, or a correction that was canceled" {
  play(() => {
    yard = drawn(["ann", "bo"])
    tab = yard.open_duel(yard.marshal)
    tab.click("Start the clock")
    rename_trucks(yard, "Toyota 8", "Linde")
    wait(20s)
    tab.click("Stop the clock")
    for _ in 0..2 { tab.click(css("#run-1 .primary")) }  // The new name stops the first press.
    tab.click("Correct")
    tab.type(css("#run-1 [name=time]"), "49")
    tab.click("Cancel")
    tab.reload()
    expect yard.sheet().log.size == 1 and not tab.is_visible(unsaved)
  })
}

test "what a marshal typed for one driver isn't kept for the next, after a new draw" {
  play(() => {
    yard = drawn(["ann", "bo"])
    tab = yard.open_duel(yard.marshal)
    tab.type("Time", "50")
    tab.set_network(:offline)
    ann = yard.sheet().upper.id
    yard.boss.send(Server.lineup.undo_draw(lineup.seen_seeding(yard.id)))
    yard.boss.send(Server.lineup.move(yard.id, ann, none))
    lineup.draw(yard.id)
    tab.set_network(:ok)
    expect shows(tab, "#run-1 h3", ["Run 1 bo"], within: 1m)
    expect tab.value("Time") == ""
  })
}

test "swapping the trucks during the first run stops its entry, so nobody drives one truck twice" {
  is_reloaded = each(false, true)
  play(() => {
    yard = drawn(["ann", "bo"])
    tab = yard.open_duel(yard.marshal)
    tab.type("Time", "50")
    rename_trucks(yard, "Linde", "Toyota")
    expect shows(tab, "#run-1 .truck", ["A Linde"])
    if is_reloaded { tab.reload() }
    tab.click("Enter run")
    expect yard.sheet().heat.first is none
    why = if is_reloaded { "truck is now called Linde" } else { "has changed since" }
    expect tab.has_text(css("body"), why) and tab.value("Time") == "50"
  })
}
