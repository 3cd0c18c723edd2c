// The example in README.md, press by press. Change the two together.
import test_tabs { BrowserTab, css, open_tab, role }
import server/scenarios
import ./account { join_by_form, sign_in_by_form }
import ./main { play }
import ./yard { shows }

with scenarios, test_tabs

fn newcomer(name: Str) -> BrowserTab {
  tab = open_tab("/", browser: name)
  join_by_form(tab, name)
  tab
}

fn drive(marshal: BrowserTab, driver: BrowserTab, time: Str, touches: Str) {
  expect shows(marshal, ".entering .primary", ["Enter run"])
  marshal.type("Time", time)
  marshal.type("Cones touched", touches)
  marshal.click("Enter run")
  expect shows(driver, ".run .primary", ["Accept"])
  driver.click("Accept")
}

test "the README's example goes from an empty server to a declared champion" {
  play(() => {
    (mo, ann, bo) = (newcomer("Mo"), newcomer("Ann"), newcomer("Bo"))
    you = open_tab("/", browser: "you")
    sign_in_by_form(you, "admin", "a-password")
    for button in ["People", "Change Mo@example.com", "Make marshal", "Rodeos", "New rodeo"] {
      you.click(button)
    }

    you.type("Name", "Dock Day")
    you.type("Day", "2027-03-01")
    you.type("Truck A", "Toyota")
    you.type("Truck B", "Linde")
    you.click("Create rodeo")
    for name in ["Ann", "Bo"] {
      you.type("Add a driver", name)
      you.click(role(:option))
    }

    you.click("Make the draw")
    for tab in [copy mo, copy ann, copy bo] {
      expect shows(tab, ".agenda h3", ["Ann v Bo"])
      tab.click("Ann v Bo")
    }

    drive(mo, ann, "60.0", "1")
    drive(mo, bo, "70.0", "0")
    drive(mo, ann, "62.0", "0")
    expect shows(bo, ".verdict h2, .verdict li", [
      "To win, you need",
      "A clean run, in any time",
      "1 touch, in 0:51.99 or quicker",
    ])

    drive(mo, bo, "75.0", "0")
    expect bo.texts(css(".verdict > *"))
      == ["Bo is the provisional champion", "Bo wins on touches, 0 to 1, despite the slower time."]
    for button in ["Rodeos", "Ann v Bo", "Declare the result official", "Declare it"] {
      you.click(button)
    }

    expect shows(bo, ".verdict h2", ["Bo is the champion"])
  })
}
