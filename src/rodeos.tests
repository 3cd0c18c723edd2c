import test_tabs { css }
import time
import server/scenarios
import ./account { joined, signed_in }
import ./main { play }

// Scenes start on 2027-03-01.
pub fn details(name: Str = "Spring Rodeo", day: Str = "2027-03-05") -> Details {
  Details { name, day: time.Date.parse(day) else never, truck_a: "Toyota", truck_b: "Linde" }
}

test "rodeos are listed with the latest first" with scenarios, test_tabs {
  play(() => {
    (boss, ann) = (signed_in("admin"), joined("ann"))
    for (name, day) in [("May", "2027-05-01"), ("June", "2027-06-01"), ("April", "2027-04-01")] {
      _ = boss.send(Server.rodeos.create(details(name, day)))
    }

    expect ann.open_tab("/").texts(css("li h3")) == ["June", "May", "April"]
    expect ann.send(Server.rodeos.create(details())) fails e and e.kind is :forbidden
  })
}
