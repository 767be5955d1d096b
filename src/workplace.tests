import test_tabs { role }
import server/scenarios { TestClient }
import ./account { signed_in }
import ./main { play }
import ./people { invited }

with scenarios

pub fn move_to(manager: TestClient, zone: Str) {
  _ = manager.send(Server.workplace.set_time_zone(Edit.of("UTC", zone)))
}

test "a manager chooses the time zone from those that exist" with test_tabs {
  play(() => {
    manager = signed_in("manager")
    tab = manager.open_tab("/account")
    tab.type("Time zone", "new yor")
    tab.click(role(:option, "America/New_York"))
    tab.click("Save time zone")
    expect manager.send(Server.workplace.time_zones()).chosen == "America/New_York"
    tab.type("Time zone", "Atlantis")
    tab.click("Save time zone")
    expect tab.is_visible("Choose a time zone from the list.")
  })
}

test "an employee can't set the time zone" with test_tabs {
  play(() => {
    ann = invited("Ann").client
    expect not ann.open_tab("/account").is_visible("Save time zone")
    expect move_to(ann, "Asia/Tokyo") fails e and e.kind is :forbidden
  })
}
