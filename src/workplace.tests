import test_tabs { role }
import zone
import server/scenarios { TestClient, hour, move_clock }
import ../share/periods { march, on }
import ./main { play }
import ./office {
  Office, approval, asks, books, canceling, hired, office, sets_time_zone, signed_in,
}
import ./summaries
import ./requests

with scenarios

test "a manager chooses the time zone from those that exist" with test_tabs {
  play(() => {
    manager = signed_in("manager")
    tab = manager.open_tab("/account")
    tab.type("Time zone", "new yor")
    tab.click(role(:option, "America/New_York"))
    tab.click("Save time zone")
    expect manager.send(Server.workplace.time_zones()).chosen == "America/New_York"
    tab.type("Time zone", "Atlantis")
    tab.click("Save time zone")
    expect tab.is_visible("Choose a time zone from the list.")
  })
}

test "an employee can't set the time zone" with test_tabs {
  play(() => {
    ann = hired("Ann").client
    expect not ann.open_tab("/account").is_visible("Save time zone")
    expect sets_time_zone(ann, "Asia/Tokyo") fails e and e.kind is :forbidden
  })
}

test "a new time zone doesn't reopen leave that has begun, or a request that has expired" {
  play(() => {
    Office { manager, bo, di, .. } = office()
    sets_time_zone(manager, "Asia/Tokyo")
    (expired, begun) = (asks(bo, march(1, 5)), books(manager, di, march(2, 5)))
    move_clock(hour * 14)  // It's 08:00 on March 2 in Tokyo, and 23:00 on March 1 in UTC.

    going_back = Server.workplace.set_time_zone(Edit.of("Asia/Tokyo", "UTC"))
    expect manager.send(going_back) fails e
      and e.message == "That would turn the date back. Try once it's Tue, Mar 2 there."
    expect manager.send(approval(expired)) fails e and e.message.contains("expired")
    expect di.client.send(canceling(begun)) fails e and e.message.contains("already begun")
    move_clock(hour)
    expect manager.send(going_back) == "UTC"
  })
}

test "a zone that's a whole day behind is reached by way of one in between" {
  play(() => {
    (manager, ann) = (signed_in("manager"), hired("Ann"))
    sets_time_zone(manager, "Pacific/Kiritimati")
    _ = asks(ann, march(8, 8))
    expect sets_time_zone(manager, "Pacific/Honolulu", from: "Pacific/Kiritimati") fails e
      and e.message == "That would turn the date back. Choose a zone in between first, such as UTC."

    sets_time_zone(manager, "UTC", from: "Pacific/Kiritimati")
    expect sets_time_zone(manager, "Pacific/Honolulu") fails e
      and e.message == "That would turn the date back. Try once it's Mon, Mar 1 there."
    move_clock(hour)
    sets_time_zone(manager, "Pacific/Honolulu")
  })
}

// Chooses a zone, and if that's refused, does what the refusal says.
fn follow_advice(manager: TestClient, from: Str, to: Str) {
  max_depth 2

  _ = sets_time_zone(manager, to, from) catch refusal {
    if refusal.message.ends_with("Choose a zone in between first, such as UTC.") {
      expect is_a_day_behind(from, to)
      follow_advice(manager, from, "UTC")
      follow_advice(manager, "UTC", to)
    } else {
      named = wall_clock(from).date
      expect refusal.message.ends_with("Try once it's {wording.day(named)} there.")
      while wall_clock(to).date < named { move_clock(15m) }
      sets_time_zone(manager, to, from)
    }
  }
}

fn wall_clock(name: Str) -> zone.LocalTime { (tzdata.load(name) else never).to_local(Clock.now()) }

fn is_a_day_behind(from: Str, to: Str) -> Bool {
  (here, there) = (wall_clock(from), wall_clock(to))
  (there.date.plus_days(1) else never, there.time) <= (here.date, here.time)
}

// In March these zones are from 21½ to 26 hours apart.
test "doing what a refusal says always reaches the zone" {
  from = each("Etc/GMT-12", "Pacific/Auckland", "Pacific/Chatham", "Pacific/Kiritimati")
  to = each("Pacific/Marquesas", "Pacific/Honolulu", "Pacific/Pago_Pago", "Etc/GMT+12")
  play(() => {
    manager = signed_in("manager")
    sets_time_zone(manager, from)
    _ = manager.send(Server.requests.ask(march(8, 8), false, ""))
    move_clock(hour * each(0, 2, 12))
    follow_advice(manager, from, to)
    expect manager.send(Server.workplace.time_zones()).chosen == to
  })
}

test "a new workplace can choose a time zone in which it's still yesterday" {
  play(() => {
    manager = signed_in("manager")
    sets_time_zone(manager, "Pacific/Honolulu")
    expect manager.send(Server.summaries.mine()).today == on(2, 28)
  })
}
