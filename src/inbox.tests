import test_tabs { css }
import server/scenarios { becomes_true, day, move_clock }
import ../share/periods { march, new_year, on }
import ./closures
import ./main { play }
import ./office {
  Office, add_team, approval, asks, books, closes, closes_easter, front_desk, hired, no_working_day,
  office, signed_in, works,
}
import ./people

with scenarios

test "the soonest request is first, and approving one marks those that it rules out"
    with test_tabs {
  play(() => {
    Office { manager, ann, bo, cy, di } = office()
    _ = (
      asks(di, march(22, 22)),
      asks(bo, march(12, 16)),
      asks(ann, march(8, 12)),
      asks(cy, march(1, 3)),
    )
    move_clock(day)
    tab = manager.open_tab("/requests")
    expect tab.texts(css(".inbox strong")) == ["Ann", "Bo", "Di"]
      and tab.texts(css("nav .badge")) == ["3"]
    expect tab.texts(css(".inbox small"))[1] == "Mar 12–16, 2027 · 3 days"
    expect tab.texts(css(".rival a"))
      == ["Bo's request for Mar 12–16, 2027", "Ann's request for Mar 8–12, 2027"]

    tab.click("Approve Ann, Mar 8–12, 2027")
    expect tab.is_visible("Ann's leave is approved.") and tab.texts(css("nav .badge")) == ["2"]
    expect tab.texts(css(".inbox .finding")) == [
      "Front desk would be short on Mar 12. It needs 2, and would be down to 1.",
      "Every team keeps its minimum.",
    ]
    expect tab.is_disabled("Approve Bo, Mar 12–16, 2027") and tab.count(css(".gaps")) == 0
  })
}

test "the inbox names three rivals and counts the rest, and the request's screen names them all"
    with test_tabs {
  play(() => {
    manager = signed_in("manager")
    staff = ["Ann", "Bo", "Cy", "Di", "Ed", "Flo"].map(name => hired(name))
    _ = add_team(manager, "Front desk", 5, staff.map(person => person.id))
    for person in staff { _ = asks(person, march(8, 8)) }

    tab = manager.open_tab("/requests")
    expect tab.texts(css(".inbox li:first-child .rival a"))
      == ["Bo", "Cy", "Di"].map(name => "{name}'s request for Mar 8, 2027")
    expect tab.has_text(css(".inbox li:first-child"), "The same goes for 2 more requests.")
    tab.click("Review Ann, Mar 8, 2027")
    expect tab.count(css(".rival")) == 5
  })
}

test "a manager is shown the gaps that changes to teams have opened" with test_tabs {
  play(() => {
    Office { manager, bo, cy, di, .. } = office()
    _ = books(manager, bo, march(11, 16))
    _ = add_team(manager, "Key holders", 2, [cy.id, di.id])
    manager.send(Server.people.set_has_left(cy.id, true))
    tab = manager.open_tab("/requests")
    expect tab.is_visible("Nothing to answer")
    tab.click(each("Requests", "Teams"))
    expect tab.texts(css(".gaps .finding")) == [
      "Front desk is short on Mar 11–16, 2027.",
      "Key holders is short every day. It needs 2, and has only 1.",
    ]
  })
}

test "weeks that leave a team short are saved, and the inbox names the first five stretches"
    with test_tabs {
  play(() => {
    Office { manager, bo, cy, .. } = front_desk()
    works(manager, cy, "123")
    works(manager, bo, "1234")
    _ = asks(cy, march(8, 17))
    tab = manager.open_tab("/requests")
    fridays = "Mar 5, 2027, Mar 12, 2027, Mar 19, 2027, Mar 26, 2027 and Apr 2, 2027"
    expect tab.texts(css(".gaps .finding"))
      == ["Front desk is short on {fridays}. The same goes for 91 more stretches."]

    expect tab.texts(css(".inbox .finding")) == ["Every team keeps its minimum."]
    tab.click("Approve Cy, Mar 8–17, 2027")
    expect tab.is_visible("Cy's leave is approved.")

    works(manager, bo, "12345", on(4, 9))
    expect manager.send(Server.inbox.gaps()) == ["Front desk is short on {fridays}."]
    works(manager, bo, "1234")
    works(manager, bo, "12345", on(4, 10))
    expect manager.send(Server.inbox.gaps())[0].ends_with("The same goes for 1 more stretch.")
  })
}

test "a closed day is never short, and splits a stretch until the closure is removed" {
  play(() => {
    Office { manager, ann, bo, .. } = front_desk()
    _ = books(manager, ann, march(22, 31))
    _ = add_team(manager, "Keys", 2, [ann.id, bo.id])
    easter = closes_easter(manager)
    expect manager.send(Server.inbox.gaps())
      == ["Keys is short on Mar 22–25, 2027 and Mar 30–31, 2027."]
    manager.send(Server.closures.remove(easter))
    expect manager.send(Server.inbox.gaps()) == ["Keys is short on Mar 22–31, 2027."]
  })
}

test "an old screen can't approve leave that a week has left short, or that has no working day"
    with test_tabs {
  play(() => {
    Office { manager, ann, bo, .. } = front_desk()
    anns = asks(ann, march(12, 12))
    tab = manager.open_tab("/requests")
    expect tab.texts(css(".inbox .finding")) == ["Every team keeps its minimum."]
    tab.set_network(:late_request(2s), only: "/_calls/decisions/approve")
    tab.click("Approve Ann, Mar 12, 2027")
    works(manager, bo, "1234")
    short = "Front desk would be short on Mar 12. It needs 2, and would be down to 1."
    expect becomes_true(10s, () => tab.texts(css("[role=alert]")).any(it => it.contains(short)))

    _ = closes(manager, "Training", march(12, 12))
    tab.reload()
    expect tab.texts(css(".inbox small")) == ["Mar 12, 2027 · 0 days"]
    expect tab.texts(css(".inbox .finding")) == [no_working_day] and tab.count(css(".gaps")) == 0
    expect tab.is_disabled("Approve Ann, Mar 12, 2027")
    expect manager.send(approval(anns)) fails e and e.message == no_working_day
  })
}

test "the record has each year's requests, with the days that fall in that year" with test_tabs {
  play(() => {
    Office { manager, ann, bo, .. } = office()
    _ = (asks(bo, march(5, 10)), books(manager, ann, new_year))
    tab = manager.open_tab("/requests")
    tab.click("All requests")
    expect tab.texts(css("tbody td:not(:last-child)")) == [
      "Ann ann@example.com",
      "Dec 30, 2027 – Jan 5, 2028",
      "2",
      "Approved",
      "Bo bo@example.com",
      "Mar 5–10, 2027",
      "4",
      "Waiting",
    ]
    tab.click("Next year")
    expect tab.texts(css("tbody td:nth-child(3)")) == ["3"]
  })
}

test "an employee has no links to a manager's screens, and is refused them" with test_tabs {
  play(() => {
    tab = office().ann.client.open_tab("/")
    expect tab.texts(css("nav a")) == ["My leave", "Who's away"]
    for address in ["/requests", "/teams", "/people"] {
      tab.visit(address)
      expect tab.is_visible("You don't have permission to do that.")
    }
  })
}
