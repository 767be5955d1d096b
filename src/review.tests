import calls { Seen }
import test_tabs { BrowserTab, css }
import server/scenarios {
  TestClient, becomes_true, checkpoint, day, hour, kill, move_clock, start, wait,
}
import ../share/periods { march, on }
import ./decisions
import ./inbox
import ./main { play }
import ./office {
  Office, add_team, approval, asks, books, cancels, closes, counts, days_left, declines, front_desk,
  hired, mail_to, no_working_day, office, putting_back, signed_in, turned_down, works,
}
import ./requests { Terms }

with scenarios

test "a manager sees who would be left and whose request would lose out, and approves"
    with test_tabs {
  play(() => {
    Office { manager, ann, bo, cy, di } = office()
    _ = books(manager, di, march(15, 15))
    _ = (asks(bo, march(11, 12)), asks(cy, march(12, 12)))
    tab = manager.open_tab("/requests/{asks(ann, march(9, 11)).id}")
    expect tab.is_visible("Ann · Tue to Thu · 3 days")
    expect tab.is_visible("Costs 3 days in 2027, which leaves 17.")
    expect counts(tab, 1) == "32223 33333 33333" and counts(tab, 2) == "21112 12222 22222"
    expect tab.texts(css(".thinnest dd")) == [
      "Down to 2, and needs 2",
      "Tue, Mar 9: Bo and Cy",
      "Down to 1, and needs 1",
      "Tue, Mar 9: Di",
    ]
    expect tab.texts(css(".rival a")) == ["Bo's request for Mar 11–12, 2027"]
    expect not tab.is_visible("Withdraw")

    tab.click("Approve")
    expect tab.texts(css(".history strong")) == ["Ann asked", "Manager approved it"]
    expect counts(tab, 1) == "32223 33333 33333"
  })
}

test "a manager declines a request that doesn't pass, with dates that would" with test_tabs {
  play(() => {
    Office { manager, ann, di, .. } = office()
    address = "/requests/{asks(ann, march(8, 12)).id}"
    _ = books(manager, di, march(10, 10))
    tab = manager.open_tab(address)
    expect tab.is_disabled("Approve") and tab.is_visible("Wed, Mar 10: Nobody")
    expect tab.texts(css(".count.short")) == ["0"]
    tab.click("Mar 15–19, 2027")
    tab.click("Decline it")
    expect ann.client.open_tab(address).texts(css("q"))
      == ["Could you take Mar 15–19, 2027 instead?"]
  })
}

test "Approve on an old screen is refused, and names the team" with test_tabs {
  play(() => {
    Office { manager, ann, bo, .. } = office()
    (anns, bos) = (asks(ann, march(8, 12)), asks(bo, march(12, 12)))
    tab = manager.open_tab("/requests/{anns.id}")
    tab.set_network(:late_request(2s), only: "/_calls/decisions/approve")
    tab.click("Approve")
    manager.send(approval(bos))
    expect becomes_true(
      10s,
      () => tab.texts(css("[role=alert]"))
        .any(it => it.contains("Front desk would be short on Mar 12.")),
    )
    expect manager.send(Server.review.show_to_manager(anns.id)).summary.stage is :waiting
  })
}

test "Approve is stopped once if the dates change while the manager looks" with test_tabs {
  play(() => {
    Office { manager, ann, .. } = office()
    seen = asks(ann, march(8, 8))
    tab = manager.open_tab("/requests/{seen.id}")
    tab.hide()
    ann.client.send(Server.requests.move_to(Seen.of(seen), march(8, 26)))
    tab.show()
    tab.click("Approve")
    expect tab.has_text(css("body"), "changed since") and tab.is_visible("Waiting")
    tab.click("Approve")
    expect tab.is_visible("Approved")
  })
}

test "an employee moves a request that has lost its cover, and then withdraws it" with test_tabs {
  play(() => {
    Office { manager, ann, bo, cy, .. } = office()
    seen = asks(ann, march(8, 12))
    _ = (books(manager, bo, march(10, 10)), asks(cy, march(15, 19)))
    tab = ann.client.open_tab("/requests/{seen.id}")
    tab.click("Mar 15–19, 2027")
    tab.click("Move request")
    expect tab.texts(css("h1")) == ["Mar 15–19, 2027"]
      and tab.is_visible("Every team keeps its minimum.")
    expect not tab.is_visible("Approve") and tab.count(css(".rival")) == 0
    tab.click("Withdraw")
    tab.click("Withdraw it")
    expect tab.is_visible("Withdrawn")
    expect tab.texts(css(".history strong")) == ["Ann asked", "Ann moved it", "Ann withdrew it"]
  })
}

test "an employee cancels future leave, but isn't offered that once it has begun" with test_tabs {
  play(() => {
    Office { manager, ann, .. } = office()
    (begun, _) = (books(manager, ann, march(2, 3)), books(manager, ann, march(11, 15)))
    move_clock(day)
    tab = ann.client.open_tab("/requests/{begun.id}")
    expect tab.is_visible("Away now") and not tab.is_visible("Cancel leave")
    for target in ["My leave", "Mar 11–15, 2027", "Cancel leave"] { tab.click(target) }
    expect tab.is_visible("The allowance gets 3 days back.")
    for target in ["Cancel it", "My leave"] { tab.click(target) }
    expect tab.is_visible("18 days left of 20 in 2027")
  })
}

test "a teammate can't open someone else's request" with test_tabs {
  play(() => {
    Office { ann, bo, .. } = office()
    tab = bo.client.open_tab("/requests/{asks(ann, march(8, 12)).id}")
    expect tab.is_visible("There's no such request.")
  })
}

test "a manager is shown nothing of a request until its warnings have come too" with test_tabs {
  play(() => {
    Office { manager, ann, .. } = office()
    anns = asks(ann, march(8, 12))
    expect ann.client.send(Server.review.show_to_manager(anns.id)) fails e and e.kind is :forbidden

    tab = manager.open_tab("/requests/unknown")
    expect tab.is_visible("There's no such request.")
    tab.click("Requests 1")
    tab.set_network(:late_request(2s), only: "/_calls/review/show_to_manager")
    tab.click("Review Ann, Mar 8–12, 2027")
    expect tab.address() == "/requests/{anns.id}" and tab.count(css(".verdict")) == 0
    expect becomes_true(10s, () => tab.is_visible("Approve"))
  })
}

test "a long request's chart has all of its weeks, and its thinnest day is one of its own"
    with test_tabs {
  play(() => {
    Office { manager, ann, bo, cy, di } = office()
    _ = add_team(manager, "Key holders", 1, [ann.id, bo.id, cy.id, di.id])
    _ = (books(manager, cy, march(24, 24)), books(manager, di, march(24, 24)))
    tab = manager.open_tab("/requests/{asks(bo, march(5, 22)).id}")
    expect counts(tab, 2) == "44443 33333 33333 34244"
    expect tab.texts(css(".thinnest dd"))[2..]
      == ["Down to 3, and needs 1", "Fri, Mar 5: Ann, Cy and Di"]
  })
}

test "those who would be left are the ones at work, on a day that the owner would have worked"
    with test_tabs {
  play(() => {
    Office { manager, ann, bo, cy, di } = office()
    _ = add_team(manager, "Key holders", 1, [ann.id, bo.id, cy.id, di.id])
    works(manager, bo, "1234")
    works(manager, cy, "123")
    works(manager, di, "1235")
    _ = closes(manager, "Refit", march(15, 15))
    tab = manager.open_tab("/requests/{asks(di, march(10, 16)).id}")
    expect tab.texts(css(".thinnest dd"))[2..] == ["Down to 1, and needs 1", "Fri, Mar 12: Ann"]
    expect tab.count(css("tbody:nth-of-type(2) .bar.proposed")) == 3

    works(manager, di, "123")
    tab.reload()
    expect tab.texts(css(".thinnest dd"))[2..]
      == ["Down to 3, and needs 1", "Wed, Mar 10: Ann, Bo and Cy"]
    works(manager, di, "4")
    _ = closes(manager, "Training", march(11, 11))
    tab.reload()
    expect tab.texts(css(".verdict p")) == [no_working_day] and tab.count(css(".thinnest dd")) == 0
    expect tab.is_visible("Di · Wed to Tue · 0 days") and tab.is_disabled("Approve")
  })
}

test "a request isn't a rival if it has no cover anyway, or if the team can spare both" {
  play(() => {
    Office { manager, ann, bo, cy, di } = office()
    _ = add_team(manager, "Key holders", 2, [ann.id, bo.id, cy.id, di.id])
    _ = books(manager, ann, march(12, 12))
    _ = (asks(cy, march(9, 12), despite_cover: true), asks(di, march(8, 9)))
    expect manager.send(Server.review.show_to_manager(asks(bo, march(8, 9)).id)).rivals == []
  })
}

fn rival_names(manager: TestClient, terms: Terms) -> List<Text> {
  manager.send(Server.review.show_to_manager(terms.id)).rivals.map(it => it.name)
}

test "a request is a rival only on a day that both people work" {
  play(() => {
    (manager, ann, bo, cy) = (signed_in("manager"), hired("Ann"), hired("Bo"), hired("Cy"))
    _ = add_team(manager, "Front desk", 1, [ann.id, bo.id, cy.id])
    (anns, _) = (asks(ann, march(11, 15)), asks(bo, march(8, 11)))
    expect rival_names(manager, anns) == []
    works(manager, cy, "1235")
    expect rival_names(manager, anns) == ["Bo"]

    match each("owner", "rival", "closed") {
      "owner" => works(manager, ann, "15")
      "rival" => works(manager, bo, "123")
      else => { _ = closes(manager, "Refit", march(11, 11)) }
    }

    expect rival_names(manager, anns) == []
  })
}

type Seat = Int where 0 <= it <= 3
type Weekday = Int where 8 <= it <= 12
type Spare = Int where 1 <= it <= 2
data Wish { a: Weekday, b: Weekday }

test "the rivals are the requests that approval takes the cover from" (
  wishes: [Wish; 4],
  spare: Spare,
  first: Seat,
) {
  play(() => {
    Office { manager, ann, bo, cy, di } = office()
    staff = [ann, bo, cy, di]
    _ = add_team(manager, "Key holders", 4 - spare, staff.map(it => it.id))
    asked = List.filled_by(4, i => {
      asks(staff[i], Period.between(on(3, wishes[i].a), on(3, wishes[i].b)))
    })

    for turn in 0..4 {
      terms = asked[(first + turn) % 4]
      passing = manager.send(Server.inbox.waiting()).filter(it => it.summary.problems.is_empty())
      item = passing.first_where(it => it.summary.id == terms.id) else continue
      expect manager.send(Server.review.show_to_manager(terms.id)).rivals == item.rivals

      manager.send(approval(terms))
      ruled_out = manager.send(Server.inbox.waiting())
        .filter(it => not it.summary.problems.is_empty())
        .map(it => it.summary.id)
        .filter(id => passing.any(it => it.summary.id == id))
      expect item.rivals.map(rival => rival.id) == ruled_out
    }
  })
}

// ## Putting leave back

const put_back_mail = "Ann put back the leave for Mar 15–19, 2027"

fn history(tab: BrowserTab) -> List<Text> { tab.texts(css(".history strong")) }

fn cancel_in(tab: BrowserTab) {
  for target in ["Cancel leave", "Cancel it"] { tab.click(target) }
}

// An open screen follows changes. So this holds up a press, which then comes from an old screen.
fn press_late(client: TestClient, terms: Terms) -> BrowserTab {
  tab = client.open_tab("/requests/{terms.id}")
  tab.set_network(:late_request(5s), only: "/_calls/decisions/put_back")
  tab.click("Put it back")
  tab.set_network(:ok)
  tab
}

fn is_told(tab: BrowserTab, why: Str) -> Bool {
  becomes_true(10s, () => tab.texts(css("[role=alert]")) == ["{why} Dismiss"])
}

test "an employee puts back the leave that they canceled, and the manager is only told"
    with test_tabs {
  play(() => {
    Office { manager, ann, bo, .. } = front_desk()
    asked = ann.client.send(Server.requests.ask(march(15, 19), false, "Skiing"))
    manager.send(approval(asked))
    _ = cancels(ann.client, Terms { ..asked, status: :approved })
    wait(20s)
    (tab, since) = (ann.client.open_tab("/"), checkpoint())
    expect tab.is_visible("20 days left of 20 in 2027")
    for target in ["Past and canceled (1)", "Mar 15–19, 2027", "Put it back"] { tab.click(target) }
    expect history(tab)
      == ["Ann asked", "Manager approved it", "Ann canceled it", "Ann put it back"]
    expect tab.is_visible("Cancel leave") and not tab.is_visible("Put it back")

    tab.click("My leave")
    expect tab.texts(css(".upcoming .badge")) == ["Approved"] and tab.count(css(".earlier")) == 0
    expect tab.texts(css(".upcoming .about")) == ["5 days · Skiing"]
    expect tab.is_visible("15 days left of 20 in 2027")
    wall = bo.client.open_tab("/calendar")
    expect wall.texts(css(".bar")) == [15, 16, 17, 18, 19].map(it => "Ann is away on Mar {it}")
    expect mail_to(since, "manager") == [put_back_mail] and mail_to(since, "ann") == []
    expect manager.send(Server.inbox.waiting()) == []
  })
}

test "leave that a manager canceled has the button only for a manager" with test_tabs {
  play(() => {
    Office { manager, ann, .. } = front_desk()
    seen = cancels(manager, books(manager, ann, march(15, 19)))
    anns = ann.client.open_tab("/requests/{seen.id}")
    expect anns.is_visible("Canceled") and not anns.is_visible("Put it back")
    expect ann.client.send(putting_back(seen)) fails e and e.kind is :forbidden
    wait(20s)

    (tab, since) = (manager.open_tab("/requests/{seen.id}"), checkpoint())
    tab.click("Put it back")
    expect history(tab)[2..] == ["Manager canceled it", "Manager put it back"]
    expect mail_to(since, "ann") == ["Manager put back the leave for Mar 15–19, 2027"]
    expect days_left(manager, ann).0 == 15
  })
}

test "an old screen doesn't put back what a manager has canceled since" with test_tabs {
  play(() => {
    Office { manager, ann, bo, .. } = front_desk()
    seen = cancels(ann.client, books(manager, ann, march(15, 19)))
    expect bo.client.send(putting_back(seen)) fails e and e.message == "There's no such request."
    tab = manager.open_tab("/requests/{seen.id}")
    anns = press_late(ann.client, seen)
    tab.click("Put it back")
    cancel_in(tab)
    expect is_told(anns, "A manager canceled this leave, so only a manager can put it back.")
    wait(10s)  // The page sent the press again, and the first is still on its way.
    expect days_left(manager, ann).0 == 20
  })
}

test "the button is still offered after a manager's no, and says who can use it" with test_tabs {
  play(() => {
    Office { manager, ann, .. } = front_desk()
    seen = cancels(ann.client, books(manager, ann, march(15, 19)))
    declines(manager, asks(ann, march(15, 19)))
    tab = ann.client.open_tab("/requests/{seen.id}")
    tab.click("Put it back")
    expect is_told(tab, turned_down)
    expect tab.is_visible("Canceled") and tab.is_enabled("Put it back")
  })
}

test "leave can be put back for 7 days of 24 hours, even after a restart" with test_tabs {
  play(() => {
    Office { manager, ann, .. } = front_desk()
    seen = cancels(ann.client, books(manager, ann, march(15, 19)))
    kill()
    start([])
    move_clock(day * 7 - hour)
    tabs = [ann.client, manager].map(client => client.open_tab("/requests/{seen.id}"))
    expect tabs.all(tab => tab.is_visible("Put it back"))
    if each(true, false) {
      tabs[0].click("Put it back")
      expect days_left(manager, ann).0 == 15
      return
    }

    move_clock(hour * 2)
    too_late = "It's too late to put this back, since it was canceled over 7 days ago."
    tabs[0].click("Put it back")
    expect is_told(tabs[0], too_late)
    expect manager.send(putting_back(seen)) fails e and e.message == too_late
    for tab in tabs {
      tab.reload()
      expect tab.is_visible("Canceled") and not tab.is_visible("Put it back")
    }

    expect days_left(manager, ann).0 == 20
  })
}

test "two tabs put leave back once, and it can be canceled and put back again" with test_tabs {
  play(() => {
    Office { manager, ann, .. } = front_desk()
    seen = cancels(ann.client, books(manager, ann, march(15, 19)))
    wait(20s)
    (first, since) = (ann.client.open_tab("/requests/{seen.id}"), checkpoint())
    second = press_late(ann.client, seen)
    first.click("Put it back")
    expect is_told(second, "This leave is already approved.")
    expect mail_to(since, "manager") == [put_back_mail] and days_left(manager, ann).0 == 15
    expect history(first)[2..] == ["Ann canceled it", "Ann put it back"]

    cancel_in(first)
    expect days_left(manager, ann).0 == 20
    first.click("Put it back")
    expect days_left(manager, ann).0 == 15
    expect history(first)[3..] == ["Ann put it back", "Ann canceled it", "Ann put it back"]
  })
}

test "leave comes back with its dates, at what they cost now" with test_tabs {
  play(() => {
    Office { manager, ann, .. } = front_desk()
    seen = cancels(ann.client, books(manager, ann, march(15, 19)))
    (closed, cost) = each((march(17, 17), 4), (march(15, 16), 3))
    _ = closes(manager, "Refit", closed)
    tab = ann.client.open_tab("/requests/{seen.id}")
    tab.click("Put it back")
    expect tab.texts(css("h1")) == ["Mar 15–19, 2027"] and tab.is_visible("Approved")
    expect tab.is_visible("Ann · Mon to Fri · {cost} days")
    expect days_left(manager, ann).0 == 20 - cost
  })
}

test "the screen says why leave can't be put back, and the button works once it can"
    with test_tabs {
  play(() => {
    Office { manager, ann, bo, .. } = front_desk()
    seen = cancels(ann.client, books(manager, ann, march(15, 19)))
    bos = books(manager, bo, march(17, 17))
    tab = ann.client.open_tab("/requests/{seen.id}")
    tab.click("Put it back")
    expect is_told(tab, "Front desk would be short on Mar 17. It needs 2, and would be down to 1.")
    expect tab.is_visible("Canceled") and history(tab).size == 3
    _ = cancels(bo.client, bos)
    tab.click("Put it back")
    expect tab.is_visible("Approved")
  })
}

test "a request that's withdrawn, declined, expired or waiting can't be put back" with test_tabs {
  play(() => {
    Office { manager, ann, bo, cy, di } = front_desk()
    bos = asks(bo, Period.between(on(4, 5), on(4, 5)))
    cys = asks(cy, Period.between(on(4, 6), on(4, 6)))
    bo.client.send(Server.requests.withdraw(Seen.of(bos)))
    manager.send(Server.decisions.decline(Seen.of(cys), ""))
    (dis, anns) = (asks(di, march(1, 2)), asks(ann, march(15, 19)))
    move_clock(day)
    for (owner, terms, badge) in [
      (bo, bos, "Withdrawn"),
      (cy, cys, "Declined"),
      (di, dis, "Expired"),
      (ann, anns, "Waiting"),
    ] {
      for client in [owner.client, manager] {
        tab = client.open_tab("/requests/{terms.id}")
        expect tab.is_visible(badge) and not tab.is_visible("Put it back")
        expect client.send(putting_back(Terms { ..terms, status: :canceled })) fails e
          and e.message == "Only canceled leave can be put back."
      }
    }
  })
}
