import calls { Seen }
import test_tabs { css }
import server/scenarios { TestClient, becomes_true, day, move_clock }
import ../share/periods { march, on }
import ./account { signed_in }
import ./chart { counts }
import ./closures { closes, no_working_day }
import ./inbox
import ./main { play }
import ./office { Office, approval, asks, books, office }
import ./people { invited }
import ./requests { Terms }
import ./schedules { works }
import ./teams { add_team }

with scenarios

test "a manager sees who would be left and whose request would lose out, and approves"
    with test_tabs {
  play(() => {
    Office { manager, ann, bo, cy, di } = office()
    _ = books(manager, di, march(15, 15))
    _ = (asks(bo, march(11, 12)), asks(cy, march(12, 12)))
    tab = manager.open_tab("/requests/{asks(ann, march(9, 11)).id}")
    expect tab.is_visible("Ann · Tue to Thu · 3 days")
    expect tab.is_visible("Costs 3 days in 2027, which leaves 17.")
    expect counts(tab, 1) == "32223 33333 33333" and counts(tab, 2) == "21112 12222 22222"
    expect tab.texts(css(".thinnest dd")) == [
      "Down to 2, and needs 2",
      "Tue, Mar 9: Bo and Cy",
      "Down to 1, and needs 1",
      "Tue, Mar 9: Di",
    ]
    expect tab.texts(css(".rival a")) == ["Bo's request for Mar 11–12, 2027"]
    expect not tab.is_visible("Withdraw")

    tab.click("Approve")
    expect tab.texts(css(".history strong")) == ["Ann asked", "Manager approved it"]
    expect counts(tab, 1) == "32223 33333 33333"
  })
}

test "a manager declines a request that doesn't pass, with dates that would" with test_tabs {
  play(() => {
    Office { manager, ann, di, .. } = office()
    address = "/requests/{asks(ann, march(8, 12)).id}"
    _ = books(manager, di, march(10, 10))
    tab = manager.open_tab(address)
    expect tab.is_disabled("Approve") and tab.is_visible("Wed, Mar 10: Nobody")
    expect tab.texts(css(".count.short")) == ["0"]
    tab.click("Mar 15–19, 2027")
    tab.click("Decline it")
    expect ann.client.open_tab(address).texts(css("q"))
      == ["Could you take Mar 15–19, 2027 instead?"]
  })
}

test "Approve on an old screen is refused, and names the team" with test_tabs {
  play(() => {
    Office { manager, ann, bo, .. } = office()
    (anns, bos) = (asks(ann, march(8, 12)), asks(bo, march(12, 12)))
    tab = manager.open_tab("/requests/{anns.id}")
    tab.set_network(:late_request(2s), only: "/_calls/decisions/approve")
    tab.click("Approve")
    manager.send(approval(bos))
    expect becomes_true(
      10s,
      () => tab.texts(css("[role=alert]"))
        .any(it => it.contains("Front desk would be short on Mar 12.")),
    )
    expect manager.send(Server.review.show_to_manager(anns.id)).summary.stage is :waiting
  })
}

test "Approve is stopped once if the dates change while the manager looks" with test_tabs {
  play(() => {
    Office { manager, ann, .. } = office()
    seen = asks(ann, march(8, 8))
    tab = manager.open_tab("/requests/{seen.id}")
    tab.hide()
    ann.client.send(Server.requests.move_to(Seen.of(seen), march(8, 26)))
    tab.show()
    tab.click("Approve")
    expect tab.has_text(css("body"), "changed since") and tab.is_visible("Waiting")
    tab.click("Approve")
    expect tab.is_visible("Approved")
  })
}

test "an employee moves a request that has lost its cover, and then withdraws it" with test_tabs {
  play(() => {
    Office { manager, ann, bo, cy, .. } = office()
    seen = asks(ann, march(8, 12))
    _ = (books(manager, bo, march(10, 10)), asks(cy, march(15, 19)))
    tab = ann.client.open_tab("/requests/{seen.id}")
    tab.click("Mar 15–19, 2027")
    tab.click("Move request")
    expect tab.texts(css("h1")) == ["Mar 15–19, 2027"]
      and tab.is_visible("Every team keeps its minimum.")
    expect not tab.is_visible("Approve") and tab.count(css(".rival")) == 0
    tab.click("Withdraw")
    tab.click("Withdraw it")
    expect tab.is_visible("Withdrawn")
    expect tab.texts(css(".history strong")) == ["Ann asked", "Ann moved it", "Ann withdrew it"]
  })
}

test "an employee cancels future leave, but isn't offered that once it has begun" with test_tabs {
  play(() => {
    Office { manager, ann, .. } = office()
    (begun, _) = (books(manager, ann, march(2, 3)), books(manager, ann, march(11, 15)))
    move_clock(day)
    tab = ann.client.open_tab("/requests/{begun.id}")
    expect tab.is_visible("Away now") and not tab.is_visible("Cancel leave")
    for target in ["My leave", "Mar 11–15, 2027", "Cancel leave"] { tab.click(target) }
    expect tab.is_visible("The allowance gets 3 days back.")
    for target in ["Cancel it", "My leave"] { tab.click(target) }
    expect tab.is_visible("18 days left of 20 in 2027")
  })
}

test "a teammate can't open someone else's request" with test_tabs {
  play(() => {
    Office { ann, bo, .. } = office()
    tab = bo.client.open_tab("/requests/{asks(ann, march(8, 12)).id}")
    expect tab.is_visible("There's no such request.")
  })
}

test "a manager is shown nothing of a request until its warnings have come too" with test_tabs {
  play(() => {
    Office { manager, ann, .. } = office()
    anns = asks(ann, march(8, 12))
    expect ann.client.send(Server.review.show_to_manager(anns.id)) fails e and e.kind is :forbidden

    tab = manager.open_tab("/requests/unknown")
    expect tab.is_visible("There's no such request.")
    tab.click("Requests 1")
    tab.set_network(:late_request(2s), only: "/_calls/review/show_to_manager")
    tab.click("Review Ann, Mar 8–12, 2027")
    expect tab.address() == "/requests/{anns.id}" and tab.count(css(".verdict")) == 0
    expect becomes_true(10s, () => tab.is_visible("Approve"))
  })
}

test "a long request's chart has all of its weeks, and its thinnest day is one of its own"
    with test_tabs {
  play(() => {
    Office { manager, ann, bo, cy, di } = office()
    _ = add_team(manager, "Key holders", 1, [ann.id, bo.id, cy.id, di.id])
    _ = (books(manager, cy, march(24, 24)), books(manager, di, march(24, 24)))
    tab = manager.open_tab("/requests/{asks(bo, march(5, 22)).id}")
    expect counts(tab, 2) == "44443 33333 33333 34244"
    expect tab.texts(css(".thinnest dd"))[2..]
      == ["Down to 3, and needs 1", "Fri, Mar 5: Ann, Cy and Di"]
  })
}

test "those who would be left are the ones at work, on a day that the owner would have worked"
    with test_tabs {
  play(() => {
    Office { manager, ann, bo, cy, di } = office()
    _ = add_team(manager, "Key holders", 1, [ann.id, bo.id, cy.id, di.id])
    works(manager, bo, "1234")
    works(manager, cy, "123")
    works(manager, di, "1235")
    _ = closes(manager, "Refit", march(15, 15))
    tab = manager.open_tab("/requests/{asks(di, march(10, 16)).id}")
    expect tab.texts(css(".thinnest dd"))[2..] == ["Down to 1, and needs 1", "Fri, Mar 12: Ann"]
    expect tab.count(css("tbody:nth-of-type(2) .bar.proposed")) == 3

    works(manager, di, "123")
    tab.reload()
    expect tab.texts(css(".thinnest dd"))[2..]
      == ["Down to 3, and needs 1", "Wed, Mar 10: Ann, Bo and Cy"]
    works(manager, di, "4")
    _ = closes(manager, "Training", march(11, 11))
    tab.reload()
    expect tab.texts(css(".verdict p")) == [no_working_day] and tab.count(css(".thinnest dd")) == 0
    expect tab.is_visible("Di · Wed to Tue · 0 days") and tab.is_disabled("Approve")
  })
}

test "a request isn't a rival if it has no cover anyway, or if the team can spare both" {
  play(() => {
    Office { manager, ann, bo, cy, di } = office()
    _ = add_team(manager, "Key holders", 2, [ann.id, bo.id, cy.id, di.id])
    _ = books(manager, ann, march(12, 12))
    _ = (asks(cy, march(9, 12), despite_cover: true), asks(di, march(8, 9)))
    expect manager.send(Server.review.show_to_manager(asks(bo, march(8, 9)).id)).rivals == []
  })
}

fn rival_names(manager: TestClient, terms: Terms) -> List<Text> {
  manager.send(Server.review.show_to_manager(terms.id)).rivals.map(it => it.name)
}

test "a request is a rival only on a day that both people work" {
  play(() => {
    (manager, ann, bo, cy) = (signed_in("manager"), invited("Ann"), invited("Bo"), invited("Cy"))
    _ = add_team(manager, "Front desk", 1, [ann.id, bo.id, cy.id])
    (anns, _) = (asks(ann, march(11, 15)), asks(bo, march(8, 11)))
    expect rival_names(manager, anns) == []
    works(manager, cy, "1235")
    expect rival_names(manager, anns) == ["Bo"]

    match each("owner", "rival", "closed") {
      "owner" => works(manager, ann, "15")
      "rival" => works(manager, bo, "123")
      else => { _ = closes(manager, "Refit", march(11, 11)) }
    }

    expect rival_names(manager, anns) == []
  })
}

type Seat = Int where 0 <= it <= 3
type Weekday = Int where 8 <= it <= 12
type Spare = Int where 1 <= it <= 2
data Wish { a: Weekday, b: Weekday }

test "the rivals are the requests that approval takes the cover from" (
  wishes: [Wish; 4],
  spare: Spare,
  first: Seat,
) {
  play(() => {
    Office { manager, ann, bo, cy, di } = office()
    staff = [ann, bo, cy, di]
    _ = add_team(manager, "Key holders", 4 - spare, staff.map(it => it.id))
    asked = List.filled_by(4, i => {
      asks(staff[i], Period.between(on(3, wishes[i].a), on(3, wishes[i].b)))
    })

    for turn in 0..4 {
      terms = asked[(first + turn) % 4]
      passing = manager.send(Server.inbox.waiting()).filter(it => it.summary.problems.is_empty())
      item = passing.first_where(it => it.summary.id == terms.id) else continue
      expect manager.send(Server.review.show_to_manager(terms.id)).rivals == item.rivals

      manager.send(approval(terms))
      ruled_out = manager.send(Server.inbox.waiting())
        .filter(it => not it.summary.problems.is_empty())
        .map(it => it.summary.id)
        .filter(id => passing.any(it => it.summary.id == id))
      expect item.rivals.map(rival => rival.id) == ruled_out
    }
  })
}
