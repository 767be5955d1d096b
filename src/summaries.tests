import calls { Seen }
import test_tabs { css }
import server/scenarios { becomes_true, day, move_clock }
import ../share/periods { march, new_year }
import ./main { play }
import ./office { Office, approval, asks, books, canceling, office }
import ./decisions

with scenarios

test "the first screen adds up each year's leave, and says where each request stands"
    with test_tabs {
  play(() => {
    Office { manager, ann, bo, .. } = office()
    for dates in [new_year, march(5, 9), march(1, 1)] { _ = books(manager, ann, dates) }
    for dates in [march(15, 18), march(2, 3)] { _ = asks(ann, dates) }
    ann.client.send(canceling(books(manager, ann, march(22, 26))))
    manager.send(Server.decisions.decline(Seen.of(asks(ann, march(29, 30))), "Audit week"))
    _ = books(manager, bo, march(18, 19))
    move_clock(day * 7)

    tab = ann.client.open_tab("/")
    expect tab.texts(css(".year p")) == ["14 days left of 20 in 2027", "22 days left of 25 in 2028"]
    expect tab.texts(css(".year li")) == ["6 approved", "4 waiting", "3 approved", "0 waiting"]
    for i, share in [6, 4, 10] {
      style = tab.attribute(css(".year:first-child .bar span:nth-child({i + 1})"), "style")
      expect style == "flex-grow: {share};"
    }

    expect tab.texts(css(".upcoming a"))
      == ["Mar 5–9, 2027", "Mar 15–18, 2027", "Mar 29–30, 2027", "Dec 30, 2027 – Jan 5, 2028"]
    expect tab.texts(css(".upcoming .badge")) == ["Away now", "Waiting", "Declined", "Approved"]
    expect tab.texts(css(".upcoming .about"))
      == ["3 days", "4 days", "2 days · Audit week", "5 days"]
    expect tab.texts(css(".upcoming .finding"))
      == ["Front desk would be short on Mar 18. It needs 2, and would be down to 1."]
    tab.click("Past and canceled (3)")
    expect tab.texts(css(".earlier .badge")) == ["Canceled", "Expired", "Taken"]
  })
}

test "an approval shows on the employee's screen without a reload" with test_tabs {
  play(() => {
    Office { manager, ann, .. } = office()
    tab = ann.client.open_tab("/")
    expect tab.is_visible("You have no leave planned yet.")
    manager.send(approval(asks(ann, march(8, 12))))
    expect becomes_true(5s, () => tab.is_visible("15 days left of 20 in 2027"))
  })
}

test "the People screen has everyone's teams and balances" with test_tabs {
  play(() => {
    Office { manager, ann, bo, .. } = office()
    _ = (books(manager, ann, new_year), asks(ann, march(8, 12)), books(manager, bo, march(5, 10)))
    tab = manager.open_tab("/people")
    expect tab.texts(css("tbody tr:nth-child(1) td"))[1..7]
      == ["Front desk, First aiders", "Mon to Fri", "20", "2", "18", "22"]
    expect tab.texts(css("tbody tr:nth-child(2) td"))[1..7]
      == ["Front desk", "Mon to Fri", "20", "4", "16", "25"]
  })
}

test "leave is still coming up on its last day" {
  play(() => {
    Office { manager, ann, .. } = office()
    _ = books(manager, ann, march(1, 1))
    expect ann.client.send(Server.summaries.mine()).upcoming.map(it => it.stage) == [:under_way]
  })
}
