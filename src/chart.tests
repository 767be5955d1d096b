import test_tabs { css }
import server/scenarios { day, move_clock }
import ../share/periods { march, on }
import ./main { play }
import ./office {
  Office, asks, books, canceling, closes, closes_easter, counts, easter_fortnight, front_desk,
  office, works,
}
import ./people

with scenarios

fn busy_office() -> Office {
  staff = office()
  _ = books(staff.manager, staff.ann, march(5, 8))
  _ = books(staff.manager, staff.di, march(17, 17))
  staff.manager.send(canceling(books(staff.manager, staff.cy, march(22, 26))))
  _ = (asks(staff.bo, march(10, 10)), asks(staff.cy, march(11, 11)))
  staff
}

test "a manager sees every team's leave, and only approved leave lowers a count" with test_tabs {
  play(() => {
    tab = busy_office().manager.open_tab("/calendar")
    expect tab.texts(css(".counts th"))
      == ["Front desk needs 2", "First aiders needs 1", "In no team"]
    expect counts(tab, 1) == "33332 23333 33333 33333"
    expect counts(tab, 2) == "22221 12222 22122 22222"
    expect tab.count(css(".count.tight")) == 5 and tab.count(css(".count.short")) == 0
    expect tab.attribute(css("tbody:nth-of-type(1) td:nth-of-type(5) .count"), "data-tip")
      == "Fri, Mar 5: Bo and Cy"
    expect tab.texts(css("tbody:nth-of-type(1) .bar")) == [
      "Ann is away on Mar 5",
      "Ann is away on Mar 8",
      "Bo has asked for Mar 10",
      "Cy has asked for Mar 11",
    ]

    tab.click("Later")
    expect tab.has_text(css("hgroup"), "Mar 29 – Apr 23, 2027")
    for _ in 0..2 { tab.click("Earlier") }
    expect tab.has_text(css("hgroup"), "Feb 1–26, 2027")
  })
}

test "an employee sees their own teams, and nobody else's waiting requests" with test_tabs {
  play(() => {
    tab = busy_office().bo.client.open_tab("/calendar")
    expect tab.texts(css(".counts th")) == ["Front desk needs 2"]
    expect tab.texts(css(".bar"))
      == ["Ann is away on Mar 5", "Ann is away on Mar 8", "Bo has asked for Mar 10"]
    expect tab.is_disabled("Earlier")
  })
}

test "an employee can't look back to add up a teammate's leave" {
  play(() => {
    Office { manager, bo, .. } = busy_office()
    move_clock(day * 16)
    expect bo.client.send(Server.chart.weeks(on(3, 1))).chart.days[0] == on(3, 15)
    expect manager.send(Server.chart.weeks(on(3, 1))).chart.days[0] == on(3, 1)
    expect manager.send(Server.chart.weeks(on(1, 1, 0))).earlier is none
    expect manager.send(Server.chart.weeks(on(12, 31, 9999))).later is none
  })
}

test "a closure is shown by name, and is neither leave nor short of cover" with test_tabs {
  play(() => {
    Office { manager, ann, .. } = front_desk()
    _ = (closes_easter(manager), books(manager, ann, easter_fortnight))
    tab = ann.client.open_tab("/calendar?start=2027-03-22")
    expect tab.texts(css(".closure-names .closed")) == ["Easter"]
    expect tab.attribute(css(".closure-names td:nth-child(6)"), "colspan") == "2"
    expect tab.texts(css(".closures li")) == ["Easter: closed Mar 26–29"]
    expect tab.texts(css(".counts td"))[3..7] == ["2", "Closed", "Closed", "2"]
    expect tab.count(css(".bar")) == 8 and tab.count(css(".count.short")) == 0

    tab.click("Today")
    expect tab.attribute(css(".closure-names .closed"), "colspan") == "1"
  })
}

test "a day that a teammate doesn't work lowers the count, and isn't drawn as leave"
    with test_tabs {
  play(() => {
    Office { manager, ann, cy, .. } = front_desk()
    works(manager, cy, "123")
    _ = books(manager, cy, march(10, 15))
    tab = ann.client.open_tab("/calendar")
    expect counts(tab, 1) == "33322 33222 23322 33322"
    expect tab.texts(css("td.not-worked"))
      == [4, 5, 11, 12, 18, 19, 25, 26].map(number => "Cy doesn't work on Mar {number}")
    expect tab.texts(css(".bar")) == ["Cy is away on Mar 10", "Cy is away on Mar 15"]
  })
}

test "a new week leaves the chart of earlier days as it was" with test_tabs {
  play(() => {
    Office { manager, ann, .. } = front_desk()
    _ = (books(manager, ann, march(1, 12)), closes(manager, "Stocktaking", march(3, 3)))
    move_clock(day * 7)
    works(manager, ann, "123", on(3, 8))
    expect manager.open_tab("/calendar?start=2027-03-01").texts(css(".bar"))
      == [1, 2, 4, 5, 8, 9, 10].map(number => "Ann is away on Mar {number}")
  })
}

// ## Days that have passed

const past_note = "Past days are drawn with today's teams, so they aren't counted."

test "someone's leaving doesn't show a shortage on days that have passed" with test_tabs {
  play(() => {
    Office { manager, ann, bo, .. } = front_desk()
    _ = books(manager, ann, march(1, 5))
    move_clock(day * 14)
    manager.send(Server.people.set_has_left(bo.id, true))
    tab = manager.open_tab("/calendar?start=2027-03-01")
    expect counts(tab, 1) == "----- ----- 22222 22222"
    expect tab.count(css(".count.tight")) == 10 and tab.count(css(".count.short")) == 0
    expect tab.texts(css(".bar")) == [1, 2, 3, 4, 5].map(number => "Ann is away on Mar {number}")
    expect tab.is_visible(past_note)
    tab.click("Today")
    expect counts(tab, 1) == "22222 22222 22222 22222" and not tab.is_visible(past_note)

    move_clock(day * 2)
    anns = ann.client.open_tab("/calendar")
    expect counts(anns, 1) == "--222 22222 22222 22222" and anns.is_visible(past_note)
  })
}

test "a request's chart doesn't count the days that have passed either" with test_tabs {
  play(() => {
    Office { manager, ann, cy, .. } = front_desk()
    _ = closes(manager, "Snow", march(1, 1))
    works(manager, cy, "1345")
    (soon, later) = (asks(ann, march(3, 4)), asks(ann, march(10, 10)))
    move_clock(day * 2)
    tab = each(manager, ann.client).open_tab("/requests/{soon.id}")
    expect counts(tab, 1) == "Closed-223 32333 32333" and tab.is_visible(past_note)
    expect tab.texts(css("td.not-worked"))[0] == "Cy doesn't work on Mar 2"
    expect tab.texts(css(".thinnest dd")) == ["Down to 2, and needs 2", "Wed, Mar 3: Bo and Cy"]
    tab.visit("/requests/{later.id}")
    expect counts(tab, 1) == "32233 32333 32333" and not tab.is_visible(past_note)
  })
}
