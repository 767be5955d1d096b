import test_tabs { BrowserTab, css }
import server/scenarios { becomes_true, wait }
import ../share/periods { march, new_year, on }
import ./main { play }
import ./office {
  Office, add_team, asks, books, closes, closes_easter, hired, no_working_day, office, works,
}
import ./summaries

with scenarios

fn type_dates(tab: BrowserTab, dates: Period) {
  tab.type("First day", "{dates.first}")
  tab.type("Last day", "{dates.last}")
}

test "an employee is told which teams would be short, and asks for a suggestion instead"
    with test_tabs {
  play(() => {
    Office { manager, ann, bo, di, .. } = office()
    _ = (
      books(manager, bo, march(10, 11)),
      books(manager, di, march(12, 15)),
      books(manager, ann, march(30, 30)),
    )
    tab = ann.client.open_tab("/")
    type_dates(tab, march(11, 14))
    expect tab.texts(css(".verdict .finding")) == [
      "Front desk would be short on Mar 11. It needs 2, and would be down to 1.",
      "First aiders would be short on Mar 12. It needs 1, and would be down to 0.",
    ]
    expect tab.texts(css(".suggestions strong"))
      == ["Mar 8–9, 2027", "Mar 16–17, 2027", "Mar 18–19, 2027"]
    expect tab.texts(css(".suggestions small")) == ["Mon to Tue", "Tue to Wed", "Thu to Fri"]

    tab.click("Mar 18–19, 2027")
    expect tab.is_visible("Costs 2 days in 2027, which leaves 17.")
    tab.type("Note for your manager", "A wedding")
    tab.click("Send request")
    expect tab.texts(css(".upcoming a")) == ["Mar 18–19, 2027", "Mar 30, 2027"]
    expect tab.is_visible("2 days · A wedding") and tab.value("First day") == ""
  })
}

test "an employee can ask anyway if a team would be short" with test_tabs {
  play(() => {
    Office { manager, bo, .. } = office()
    _ = add_team(manager, "Key holders", 1, [bo.id])
    tab = bo.client.open_tab("/")
    type_dates(tab, march(8, 8))
    expect tab.is_visible("No other dates of that length work, this year or next.")
    tab.click("Ask anyway")
    expect tab.texts(css(".upcoming .badge")) == ["Waiting"]
  })
}

test "dates that can't be asked for are explained" with test_tabs {
  play(() => {
    tab = office().ann.client.open_tab("/")
    type_dates(tab, march(1, 31))
    expect tab.is_visible("That takes 23 days from the 2027 allowance, which has 20 left.")
    expect tab.is_disabled("Send request")
    tab.type("First day", "2027-02-26")
    expect tab.is_visible("The first day has already passed.") and tab.is_disabled("Send request")
    tab.type("First day", "2027-04-01")
    expect tab.is_visible("The last day can't be before the first.")
  })
}

test "leave over New Year shows what it costs in each year" with test_tabs {
  play(() => {
    tab = office().ann.client.open_tab("/")
    type_dates(tab, new_year)
    expect tab.texts(css(".charge"))
      == ["Costs 2 days in 2027, which leaves 18.", "Costs 3 days in 2028, which leaves 22."]
  })
}

test "a request is refused if its cover goes while it's on its way" with test_tabs {
  play(() => {
    Office { manager, ann, bo, .. } = office()
    tab = ann.client.open_tab("/")
    type_dates(tab, march(8, 12))
    tab.set_network(:late_request(2s))
    tab.click("Send request")
    _ = books(manager, bo, march(9, 9))
    expect becomes_true(
      15s,
      () => tab.has_text(css("form.send"), "Front desk would be short on Mar 9."),
    )
    expect ann.client.send(Server.summaries.mine()).upcoming.is_empty()
  })
}

test "a request is made once, whatever the network does" with test_tabs {
  play(() => {
    ann = office().ann.client
    tab = ann.open_tab("/")
    type_dates(tab, march(8, 12))
    tab.set_network(each(:lost_request(1), :lost_reply(1), :repeat(5s)))
    tab.click("Send request")
    wait(45s)
    expect ann.send(Server.summaries.mine()).upcoming.size == 1 and tab.value("First day") == ""
  })
}

test "the calendar marks a person's own leave, and the days on which a team needs them"
    with test_tabs {
  play(() => {
    Office { manager, ann, bo, cy, di } = office()
    _ = (books(manager, ann, march(5, 8)), asks(ann, march(30, 31)), asks(cy, march(22, 26)))
    _ = (books(manager, bo, march(12, 15)), books(manager, di, march(15, 16)))
    tab = ann.client.open_tab("/")
    expect tab.texts(css(".day.away")) == ["5", "8"]
    expect tab.texts(css(".day.waiting")) == ["30", "31"]
    expect tab.texts(css(".day.needed")) == ["12", "15", "16"]
    expect tab.is_enabled("Mon, Mar 15: Front desk and First aiders can't spare you")
    expect tab.is_disabled("Sat, Mar 13") and tab.is_disabled("Previous month")
  })
}

test "the calendar names closures, and marks neither them nor days that aren't worked as leave"
    with test_tabs {
  play(() => {
    Office { manager, ann, .. } = office()
    _ = (books(manager, ann, march(24, 30)), closes_easter(manager))
    _ = closes(manager, "Refit", Period.between(on(5, 3), on(5, 3)))
    works(manager, ann, "1235", on(3, 15))
    works(manager, ann, "12345", on(4, 2))
    tab = ann.client.open_tab("/")
    expect tab.texts(css(".closures li")) == ["Easter: closed Mar 26–29"]
    expect tab.texts(css(".day.closed")) == ["26", "29"]
    expect tab.texts(css(".day.not-worked")) == ["18", "25", "1"]
    expect tab.texts(css(".day.away")) == ["24", "30"]
    expect tab.is_disabled("Fri, Mar 26: Closed for Easter")
    expect tab.is_disabled("Thu, Mar 18: You don't work")
    expect tab.texts(css(".own-week .week > *"))
      == ["Mon to Fri", "Mon, Tue, Wed and Fri from Mar 15, 2027", "Mon to Fri from Apr 2, 2027"]

    type_dates(tab, march(17, 19))
    expect tab.texts(css(".day[aria-pressed=true]")) == ["17", "19"]
    expect tab.is_visible("Costs 2 days in 2027, which leaves 16.")
    type_dates(tab, march(25, 29))
    expect tab.texts(css(".verdict p")) == [no_working_day] and tab.is_disabled("Send request")
  })
}

test "two clicks pick the ends in either order, and the calendar follows typed dates"
    with test_tabs {
  play(() => {
    tab = office().ann.client.open_tab("/")
    tab.click("Mon, Apr 5")
    tab.click("Wed, Mar 31")
    expect tab.texts(css(".day[aria-pressed=true]")) == ["31", "1", "2", "5"]
    expect tab.is_visible("Costs 4 days in 2027, which leaves 16.")
    tab.click("Tue, Mar 9")
    expect tab.value("First day") == "2027-03-09" and tab.value("Last day") == "2027-03-09"

    type_dates(tab, new_year)
    expect tab.texts(css(".month h3")) == ["December 2027", "January 2028"]
  })
}

test "a note stays while the dates are moved to a later week" with test_tabs {
  play(() => {
    tab = office().ann.client.open_tab("/")
    type_dates(tab, march(8, 12))
    tab.type("Note for your manager", "A wedding")
    type_dates(tab, march(15, 19))
    expect tab.value("Note for your manager") == "A wedding"
  })
}

// A number is a day of March, and none clears the field.
type DateChange = first(Int?) | last(Int?) | pick_a_day

fn change_date(tab: BrowserTab, change: DateChange) {
  match change {
    :first(number) => tab.type("First day", number.map(it => "{on(3, it)}") else "")
    :last(number) => tab.type("Last day", number.map(it => "{on(3, it)}") else "")
    :pick_a_day => tab.click("Wed, Mar 17")
  }
}

test "a note is sent with the next request and no other, however the dates change" with test_tabs {
  set_time_limit(120s)
  play(() => {
    ann = hired("Ann").client
    tab = ann.open_tab("/")
    type_dates(tab, march(8, 12))
    tab.type("Note for your manager", "A wedding")
    number: Int? = each(none, 1, 10, 22)  // cleared, or before, among or after those dates
    change_date(tab, each(:first(number), :last(number), :pick_a_day))
    for dates in [march(2, 2), march(3, 3)] {
      type_dates(tab, dates)
      tab.click("Send request")
    }

    expect ann.send(Server.summaries.mine()).upcoming.map(it => it.note) == ["A wedding", ""]
  })
}

test "a note that's too long is refused, and stays to be shortened" with test_tabs {
  set_time_limit(120s)
  play(() => {
    tab = hired("Ann").client.open_tab("/")
    type_dates(tab, march(8, 12))
    tab.type("Note for your manager", "x".repeat(501))
    tab.click("Send request")
    expect tab.is_visible("Keep the note to 500 characters.")
    expect tab.value("Note for your manager") == "x".repeat(501)
  })
}
