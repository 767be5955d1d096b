import tasks
import test_tabs { BrowserTab, css }
import server/scenarios { becomes_true, day, move_clock, wait }
import ../share/periods { Period, march, on }
import ../share/weeks { week_of }
import ./closures
import ./main { play }
import ./office {
  Colleague, Office, allow, approval, asks, books, canceling, closes, days_left, front_desk, hired,
  newcomer, no_working_day, outlook_of, setting_week, signed_in, works,
}
import ./chart
import ./people
import ./planner
import ./summaries

with scenarios

fn costs(person: Colleague) -> List<Int> {
  person.client.send(Server.summaries.mine()).upcoming.map(it => it.cost)
}

test "a part-timer is cover only on their own days, and pays only for those" {
  play(() => {
    Office { manager, ann, cy, .. } = front_desk()
    works(manager, cy, "123")
    short = ann.client.send(Server.planner.try_dates(march(10, 11)))
    expect short.problems
      == ["Front desk would be short on Mar 11. It needs 2, and would be down to 1."]
    expect short.suggestions == [march(9, 10), march(15, 16)]

    expect asks(cy, march(4, 19)).period == march(8, 17) and costs(cy) == [6]
    expect cy.client.send(setting_week(manager, cy.id, "12345")) fails e and e.kind is :forbidden
  })
}

test "a week replaces what was planned, unless that would go over the allowance" {
  play(() => {
    Office { manager, cy, .. } = front_desk()
    works(manager, cy, "123")
    _ = manager.send(allow(cy.id, 6))
    _ = books(manager, cy, march(8, 17))
    expect works(manager, cy, "12345", on(3, 8)) fails e
      and e.message
        == "That would go over an allowance. Cy's leave in 2027 would cost 8 days, with 6 allowed."
    works(manager, cy, "12345", on(3, 15))
    expect days_left(manager, cy).0 == 0

    works(manager, cy, "12", on(3, 9))
    expect outlook_of(manager, cy.id).planned
      == [WeekChange { first: on(3, 9), week: week_of("12") }]
    expect asks(cy, march(19, 19)) fails e and e.message == no_working_day
    expect costs(cy) == [4] and days_left(manager, cy).0 == 2

    no_days = setting_week(manager, cy.id, "12").body.replace("true", "false")
    expect manager.post("/_calls/schedules/set_week", no_days).contains("Choose at least one day.")
  })
}

test "no week or closure changes a day that has passed" {
  play(() => {
    Office { manager, ann, .. } = front_desk()
    _ = books(manager, ann, march(1, 12))
    expect days_left(manager, ann).0 == 10
    closed = closes(manager, "Stocktaking", march(3, 3))
    expect days_left(manager, ann).0 == 11

    move_clock(day * 7)
    passed = "That day has already passed."
    expect works(manager, ann, "123", on(3, 5)) fails e and e.message == passed
    expect closes(manager, "Late", march(5, 5)) fails e and e.message == passed
    expect manager.send(Server.closures.remove(closed)) fails e and e.message.contains("has passed")
    works(manager, ann, "123", on(3, 8))
    expect days_left(manager, ann).0 == 13
  })
}

test "leave can come to cost nothing, and canceling returns what it costs by then" {
  play(() => {
    (manager, ann) = (signed_in("manager"), hired("Ann"))
    (_, holiday) = (books(manager, ann, march(1, 2)), books(manager, ann, march(11, 12)))
    (days, cost) = each(("123", 0), ("125", 1))
    works(manager, ann, days)
    expect costs(ann) == [2, cost] and days_left(manager, ann).0 == 18 - cost
    ann.client.send(canceling(holiday))
    expect days_left(manager, ann).0 == 18
  })
}

test "a request holds the days that cost nothing, but one that's dropped doesn't overlap it" {
  play(() => {
    (manager, ann) = (signed_in("manager"), hired("Ann"))
    _ = books(manager, ann, march(11, 12))
    works(manager, ann, "123")
    expect asks(ann, march(10, 15)) fails e and e.message.contains("overlaps the leave approved")
    expect ann.client.send(Server.planner.try_dates(march(11, 16))).may_ask
    expect asks(ann, march(11, 16)).period == march(15, 16)
  })
}

test "days that were trimmed from a request aren't added back when the week changes" {
  play(() => {
    Office { manager, di, .. } = front_desk()
    works(manager, di, "123")
    holiday = books(manager, di, Period.between(on(4, 5), on(4, 9)))
    expect holiday.period == Period.between(on(4, 5), on(4, 7)) and days_left(manager, di).0 == 17

    works(manager, di, "345", on(3, 8))
    expect days_left(manager, di).0 == 19
    own_row = di.client.send(Server.chart.weeks(on(4, 5))).chart.groups[0].rows[0]
    expect own_row.days[..5] == [:not_worked, :not_worked, :away, :present, :present]
    trimmed_off = Period.between(on(4, 8), on(4, 9))
    expect asks(di, trimmed_off).period == trimmed_off
  })
}

test "a week is set up to the end of next year, and not over a plan that hasn't been seen" {
  play(() => {
    (manager, nia) = (signed_in("manager"), newcomer("Nia"))
    expect manager.send(setting_week(manager, nia, "1", on(1, 1, 2029))) fails e
      and e.message == "A week has to start by the end of 2028."
    from_old_screen = setting_week(manager, nia, "123")
    manager.send(setting_week(manager, nia, "1", on(12, 31, 2028)))
    expect manager.send(from_old_screen) fails e and e.code == "changed_elsewhere"

    manager.send(setting_week(manager, nia, "123"))
    move_clock(day * 7)
    manager.send(Server.people.withdraw(nia))
    expect manager.send(from_old_screen) fails e and e.kind is :not_found
  })
}

test "of an approval and a week that would overdraw it, sent at once, exactly one is saved" {
  play(() => {
    (manager, ann) = (signed_in("manager"), hired("Ann"))
    works(manager, ann, "123")
    _ = manager.send(allow(ann.id, 7))
    both = [setting_week(manager, ann.id, "12345"), approval(asks(ann, march(8, 17)))]
    simulate(only: [], () => {
      were_saved = tasks.map_index(2, i => manager.post_call(both[i]).status() == 200)
      expect were_saved[0] != were_saved[1]
      expect days_left(manager, ann).0 == if were_saved[0] { 7 } else { 1 }
    })
  })
}

// ## The screen

fn open_week(tab: BrowserTab, toggled: [Str]) {
  for target in ["Change Ann", "Set working week"] { tab.click(target) }
  for label in toggled { tab.click(label) }
}

fn anns_weeks(tab: BrowserTab) -> List<Text> { tab.texts(css("tbody tr:first-child .week > *")) }

test "a manager sets a week on People, plans a change and replaces it" with test_tabs {
  play(() => {
    _ = hired("Ann")
    tab = signed_in("manager").open_tab("/people")
    expect anns_weeks(tab) == ["Mon to Fri"]
    open_week(tab, ["Thu", "Fri"])
    expect tab.value("From") == "2027-03-01"
    tab.click("Save")
    expect anns_weeks(tab) == ["Mon to Wed"]

    open_week(tab, ["Mon", "Tue", "Wed"])
    tab.click("Save")
    expect tab.is_visible("Choose at least one day.")
    tab.click("Fri")
    tab.type("From", "2027-02-26")
    tab.click("Save")
    expect tab.is_visible("That day has already passed.")
    tab.type("From", "2027-03-15")
    tab.click("Save")
    expect anns_weeks(tab) == ["Mon to Wed", "Fri from Mar 15, 2027"]

    open_week(tab, ["Tue"])
    tab.type("From", "2027-03-09")
    tab.click("Save")
    expect anns_weeks(tab) == ["Mon to Wed", "Mon and Wed from Mar 9, 2027"]
    move_clock(day * 8)
    tab.reload()
    expect anns_weeks(tab) == ["Mon and Wed"]
  })
}

test "Save is stopped once if someone else changes the week while its form is open" with test_tabs {
  play(() => {
    (manager, ann) = (signed_in("manager"), hired("Ann"))
    tab = manager.open_tab("/people")
    open_week(tab, ["Fri"])
    works(hired("Bo", :manager).client, ann, "12", on(4, 5))
    expect becomes_true(5s, () => anns_weeks(tab).size == 2)
    wait(1s)
    tab.click("Save")
    expect tab.has_text(css("dialog"), "changed") and anns_weeks(tab).size == 2
    tab.click("Save")
    expect anns_weeks(tab) == ["Mon to Thu"]
  })
}
