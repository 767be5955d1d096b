import calls { Edit, ExportCall }
import tasks
import test_tabs { BrowserTab, css }
import server/scenarios { TestClient, checkpoint, day, kill, move_clock, start, wait }
import ../share/periods { march, new_year, on }
import ./balances { Grant }
import ./inbox
import ./main { play }
import ./office {
  Office, add_team, allow, approval, asks, books, canceling, closes, closes_easter, days_left,
  easter_fortnight, front_desk, hired, no_working_day, signed_in,
}
import ./people
import ./planner
import ./summaries

with scenarios

fn names(client: TestClient) -> List<Text> {
  client.send(Server.closures.overview()).closures.map(it => it.name)
}

test "closed days cost nothing, need no cover and don't count toward a suggestion" {
  play(() => {
    Office { manager, ann, bo, .. } = front_desk()
    _ = closes_easter(manager)
    anns = asks(ann, easter_fortnight)
    mine = ann.client.send(Server.summaries.mine())
    expect mine.upcoming[0].cost == 8 and mine.years[0].waiting == 8
    manager.send(approval(anns))
    expect days_left(manager, ann) == (12, 25)
    expect manager.send(Server.inbox.record(none)).entries.map(it => it.cost) == [8]

    refused = bo.client.send(Server.planner.try_dates(march(26, 29)))
    expect refused.problems == [no_working_day] and refused.suggestions is none
    expect asks(bo, march(26, 29), despite_cover: true) fails e and e.message == no_working_day

    short = bo.client.send(Server.planner.try_dates(march(25, 30)))
    expect short.charges.map(it => it.cost) == [2]
    expect short.problems
      == ["Front desk would be short on Mar 25 and Mar 30. It needs 2, and would be down to 1."]
    expect short.suggestions == [march(18, 19), Period.between(on(4, 5), on(4, 6))]
  })
}

test "approved leave's cost follows a closure, which stays while an allowance needs it" {
  play(() => {
    Office { manager, ann, .. } = front_desk()
    holiday = books(manager, ann, easter_fortnight)
    expect days_left(manager, ann).0 == 10
    first_id = closes_easter(manager)
    expect days_left(manager, ann).0 == 12
    manager.send(Server.closures.remove(first_id))
    expect days_left(manager, ann).0 == 10
    removal = Server.closures.remove(closes_easter(manager))
    expect days_left(manager, ann).0 == 12

    _ = manager.send(allow(ann.id, 8))
    expect manager.send(removal) fails e
      and e.message
        == "That would go over an allowance. Ann's leave in 2027 would cost 10 days, with 8 allowed."
    expect days_left(manager, ann).0 == 0 and names(manager) == ["Easter"]
    ann.client.send(canceling(holiday))
    expect days_left(manager, ann).0 == 8
    manager.send(removal)
    expect names(manager) == []
  })
}

test "a closure over New Year counts in both years, and outlasts a restart" {
  play(() => {
    Office { manager, ann, bo, .. } = front_desk()
    _ = closes(manager, "Winter", Period.between(on(12, 24), on(1, 3, 2028)))
    expect closes(manager, "Eve", Period.between(on(12, 31), on(12, 31))) fails e
      and e.message == "That overlaps Winter, on Dec 24, 2027 – Jan 3, 2028."
    expect closes(manager, "Weekend", march(6, 7)) fails e and e.message.contains("have a weekday")
    holiday = books(manager, ann, Period.between(on(12, 20), on(1, 7, 2028)))

    bos_dates = Period.between(on(12, 23), on(1, 4, 2028))
    for _ in 0..2 {
      expect days_left(manager, ann) == (16, 21) and names(bo.client) == ["Winter"]
      expect bo.client.send(Server.planner.try_dates(bos_dates)).problems
        == ["Front desk would be short on Dec 23 and Jan 4. It needs 2, and would be down to 1."]
      kill()
      start([])
    }

    ann.client.send(canceling(holiday))
    expect days_left(manager, ann) == (20, 25)
  })
}

test "a refused removal names each person and year, even of someone who has left" {
  play(() => {
    Office { manager, ann, bo, di, .. } = front_desk()
    winter = closes(manager, "Winter", Period.between(on(12, 31), on(1, 3, 2028)))
    _ = (
      books(manager, di, new_year),
      books(manager, ann, new_year),
      books(manager, bo, march(8, 8)),
    )
    _ = manager.send(allow(ann.id, 1, later_days: 2))
    _ = manager.send(allow(di.id, 2, later_days: 2))
    manager.send(Server.people.set_has_left(di.id, true))
    expect manager.send(Server.closures.remove(winter)) fails e
      and e.message
        == [
          "That would go over an allowance.",
          "Ann's leave in 2027 would cost 2 days, with 1 allowed.",
          "Ann's leave in 2028 would cost 3 days, with 2 allowed.",
          "Di's leave in 2028 would cost 3 days, with 2 allowed.",
        ].join(" ")
  })
}

test "last year's leave doesn't stop a removal, though this year's allowance is smaller" {
  play(() => {
    ann = hired("Ann")
    _ = books(signed_in("manager"), ann, march(8, 19))
    move_clock(day * 306)  // to January 1
    (manager, usual) = (signed_in("manager"), Grant { year: 2028, days: 25, later_days: 25 })
    _ = manager.send(Server.balances.set_allowance(ann.id, Edit.of(usual, Grant {
      ..usual,
      days: 5,
    })))

    id = closes(manager, "Refit", Period.between(on(1, 3, 2028), on(1, 3, 2028)))
    manager.send(Server.closures.remove(id))
  })
}

test "a request expires once its first day has passed, even if that day was closed" {
  play(() => {
    Office { manager, ann, .. } = front_desk()
    seen = asks(ann, march(2, 5))
    _ = closes(manager, "Snow", march(2, 2))
    move_clock(day * 2)
    expect manager.send(Server.inbox.waiting()) == []
    expect ann.client.send(Server.summaries.mine()).upcoming.map(it => (it.stage, it.cost))
      == [(:expired, 3)]
    expect manager.send(approval(seen)) fails e
      and e.message == "This request has expired, since its first day has passed."
    expect asks(ann, march(3, 5)).period == march(3, 5)
  })
}

test "only a manager adds or removes a closure, between today and the end of next year" {
  play(() => {
    (manager, ann) = (signed_in("manager"), hired("Ann").client)
    last_days = Period.between(on(12, 29, 2028), on(12, 31, 2028))
    ids = [closes(manager, "x".repeat(60), last_days), closes(manager, "Today", march(1, 1))]
    expect names(ann) == ["Today", "x".repeat(60)]
    expect closes_easter(ann) fails e and e.kind is :forbidden
    expect ann.send(Server.closures.remove(ids[0])) fails e and e.kind is :forbidden
    for id in ids[..] + ids { manager.send(Server.closures.remove(id)) }

    expect closes(manager, "Late", Period.between(on(2, 28), on(3, 2))) fails e
      and e.message == "That day has already passed."
    expect closes(
      manager,
      "Far",
      Period.between(last_days.first, on(1, 1, each(2029, 9999))),
    ) fails e and e.message == "A closure has to end by the end of 2028."
    for name in [" ".repeat(3), "x".repeat(61)] {
      body =
        `{"name":"NAME","period":{"first":"2027-03-08","last":"2027-03-08"}}`.replace("NAME", name)
      expect manager.post("/_calls/closures/add", body).contains("up to 60 characters")
    }

    expect names(manager) == []
  })
}

test "of an approval and a removal that would overdraw it, sent at once, exactly one is saved" {
  play(() => {
    (manager, ann) = (signed_in("manager"), hired("Ann"))
    _ = manager.send(allow(ann.id, 9))
    both = [Server.closures.remove(closes_easter(manager)), approval(asks(ann, easter_fortnight))]
    simulate(only: [], () => {
      were_saved = tasks.map_index(2, i => manager.post_call(both[i]).status() == 200)
      expect were_saved[0] != were_saved[1]
      expect days_left(manager, ann).0 == if were_saved[0] { 9 } else { 1 }
    })
  })
}

// ## The screen

fn add_on_screen(tab: BrowserTab, first: Str, last: Str) {
  tab.type("First day", first)
  tab.type("Last day", last)
  tab.click("Add closure")
}

test "a manager adds and removes a closure, and is told why when they can't" with test_tabs {
  play(() => {
    (manager, ann) = (signed_in("manager"), hired("Ann"))
    tab = manager.open_tab("/")
    tab.click("Closures")
    expect tab.is_visible("No closures coming up")
    tab.click("New closure")
    tab.type("Name", "Easter")
    add_on_screen(tab, "2027-02-26", "2027-03-29")
    expect tab.is_visible("That day has already passed.")
    add_on_screen(tab, "2027-03-30", "2027-03-29")
    expect tab.has_text(css("dialog"), "The last day can't be before the first.")
    add_on_screen(tab, "2027-03-26", "2027-03-29")
    expect tab.texts(css(".upcoming .about > *")) == ["Easter", "Mar 26–29, 2027 · Fri to Mon"]

    _ = manager.send(allow(ann.id, 8))
    holiday = books(manager, ann, easter_fortnight)
    for target in ["Remove Easter, Mar 26–29, 2027", "Remove"] { tab.click(target) }
    expect tab.has_text(css("body"), "Ann's leave in 2027 would cost 10 days")
    ann.client.send(canceling(holiday))
    for target in ["Remove Easter, Mar 26–29, 2027", "Remove"] { tab.click(target) }
    expect tab.is_visible("No closures coming up")
  })
}

test "everyone sees every closure, and only a manager is offered those that can be changed"
    with test_tabs {
  play(() => {
    (manager, ann) = (signed_in("manager"), hired("Ann").client)
    for (name, first, last) in [("Next", 10, 10), ("Over", 2, 3), ("Begun", 5, 9)] {
      _ = closes(manager, name, march(first, last))
    }

    move_clock(day * 8)
    tab = ann.open_tab("/")
    tab.click("All closures")
    tab.click("Past (1)")
    expect tab.texts(css(".upcoming strong")) == ["Begun", "Next"]
    expect tab.texts(css(".earlier strong")) == ["Over"] and tab.count(css("main button")) == 0

    managers_tab = manager.open_tab("/closures")
    expect managers_tab.count(css("main li button")) == 2
    expect managers_tab.texts(css(".upcoming li:first-child button")) == ["End it early"]
    expect managers_tab.is_enabled("Remove Next, Mar 10, 2027")
  })
}

// ## Ending one early

const snow_year = Period.between(on(3, 1), on(3, 2, 2028))

fn ending(id: Str, last: Date) -> ExportCall<()> { Server.closures.end_early(id, last) }

fn dates(client: TestClient) -> List<Period> {
  client.send(Server.closures.overview()).closures.map(it => it.period)
}

test "only a manager ends a closure, once it has begun, from yesterday to before its last day" {
  play(() => {
    (manager, ann) = (signed_in("manager"), hired("Ann").client)
    id = closes(manager, "Snow", march(2, 12))
    for _ in 0..2 {
      expect manager.send(ending(id, on(3, 5))) fails e
        and e.message == "This closure's first day hasn't passed, so remove it instead."
      move_clock(day)
    }

    expect ann.send(ending(id, on(3, 5))) fails e and e.kind is :forbidden
    expect manager.send(ending("gone", on(3, 5))) fails e and e.kind is :not_found
    for last in [on(3, 1), on(1, 1, 1)] {
      expect manager.send(ending(id, last)) fails e and e.message.contains("yesterday or later")
    }

    manager.send(ending(id, on(3, 5)))
    for last in [on(3, 5), on(3, 8), on(12, 31, 9999)] {
      expect manager.send(ending(id, last)) fails e
        and e.message == "Its last day is Mar 5, 2027, so choose an earlier one."
    }

    expect dates(ann) == [march(2, 5)]
    move_clock(day * 2)
    manager.send(ending(id, on(3, 4)))
    kill()
    start([])
    expect dates(ann) == [march(2, 4)] and names(ann) == ["Snow"]
  })
}

test "a closure isn't ended if the days that reopen would take someone over their allowance" {
  play(() => {
    Office { manager, ann, .. } = front_desk()
    _ = books(manager, ann, march(8, 12))
    id = closes(manager, "Works", march(1, 12))
    _ = books(manager, ann, Period.between(on(4, 5), on(4, 30)))
    move_clock(day)
    expect manager.send(ending(id, on(3, 9))) fails e
      and e.message
        == "That would go over an allowance. Ann's leave in 2027 would cost 23 days, with 20 allowed."
    expect dates(manager) == [march(1, 12)] and days_left(manager, ann).0 == 0
    _ = manager.send(allow(ann.id, 23))
    manager.send(ending(id, on(3, 9)))
    expect dates(manager) == [march(1, 9)] and days_left(manager, ann).0 == 0
  })
}

test "a closure is ended even if only a weekend is left and a team is short, and nobody is mailed" {
  play(() => {
    Office { manager, ann, .. } = front_desk()
    id = closes(manager, "Works", march(6, 8))
    _ = books(manager, ann, march(5, 9))
    _ = add_team(manager, "Keys", 1, [ann.id])
    move_clock(day * 7)
    wait(20s)
    since = checkpoint()
    manager.send(ending(id, on(3, 7)))
    expect dates(manager) == [march(6, 7)] and days_left(manager, ann).0 == 17
    expect manager.send(Server.inbox.gaps()) == ["Keys is short on Mar 8–9, 2027."]
    wait(20s)
    expect since.outgoing_calls("MAIL").is_empty()
  })
}

test "ending a closure after New Year charges the new year, and last year's balance isn't shown" {
  play(() => {
    Office { manager, ann, .. } = front_desk()
    _ = books(manager, ann, Period.between(on(12, 20), on(1, 7, 2028)))
    expect days_left(manager, ann) == (10, 20)
    winter = closes(manager, "Winter", Period.between(on(12, 24), on(1, 14, 2028)))
    expect days_left(manager, ann) == (16, 25)

    move_clock(day * 309)  // to January 4, by when the sessions have ended
    new_session = signed_in("manager")
    new_session.send(ending(winter, on(1, 3, 2028)))
    years = signed_in("Ann").send(Server.summaries.mine()).years
    expect years.map(it => (it.balance.year, it.balance.left)) == [(2028, 21), (2029, 25)]
    expect new_session.send(Server.inbox.record(2027)).entries.map(it => it.cost) == [4]
    expect new_session.send(Server.inbox.record(2028)).entries.map(it => it.cost) == [4]
  })
}

test "of two managers who end a closure at once, the earlier day stands" {
  play(() => {
    managers = [signed_in("manager"), hired("Ed", :manager).client]
    id = closes(managers[0], "Snow", snow_year)
    move_clock(day * 2)
    simulate(only: [], () => {
      replies = tasks.map_index(2, i => managers[i].post_call(ending(id, on(3, 4 + i))))
      expect replies[0].status() == 200 and dates(managers[0]) == [march(1, 4)]
    })
  })
}

fn end_on_screen(tab: BrowserTab, last: Str) {
  tab.type("New last day", last)
  tab.click("Save")
}

test "a manager ends a closure whose last day was a slip, and leave costs days again"
    with test_tabs {
  play(() => {
    Office { manager, ann, bo, .. } = front_desk()
    _ = (books(manager, ann, march(15, 19)), closes(manager, "Snow", snow_year))
    expect days_left(manager, ann).0 == 20
    move_clock(day * 2)
    expect ann.client.open_tab("/closures").count(css("main button")) == 0

    (tab, late) =
      (manager.open_tab("/closures"), hired("Ed", :manager).client.open_tab("/closures"))
    for each_tab in [tab, late] { each_tab.click("End it early") }
    end_on_screen(tab, "2027-03-01")
    expect tab.is_visible("Days that have passed stay closed, so choose yesterday or later.")
    end_on_screen(tab, "2027-03-02")
    expect tab.is_visible("No closures coming up")
    tab.click("Past (1)")
    expect tab.texts(css(".earlier .about > *")) == ["Snow", "Mar 1–2, 2027 · Mon to Tue"]
    expect tab.count(css("main li button")) == 0
    expect days_left(manager, ann).0 == 15 and asks(bo, march(3, 3)).period == march(3, 3)

    wait(each(0s, 10s))  // The second screen catches up under its open dialog.
    end_on_screen(late, "2027-03-05")
    expect late.has_text(css("dialog"), "This closure has already ended, on Mar 2, 2027.")
    expect dates(manager) == [march(1, 2)]
  })
}

type DaysAhead = Int where 0 <= it <= 330

test "whenever a closure is found to be wrong, a manager can reopen just the days that haven't passed" (
  starts_in: DaysAhead,
  more_days: DaysAhead,
  found_in: DaysAhead,
) with test_tabs {
  set_time_limit(5m)
  first = on(3, 1).plus_days(starts_in) else never
  period = Period.between(first, first.plus_days(more_days + 2) else never)
  days_gone = starts_in + found_in % (more_days + 3)
  today = on(3, 1).plus_days(days_gone) else never
  play(() => {
    _ = closes(signed_in("manager"), "Slip", period)
    move_clock(day * days_gone)
    manager = signed_in("manager")
    tab = manager.open_tab("/closures")
    tab.click(css(".upcoming button"))
    if tab.is_visible("Remove Slip?") {
      tab.click("Remove")
    } else {
      end_on_screen(tab, "{today.plus_days(-1) else never}")
    }

    closed = manager.send(Server.closures.overview()).closures
      .flat_map(it => it.period.first.through(it.period.last))
    expect closed == period.first.through(period.last).filter(it => it < today)
  })
}
