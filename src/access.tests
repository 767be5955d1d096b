import calls { Edit, Seen }
import server/access_test { Customer }
import server/request_search
import server/scenarios { TestClient, anonymous, checkpoint, day, move_clock }
import server/two_worlds
import ../share/periods { march, on }
import ../share/weeks { full_week }
import ./account
import ./closures
import ./balances { Grant }
import ./main { play }
import ./office {
  Colleague, Office, add_team, allow, approval, asks, books, canceling, cancels, closes, front_desk,
  hired, id_of, invitation, mailed_code, office, puts_back, putting_back, setting_week, signed_in,
  works,
}
import ./people { Invitation }
import ./chart
import ./planner
import ./requests { Terms }
import ./review
import ./schedules { Outlook }
import ./teams { Details }
import ./workplace
import ./decisions
import ./reset

// This fails if a user can see or change what's another's, or use what's only for managers. It
// finds each export by itself.
test "each route keeps users apart" with scenarios {
  set_time_limit(5m)
  access_test.run(play, set_up_users, [
    :shared("/_calls/closures/overview"), :shared("/_calls/reset/*"),
  ])
}

// The test above lets a `:shared` route send anything. This one plays a scene twice, changing only
// a secret, and fails if any route then sends an outsider something different.
test "only a manager can tell what someone's email address is" with scenarios {
  set_time_limit(5m)
  two_worlds.run(play, worlds => {
    (manager, bo) = (signed_in("manager"), hired("bo"))
    team_id = add_team(manager, "Keys", 1, [bo.id])
    _ = worlds.secretly_either(
      owner: manager,
      outsiders: [copy bo.client, anonymous()],
      () => manager.post_call(Server.people.invite(invitation("Ann"))),
      () => manager.post_call(Server.people.invite(Invitation {
        ..invitation("Amy"),
        name: "Ann",
      })),
    )

    team = Details { name: "Keys", members: [bo.id] }
    with_ann = Edit.of(team, Details { ..team, members: [id_of(manager, "Ann")] })
    for outsider in [bo.client, anonymous()] {
      _ = outsider.post_call(Server.teams.update(team_id, with_ann))
      _ = outsider.post_call(Server.workplace.set_time_zone(Edit.of("UTC", "Asia/Tokyo")))
      _ = outsider.post_call(Server.planner.try_dates(march(8, 12)))
      _ = outsider.post_call(Server.planner.marked_days(march(1, 31)))
    }
  })
}

test "an employee can't tell whether their cover has accepted an invitation" with scenarios {
  set_time_limit(5m)

  // The outsider is given all of the scene's words, and with Nia's password or code they could
  // tell.
  her_own: [Str] = ["POST /_calls/account/sign_in", "POST /_calls/reset/set_password"]
  two_worlds.run(play, except: her_own, worlds => {
    (manager, ann, since) = (signed_in("manager"), hired("Ann"), checkpoint())
    manager.send(Server.people.invite(invitation("Nia")))
    code = mailed_code("Nia", since)
    _ = add_team(manager, "First aiders", 1, [ann.id, id_of(manager, "Nia")])
    anns = asks(ann, march(8, 12))
    _ = worlds.secretly(
      owner: manager,
      outsiders: [copy ann.client],
      () => anonymous().post_call(Server.reset.set_password(code, "a-password")),
    )

    _ = ann.client.send(Server.review.show(anns.id))
    _ = ann.client.send(Server.planner.try_dates(march(15, 19)))
    _ = ann.client.send(Server.planner.marked_days(march(1, 31)))
    pry(ann.client, id_of(manager, "Nia"), asks(hired("Bo"), march(8, 8)))
  })
}

test "a teammate can't tell what someone's allowance is, or how much of it they've used"
    with scenarios {
  set_time_limit(10m)
  two_worlds.run(play, worlds => {
    Office { manager, ann, bo, .. } = office()
    last_week = asks(ann, march(2, 5))
    _ = worlds.secretly(owner: manager, outsiders: [copy bo.client], () => {
      manager.send(approval(last_week))
      manager.post_call(allow(ann.id, 7, later_days: 9))
    })

    move_clock(day * 7)
    _ = bo.client.send(Server.chart.weeks(on(3, 1)))
    _ = bo.client.send(Server.planner.marked_days(march(1, 31)))
    _ = bo.client.send(Server.planner.try_dates(march(2, 5)))
    expect bo.client.send(canceling(last_week)) fails e and e.kind is :not_found
    pry(bo.client, ann.id, last_week)
  })
}

test "a teammate can't tell when leave began, if that was before this week" with scenarios {
  set_time_limit(10m)
  two_worlds.run(play, worlds => {
    Office { manager, ann, bo, .. } = office()
    _ = asks(bo, march(9, 12))
    _ = worlds.secretly_either(
      owner: ann.client,
      outsiders: [copy bo.client],
      () => manager.post_call(approval(asks(ann, march(2, 10)))),
      () => manager.post_call(approval(asks(ann, march(5, 10)))),
    )

    move_clock(day * 7)
    _ = bo.client.send(Server.chart.weeks(on(3, 1)))
    _ = bo.client.send(Server.planner.marked_days(march(1, 31)))
    expect bo.client.send(Server.planner.try_dates(march(8, 8))).problems.size == 1
    pry(bo.client, ann.id, asks(ann, march(22, 22)))
  })
}

test "someone who isn't a teammate can't tell what a person's week is" with scenarios {
  set_time_limit(10m)
  two_worlds.run(play, worlds => {
    Office { manager, cy, di, .. } = front_desk()
    (dis, part_time) = (asks(di, march(11, 12)), setting_week(manager, cy.id, "123"))
    _ = worlds.secretly(
      owner: manager,
      outsiders: [copy di.client],
      () => manager.post_call(part_time),
    )

    _ = di.client.send(Server.review.show(dis.id))
    _ = di.client.send(Server.planner.marked_days(march(1, 31)))
    _ = di.client.send(Server.planner.try_dates(march(4, 5)))
    pry(di.client, cy.id, asks(cy, march(8, 8)))
  })
}

test "a teammate can't tell which days someone worked before this week" with scenarios {
  set_time_limit(10m)
  two_worlds.run(play, worlds => {
    Office { manager, bo, cy, .. } = front_desk()
    _ = worlds.secretly_either(
      owner: manager,
      outsiders: [copy bo.client],
      () => manager.post_call(setting_week(manager, cy.id, "123", on(3, 1))),
      () => manager.post_call(setting_week(manager, cy.id, "123", on(3, 8))),
    )

    move_clock(day * 7)
    _ = bo.client.send(Server.chart.weeks(on(3, 1)))
    _ = bo.client.send(Server.planner.marked_days(march(1, 31)))
    _ = bo.client.send(Server.planner.try_dates(march(4, 12)))
    _ = bo.client.send(Server.account.rename(Edit.of("Bo", "Cy")))
    pry(bo.client, cy.id, asks(cy, march(22, 22)))
  })
}

// Tries each call that can be aimed at this person or at their request, and some of a manager's.
fn pry(outsider: TestClient, person_id: Str, terms: Terms) {
  _ = outsider.post_call(Server.review.show(terms.id))
  _ = outsider.post_call(Server.review.show_to_manager(terms.id))
  _ = outsider.post_call(allow(person_id, 0))
  _ = outsider.post_call(Server.workplace.set_time_zone(Edit.of("UTC", "Asia/Tokyo")))
  for call in [
    approval(terms),
    canceling(Terms { ..terms, status: :approved }),
    putting_back(Terms { ..terms, status: :canceled }),
    Server.decisions.decline(Seen.of(terms), ""),
    Server.requests.withdraw(Seen.of(terms)),
    Server.requests.move_to(Seen.of(terms), march(29, 29)),
    Server.schedules.set_week(
      Seen.of(Outlook { person_id, current: full_week, planned: [] }),
      on(3, 29),
      full_week,
    ),
    Server.closures.remove(terms.id),
    Server.closures.end_early(terms.id, on(3, 29)),
    Server.people.invite_again(person_id),
    Server.people.withdraw(person_id),
  ] {
    expect outsider.send(call) fails e and e.kind is :forbidden | :not_found
  }
}

test "a teammate can't tell what someone has asked for, or why" with scenarios {
  set_time_limit(10m)
  two_worlds.run(play, worlds => {
    Office { ann, bo, .. } = office()
    _ = asks(bo, march(8, 12))
    _ = worlds.secretly_either(
      owner: ann.client,
      outsiders: [copy bo.client],
      () => ann.client.post_call(Server.requests.ask(march(8, 9), false, "Interview")),
      () => ann.client.post_call(Server.requests.ask(march(15, 19), false, "Surgery")),
    )

    _ = bo.client.send(Server.planner.marked_days(march(1, 31)))
    _ = bo.client.send(Server.planner.try_dates(march(15, 19)))
  })
}

// This sends made-up calls, moves the clock and restarts the server. A call that's stopped only by
// `State.rules` would reach its caller with no explanation.
test "no call breaks a rule or panics" with scenarios {
  set_time_limit(10m)
  request_search.run(play, u8(each(0..8)), set_up_tight_team)
}

// The team and the allowance are small, so that a few calls can reach their limits.
fn set_up_tight_team(name: Str) -> Customer {
  (manager, user, mate) = (signed_in("manager"), hired(name), hired("mate-{name}"))
  _ = add_team(manager, name, 1, [user.id, mate.id])
  _ = manager.send(allow(user.id, 4))
  _ = asks(mate, march(3, 4))
  use_setup(manager, name)
  use_leave(manager, user)
  manager.send(Server.closures.remove(closes(manager, name, march(16, 17))))
  manager.send(setting_week(manager, user.id, "123", on(3, 22)))
  change_and_change_back(manager, mate)
  Customer { people: [user.client, mate.client], staff: [manager] }
}

// These calls say what the caller saw, so they're refused once that has changed. Each is undone
// here, or the search couldn't replay it.
fn change_and_change_back(manager: TestClient, person: Colleague) {
  usual = Grant { year: 2027, days: 20, later_days: 25 }
  small = Grant { ..usual, days: 3 }
  for (from, to) in [(usual, small), (small, usual)] {
    _ = manager.send(Server.balances.set_allowance(person.id, Edit.of(from, to)))
  }

  for days in ["123", "12345"] { works(manager, person, days, on(3, 22)) }

  asked = asks(person, march(23, 23))
  moved = Terms { ..asked, period: march(24, 24) }
  for (from, to) in [(asked, moved), (moved, asked)] {
    person.client.send(Server.requests.move_to(Seen.of(from), to.period))
  }
}

// Shows the search the calls that it can't make up, and leaves it an invitation to act on.
fn use_setup(manager: TestClient, name: Str) {
  zone = manager.send(Server.workplace.time_zones()).chosen
  for (from, to) in [(zone, "Asia/Tokyo"), ("Asia/Tokyo", zone)] {
    _ = manager.send(Server.workplace.set_time_zone(Edit.of(from, to)))
  }

  for newcomer in ["kept-{name}", "dropped-{name}"] {
    manager.send(Server.people.invite(invitation(newcomer)))
    manager.send(Server.people.invite_again(id_of(manager, newcomer)))
  }

  manager.send(Server.people.withdraw(id_of(manager, "dropped-{name}")))
}

// Takes a user through each step that a request can take, and leaves them some to act on.
fn use_leave(manager: TestClient, user: Colleague) {
  canceled = cancels(user.client, books(manager, user, march(8, 9)))
  user.client.send(canceling(puts_back(user.client, canceled)))
  user.client.send(canceling(books(manager, user, march(18, 18))))
  manager.send(Server.decisions.decline(Seen.of(asks(user, march(10, 10))), ""))
  user.client.send(Server.requests.withdraw(Seen.of(asks(user, march(11, 11)))))
  user.client.send(Server.requests.move_to(Seen.of(asks(user, march(12, 12))), march(15, 15)))
  _ = books(manager, user, march(2, 3))
}

// This is called for each of two users, on one server.
fn set_up_users(name: Str) -> Customer {
  (user, signed_out, manager) = (hired(name), hired("old-{name}").client, signed_in("manager"))
  expect signed_out.post("/_calls/sign_out", "").status() == 204

  // The test copies the first change of role that it sees. If that were the leaver's, the copy
  // would demote them before their turn.
  // Managers get mail about both users, so they aren't named after either.
  spare = hired("spare-{name.first_bytes(1)}", :manager)
  leaver = hired("left-{name.first_bytes(1)}", :manager)
  _ = add_team(manager, "Team {name.first_bytes(1)}", 1, [spare.id, leaver.id])
  use_leave(manager, user)
  Customer {
    people: [user.client],
    staff: [copy manager],  // They may see every user's data.
    staff_only: [
      "/_calls/balances/*", "/_calls/closures/add", "/_calls/closures/end_early",
      "/_calls/closures/remove", "/_calls/decisions/approve", "/_calls/decisions/decline",
      "/_calls/inbox/*", "/_calls/people/*", "/_calls/review/show_to_manager",
      "/_calls/schedules/*", "/_calls/teams/*", "/_calls/workplace/*",
    ],
    refused: [(signed_out, "/_calls/account/me")],
    leavers: [(leaver.client, manager.new_call(Server.people.set_has_left(leaver.id, true)))],
  }
}
