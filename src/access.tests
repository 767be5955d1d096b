import server/access_test { Customer }
import server/scenarios { anonymous }
import server/two_worlds
import ./account { signed_in }
import ./main { play }
import ./people { Invitation, invitation, invited }

// This fails if a user can see or change what's another's, or use what's only for managers. It
// finds each export by itself.
test "each route keeps users apart" with scenarios {
  set_time_limit(5m)
  access_test.run(play, set_up_users, [:shared("/_calls/reset/*")])
}

// The test above lets a `:shared` route send anything. This one plays a scene twice, changing only
// a secret, and fails if any route then sends an outsider something different.
test "only a manager can tell what someone's email address is" with scenarios {
  set_time_limit(5m)
  two_worlds.run(play, worlds => {
    (manager, bo) = (signed_in("manager"), invited("bo").client)
    _ = worlds.secretly_either(
      owner: manager,
      outsiders: [bo, anonymous()],
      () => manager.post_call(Server.people.invite(invitation("Ann"))),
      () => manager.post_call(Server.people.invite(Invitation {
        ..invitation("Amy"),
        name: "Ann",
      })),
    )
  })
}

// This is called for each of two users, on one server.
fn set_up_users(name: Str) -> Customer {
  (user, signed_out, manager) = (invited(name), invited("old-{name}").client, signed_in("manager"))
  expect signed_out.post("/_calls/sign_out", "").status() == 204

  // The test copies the first change of role that it sees. If that were the leaver's, the copy
  // would demote them before their turn.
  _ = invited("spare-{name}", :manager)
  leaver = invited("left-{name}", :manager)
  Customer {
    people: [user.client],
    staff: [copy manager],  // They may see every user's data.
    staff_only: [
      "/_calls/balances/*", "/_calls/decisions/approve", "/_calls/decisions/decline",
      "/_calls/inbox/*", "/_calls/people/*", "/_calls/teams/*", "/_calls/workplace/*",
    ],
    refused: [(signed_out, "/_calls/account/me")],
    leavers: [(leaver.client, manager.new_call(Server.people.set_has_left(leaver.id, true)))],
  }
}
