import tasks
import test_tabs { css }
import server/scenarios { anonymous, checkpoint, wait }
import ../share/periods { march }
import ./main { play }
import ./office {
  Colleague, Office, asks, books, days_left, front_desk, hired, id_of, invitation, mailed_code,
  signed_in,
}
import ./summaries
import ./people
import ./reset

with scenarios

test "an employee can't invite anyone, give a role or remove anyone" {
  play(() => {
    (ann, bo) = (hired("Ann"), hired("Bo"))
    for call in [
      Server.people.invite(invitation("Cy")),
      Server.people.set_role(ann.id, :manager),
      Server.people.set_has_left(bo.id, true),
      Server.people.withdraw(bo.id),
    ] {
      expect ann.client.send(call) fails e and e.kind is :forbidden
    }
  })
}

test "a manager can demote or remove another, even the first, but not themselves" {
  play(() => {
    (Colleague { client: ann, id }, first) = (hired("Ann", :manager), signed_in("manager"))
    ann.send(Server.people.set_role(id_of(ann, "Manager"), :employee))
    expect first.send(Server.people.list()) fails e and e.kind is :forbidden
    ann.send(Server.people.set_has_left(id_of(ann, "Manager"), true))
    expect first.send(Server.people.list()) fails e and e.kind is :signed_out
    expect ann.send(Server.people.set_has_left(id, true)) fails e and e.kind is :forbidden
  })
}

test "a manager invites someone, sets their allowance, promotes them and removes them"
    with test_tabs {
  play(() => {
    (tab, since) = (signed_in("manager").open_tab("/people"), checkpoint())
    tab.click("Invite")
    tab.type("Their name", "Ann")
    tab.type("Their email", "ann@example.com")
    tab.type("Days off in 2027", "12")
    tab.type("Days in each later year", "24")
    tab.click("Send invitation")
    expect tab.texts(css("tbody tr:first-child td"))[2..7] == ["Mon to Fri", "12", "0", "12", "24"]
    expect tab.is_visible("Invited")
    anonymous().send(Server.reset.set_password(mailed_code("Ann", since), "a-password"))
    ann = signed_in("Ann")

    tab.reload()
    tab.click("Change Ann")
    tab.click("Set allowance")
    tab.type("Days off in 2027", "300")
    tab.click("Save")
    expect tab.is_visible("Enter a number of days from 0 to 262.")
    tab.type("Days off in 2027", "15")
    tab.click("Save")
    expect tab.texts(css("tbody tr:first-child td"))[2..7] == ["Mon to Fri", "15", "0", "15", "24"]

    for button in ["Change Ann", "Make a manager", "Make manager"] { tab.click(button) }
    expect ann.send(Server.people.list()).size == 2
    for button in ["Change Ann", "Mark as having left", "Remove"] { tab.click(button) }
    expect ann.send(Server.people.list()) fails e and e.kind is :signed_out
  })
}

test "a manager who is let back in has their role and their leave, but no team or waiting request" {
  play(() => {
    Office { manager, bo, .. } = front_desk()
    manager.send(Server.people.set_role(bo.id, :manager))
    _ = (books(manager, bo, march(8, 12)), asks(bo, march(22, 23)))
    for has_left in [true, false] { manager.send(Server.people.set_has_left(bo.id, has_left)) }

    back = signed_in("Bo")
    listed = back.send(Server.people.list()).first_where(it => it.is_you) else never
    expect listed.role is :manager and listed.teams == "" and days_left(manager, bo).0 == 15
    expect back.send(Server.summaries.mine()).upcoming
        .map(it => (it.terms.period, it.stage, it.note))
      == [(march(8, 12), :approved, ""), (march(22, 23), :declined, "They no longer work here.")]
  })
}

test "a new link replaces an invitation's first one" {
  play(() => {
    (manager, start) = (signed_in("manager"), checkpoint())
    manager.send(Server.people.invite(invitation("Ann")))
    (first_code, since) = (mailed_code("Ann", start), checkpoint())
    manager.send(Server.people.invite_again(id_of(manager, "Ann")))
    expect anonymous().send(Server.reset.set_password(first_code, "a-password")) fails _
    anonymous().send(Server.reset.set_password(mailed_code("Ann", since), "a-password"))
  })
}

test "inviting an address a second time doesn't replace the person who has it" {
  play(() => {
    manager = signed_in("manager")
    manager.send(Server.people.invite(invitation("Ann")))
    mistyped = Invitation { ..invitation("Ann"), name: "Anna", days: 5 }
    expect manager.send(Server.people.invite(mistyped)) fails e
      and e.message == "Ann has already been invited at that address."
  })
}

test "no invitation changes anyone who is listed already" {
  play(() => {
    (manager, _, bo) = (signed_in("manager"), hired("Ann"), hired("Bo"))
    manager.send(Server.people.set_has_left(bo.id, true))
    since = checkpoint()
    manager.send(Server.people.invite(invitation("Cy")))
    (code, everyone) = (mailed_code("Cy", since), manager.send(Server.people.list()))

    for person in everyone {
      for email in [copy person.email, person.email.upper_ascii(), " {person.email} "] {
        _ = manager.post_call(Server.people.invite(Invitation {
          ..invitation("Di"),
          email,
          days: 5,
        }))

        expect manager.send(Server.people.list()) == everyone
      }
    }

    anonymous().send(Server.reset.set_password(code, "a-password"))
  })
}

test "of two managers who demote or remove each other at once, one is left" {
  play(() => {
    (first, ann) = (signed_in("manager"), hired("Ann", :manager))
    (managers, others) = ([first, ann.client], [ann.id, id_of(first, "Manager")])
    is_removal = each(false, true)
    simulate(only: [], () => {
      replies = tasks.map_index(
        2,
        i => managers[i].post_call(
          if is_removal {
            Server.people.set_has_left(others[i], true)
          } else {
            Server.people.set_role(others[i], :employee)
          }
        ),
      )

      expect replies.count(reply => reply.status() == 200) == 1
    })
  })
}

test "a made-up code sets no password, and nor does the code of someone who has since left" {
  play(() => {
    (manager, ann) = (signed_in("manager"), hired("Ann"))
    wait(1h)
    since = checkpoint()
    anonymous().send(Server.reset.send_link("ann@example.com"))
    mailed = mailed_code("Ann", since)
    manager.send(Server.people.set_has_left(ann.id, true))
    for code in [mailed, "", ".", "x".repeat(9000), "{ann.id}.x"] {
      expect anonymous().post_call(Server.reset.set_password(code, "a-new-password")).status()
        == 400
    }
  })
}
