// The warning that cover rests on someone who hasn't accepted their invitation.
import test_tabs { css }
import server/scenarios { TestClient, anonymous, becomes_true, checkpoint, day, move_clock }
import ../share/periods { march, on }
import ./main { play }
import ./office {
  accepts, add_team, approval, asks, books, canceling, closes, hired, mailed_code, newcomer,
  setting_week, signed_in, works,
}
import ./requests { Terms }
import ./reset
import ./summaries

with scenarios

fn about_nia(team: Str) -> Text {
  "{team} would be short without Nia, who hasn't accepted their invitation."
}

// Returns the warnings on a request's screen. The inbox, which has no other request, has to agree.
fn warnings(manager: TestClient, terms: Terms) -> List<Text> {
  tab = manager.open_tab("/requests")
  in_inbox = tab.texts(css(".reliance"))
  tab.visit("/requests/{terms.id}")
  expect tab.texts(css(".reliance")) == in_inbox
  tab.close()
  in_inbox
}

test "a manager is warned that the cover hasn't joined, and can still approve" with test_tabs {
  play(() => {
    (manager, ann) = (signed_in("manager"), hired("Ann"))
    _ = add_team(manager, "First aiders", 1, [ann.id, newcomer("Nia")])
    anns = asks(ann, march(8, 12))
    expect warnings(manager, anns) == [about_nia("First aiders")]

    own_tab = ann.client.open_tab("/requests/{anns.id}")
    expect own_tab.is_visible("Every team keeps its minimum.")
      and own_tab.count(css(".reliance")) == 0
    manager.open_tab("/requests").click("Approve Ann, Mar 8–12, 2027")
    expect ann.client.send(Server.summaries.mine()).years[0].balance.left == 15
    expect warnings(manager, anns) == []
  })
}

test "the warning outlasts the invitation, and goes when a new one is accepted" with test_tabs {
  play(() => {
    (ann, since) = (hired("Ann"), checkpoint())
    _ = add_team(signed_in("manager"), "First aiders", 1, [ann.id, newcomer("Nia")])
    (code, anns) = (mailed_code("Nia", since), asks(ann, Period.between(on(6, 7), on(6, 11))))
    move_clock(day * each(8, 90))
    expect anonymous().send(Server.reset.set_password(code, "a-password")) fails _

    manager = signed_in("manager")
    expect warnings(manager, anns) == [about_nia("First aiders")]
    expect manager.open_tab("/teams").is_visible("Invited")
    tab = manager.open_tab("/requests")
    accepts("Nia")
    expect becomes_true(5s, () => tab.count(css(".reliance")) == 0)
    expect warnings(manager, anns) == [] and not manager.open_tab("/teams").is_visible("Invited")
  })
}

test "the warning comes and goes with teammates' leave, and is only for a request that passes"
    with test_tabs {
  play(() => {
    (manager, ann, bo, cy) = (signed_in("manager"), hired("Ann"), hired("Bo"), hired("Cy"))
    _ = add_team(manager, "Front desk", 2, [ann.id, bo.id, cy.id, newcomer("Nia")])
    anns = asks(ann, march(8, 12))
    expect warnings(manager, anns) == []
    bos = books(manager, bo, march(12, 12))
    expect warnings(manager, anns) == [about_nia("Front desk")]

    if each(true, false) {
      bo.client.send(canceling(bos))
    } else {
      _ = books(manager, cy, march(12, 12))
      short = "Front desk would be short on Mar 12. It needs 2, and would be down to 1."
      expect manager.open_tab("/requests").texts(css(".finding")) == [short]
      expect manager.send(approval(anns)) fails e and e.message == short
    }

    expect warnings(manager, anns) == []
  })
}

test "the warning names each team that needs newcomers, with its own, even for a manager's leave"
    with test_tabs {
  play(() => {
    (ann, bo) = (hired("Ann", :manager), hired("Bo"))
    (nia, omar, pat) = (newcomer("Nia"), newcomer("Omar"), newcomer("Pat"))
    _ = add_team(ann.client, "Front desk", 2, [ann.id, bo.id, nia, omar])
    _ = add_team(ann.client, "Key holders", 1, [ann.id, bo.id, pat])
    _ = add_team(ann.client, "Lab", 1, [pat])
    _ = add_team(ann.client, "First aiders", 1, [ann.id, nia])
    expect warnings(ann.client, asks(ann, march(8, 12))) == [
      "Front desk would be short without Nia and Omar, who haven't accepted their invitations.",
      about_nia("First aiders"),
    ]
  })
}

test "the warning goes by working days, and names only the newcomers who would be at work"
    with test_tabs {
  play(() => {
    (manager, ann, bo, omar) = (signed_in("manager"), hired("Ann"), hired("Bo"), newcomer("Omar"))
    _ = add_team(manager, "Front desk", 1, [ann.id, bo.id, newcomer("Nia"), omar])
    anns = asks(ann, march(8, 12))
    manager.send(setting_week(manager, omar, "1234"))
    expect warnings(manager, anns) == []
    works(manager, bo, "1234")
    expect warnings(manager, anns) == [about_nia("Front desk")]

    if each(true, false) {
      works(manager, ann, "1234")
    } else {
      _ = closes(manager, "Refit", march(12, 12))
    }

    expect warnings(manager, anns) == []
  })
}
