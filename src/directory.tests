import calls { Edit }
import test_tabs { css }
import server/scenarios
import ../share/periods { Period, on }
import ./account
import ./chart
import ./main { play }
import ./office { Office, add_team, asks, hired, office, signed_in }
import ./planner
import ./review
import ./state { UserName }
import ./summaries
import ./teams

with scenarios

const april_week = Period.between(on(4, 5), on(4, 9))

test "a manager can tell two people with one name apart, and an employee gets neither address"
    with test_tabs {
  play(() => {
    Office { manager, ann, bo, cy, .. } = office()
    expect cy.client.send(Server.account.rename(Edit.of("Cy", "Bo"))) == "Bo"
    (bos, cys) = (asks(bo, april_week), asks(cy, april_week))

    tab = manager.open_tab("/requests")
    expect tab.texts(css(".inbox strong")) == ["Bo", "Bo"]
    expect tab.texts(css(".inbox .email")) == ["bo@example.com", "cy@example.com"]
    for (terms, email) in [(bos, "bo@example.com"), (cys, "cy@example.com")] {
      tab.visit("/requests/{terms.id}")
      expect tab.texts(css(".email")) == [email]
    }

    tab.visit("/teams")
    tab.click("New team")
    tab.type(css("#members"), "Bo")
    expect tab.texts(css("[role=option] .email")) == ["bo@example.com", "cy@example.com"]
    tab.click(css("[role=option] .email", text: "cy@example.com"))
    tab.press("tab")
    expect tab.texts(css("dialog .email")) == ["cy@example.com"]

    anns = asks(ann, april_week)
    for reply in [
      ann.client.post_call(Server.account.me()),
      ann.client.post_call(Server.summaries.mine()),
      ann.client.post_call(Server.chart.weeks(april_week.first)),
      ann.client.post_call(Server.planner.try_dates(april_week)),
      ann.client.post_call(Server.planner.marked_days(april_week)),
      ann.client.post_call(Server.review.show(anns.id)),
      ann.client.post_call(Server.review.show(bos.id)),
    ] {
      expect not reply.contains("@example.com")
    }
  })
}

// A name is its owner's to choose, so it can pass for a teammate's, or for their address.
type Alias = Text where it.size <= 20
type Disguise = as_bo | as_address | as_both | other(Alias)

fn name_for(disguise: Disguise) -> UserName? {
  match disguise {
    :as_bo => UserName.of("Bo")
    :as_address => UserName.of("bo@example.com")
    :as_both => UserName.of("Bo (bo@example.com)")
    :other(alias) => UserName.of(alias)
  }
}

test "whatever someone is called, a manager acts on the person whose address they're shown" (
  disguise: Disguise,
) with test_tabs {
  set_time_limit(5m)
  name = name_for(disguise) else return
  play(() => {
    (manager, bo, cy) = (signed_in("manager"), hired("Bo"), hired("Cy"))
    _ = cy.client.send(Server.account.rename(Edit.of("Cy", name)))
    (cys, _) = (asks(cy, april_week), asks(bo, april_week))

    tab = manager.open_tab("/requests")
    expect tab.texts(css(".inbox .email")) == ["cy@example.com", "bo@example.com"]
    tab.click(css(".inbox li:first-child button"))
    expect cy.client.send(Server.review.show(cys.id))?.summary.stage == :approved

    tab.click("All requests")
    tab.click(css("tbody .email", text: "cy@example.com"))
    expect tab.address() == "/requests/{cys.id}" and tab.texts(css(".email")) == ["cy@example.com"]

    _ = add_team(manager, "Keys", 1, [bo.id])
    tab.visit("/teams")
    tab.click("Edit Keys")
    tab.press_in(css("#members"), "down")
    tab.click(css("[role=option] .email", text: "cy@example.com"))
    tab.press("tab")
    expect tab.texts(css("dialog .email")) == ["bo@example.com", "cy@example.com"]
    tab.click("Save")
    expect manager.send(Server.teams.overview()).teams[0].details.members == [bo.id, cy.id]
  })
}
