import calls { Edit }
import test_tabs { css }
import server/scenarios
import ../share/periods { Period, on }
import ./account { signed_in }
import ./chart
import ./main { play }
import ./office { Office, asks, office }
import ./planner
import ./review
import ./summaries

with scenarios

const april_week = Period.between(on(4, 5), on(4, 9))

test "a manager can tell two people with one name apart, and an employee gets neither address"
    with test_tabs {
  play(() => {
    Office { manager, ann, bo, cy, .. } = office()
    expect cy.client.send(Server.account.rename(Edit.of("Cy", "Bo"))) == "Bo"
    (bos, cys) = (asks(bo, april_week), asks(cy, april_week))

    tab = manager.open_tab("/requests")
    expect tab.texts(css(".inbox strong")) == ["Bo", "Bo"]
    expect tab.texts(css(".inbox .email")) == ["bo@example.com", "cy@example.com"]
    for (terms, email) in [(bos, "bo@example.com"), (cys, "cy@example.com")] {
      tab.visit("/requests/{terms.id}")
      expect tab.texts(css(".email")) == [email]
    }

    tab.visit("/teams")
    tab.click("New team")
    tab.type(css("#members"), "Bo")
    expect tab.texts(css("[role=option] .email")) == ["bo@example.com", "cy@example.com"]
    tab.click(css("[role=option] .email", text: "cy@example.com"))
    tab.press("tab")
    expect tab.texts(css("dialog .email")) == ["cy@example.com"]

    anns = asks(ann, april_week)
    for reply in [
      ann.client.post_call(Server.account.me()),
      ann.client.post_call(Server.summaries.mine()),
      ann.client.post_call(Server.chart.weeks(april_week.first)),
      ann.client.post_call(Server.planner.try_dates(april_week)),
      ann.client.post_call(Server.planner.marked_days(april_week)),
      ann.client.post_call(Server.review.show(anns.id)),
      ann.client.post_call(Server.review.show(bos.id)),
    ] {
      expect not reply.contains("@example.com")
    }
  })
}
