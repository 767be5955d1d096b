// Follows the steps under "Trying it" in README.md, so change the two together.
import test_tabs { BrowserTab, css, open_tab, role }
import server/scenarios { becomes_true, checkpoint }
import ./main { play }
import ./office { mailed_code, sign_in_by_form }

fn enter_the_week(tab: BrowserTab) {
  tab.click("My leave")
  tab.type("First day", "2027-07-12")
  tab.type("Last day", "2027-07-16")
}

fn approve_the_request(tab: BrowserTab) {
  tab.click(css("nav a[href='/requests']"))
  tab.click(css(".inbox button", text: "Approve"))
}

test "the README's example runs as shown" with scenarios, test_tabs {
  play(() => {
    (manager, since) = (open_tab("/"), checkpoint())
    sign_in_by_form(manager, "manager", "a-password")

    for target in ["People", "Invite"] { manager.click(target) }
    manager.type("Their name", "Ann")
    manager.type("Their email", "ann@example.com")
    for field in ["Days off in 2027", "Days in each later year"] { manager.type(field, "20") }
    manager.click("Send invitation")

    ann = open_tab("/reset#{mailed_code("Ann", since)}", browser: "private")
    ann.type("Password", "her-own-password")
    for target in ["Set password", "Sign in with it"] { ann.click(target) }
    sign_in_by_form(ann, "ann", "her-own-password")

    manager.click(role(:link, "Teams"))
    manager.click("New team")
    manager.type("Team name", "Front desk")
    for name in ["Ann", "Manager"] {
      manager.type(css("#members"), name)
      manager.click(role(:option, "{name} {name.lower_ascii()}@example.com"))
    }

    expect manager.value("Minimum present on weekdays") == "1"
    manager.click("Add team")

    enter_the_week(manager)
    manager.click("Send request")
    approve_the_request(manager)

    enter_the_week(ann)
    expect ann.is_visible(
      "Front desk would be short on Jul 12–16. It needs 1, and would be down to 0."
    )
    expect ann.texts(css(".suggestions strong")) == ["Jul 5–9, 2027", "Jul 19–23, 2027"]
    ann.click("Jul 19–23, 2027")
    expect ann.is_visible("Every team keeps its minimum.")
    ann.click("Send request")

    expect becomes_true(5s, () => manager.is_visible("Jul 19–23, 2027 · 5 days"))
    approve_the_request(manager)
    expect becomes_true(5s, () => ann.is_visible("15 days left of 20 in 2027"))
    ann.visit("/calendar?start=2027-07-12")
    expect ann.texts(css(".bar"))
      == [19, 20, 21, 22, 23].map(day => "Ann is away on Jul {day}")
        + [12, 13, 14, 15, 16].map(day => "Manager is away on Jul {day}")
  })
}
