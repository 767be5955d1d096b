import test_tabs { open_tab }
import server/scenarios
import ./main { play }
import ./office { add_team, hired, sign_in_by_form, signed_in }

test "signing in takes the right password, which its owner can change" with scenarios, test_tabs {
  play(() => {
    (_, tab) = (hired("ann"), open_tab("/"))
    sign_in_by_form(tab, "ann", "a-wrong-one")
    expect tab.is_visible("Those details don't match an account.")
    sign_in_by_form(tab, "ann", "a-password")
    tab.visit("/account")
    tab.type("Current password", "a-password")
    tab.type("New password", "another-password")
    tab.click("Change password")
    expect tab.is_visible("Your password has been changed.")
  })
}

test "a person changes their own name" with scenarios, test_tabs {
  play(() => {
    tab = signed_in("manager").open_tab("/account")
    tab.type("Your name", "Maya Okafor")
    tab.click("Save name")
    expect tab.has_text("Account", "Maya Okafor")
  })
}

test "a manager is shown how to set up, until there's a team" with scenarios, test_tabs {
  play(() => {
    (manager, ann) = (signed_in("manager"), hired("Ann"))
    expect manager.open_tab("/").is_visible("Set up your workplace")
    expect not ann.client.open_tab("/").is_visible("Set up your workplace")
    _ = add_team(manager, "Front desk", 1, [ann.id])
    expect not manager.open_tab("/").is_visible("Set up your workplace")
  })
}
