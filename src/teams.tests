import test_tabs
import server/scenarios
import ./account { signed_in }
import ./main { play }

with scenarios

test "a new workplace has no teams" with test_tabs {
  play(() => {
    expect signed_in("manager").open_tab("/teams").is_visible("No teams yet")
  })
}
