import test_tabs { BrowserTab, css, role }
import server/scenarios { TestClient, becomes_true, day, move_clock }
import ../share/periods { on }
import ./main { play }
import ./office {
  Office, accepts, add_team, front_desk, hired, id_of, invitation, newcomer, signed_in, works,
}
import ./people

with scenarios

fn first_team(manager: TestClient) -> ListedTeam {
  copy manager.send(Server.teams.overview()).teams[0]
}

fn pick_member(tab: BrowserTab, name: Str) {
  tab.type(css("#members"), name)
  tab.click(role(:option, "{name} {name.lower_ascii()}@example.com"))
}

test "a manager adds, edits and deletes a team" with test_tabs {
  play(() => {
    for name in ["Ann", "Bo", "Cy", "Di"] { _ = hired(name) }
    tab = signed_in("manager").open_tab("/teams")
    expect tab.is_visible("No teams yet")

    tab.click("New team")
    tab.type("Team name", "Front desk")
    for name in ["Cy", "Ann", "Di"] { pick_member(tab, name) }
    tab.type("Minimum present on weekdays", "4")
    tab.click("Add team")
    expect tab.is_visible("That's more people than the team has.")
    tab.type("Minimum present on weekdays", "3")
    tab.click("Add team")
    expect tab.texts(css(".members .name")) == ["Ann", "Cy", "Di"]
    expect tab.texts(css(".slack span")) == ["Needs 3 of 3 present", "Nobody can be away"]

    tab.click("Edit Front desk")
    pick_member(tab, "Bo")
    tab.click("Save")
    expect tab.texts(css(".slack span")) == ["Needs 3 of 4 present", "1 can be away"]

    tab.click("Delete Front desk")
    tab.click(css("dialog .danger"))
    expect tab.is_visible("No teams yet")
  })
}

test "a card says how many can be away on each weekday, by the weeks in force today"
    with test_tabs {
  play(() => {
    Office { manager, bo, cy, .. } = front_desk()
    works(manager, cy, "123")
    works(manager, bo, "1234", on(3, 2))
    tab = manager.open_tab("/teams")
    expect tab.texts(css(".slack .badge"))
      == ["Mon to Wed: 1 can be away", "Thu and Fri: Nobody can be away"]

    move_clock(day)
    tab.reload()
    expect tab.texts(css(".slack .badge"))
      == ["Mon to Wed: 1 can be away", "Thu: Nobody can be away", "Fri: Short by 1"]
  })
}

test "a member is marked as invited until they accept" with test_tabs {
  play(() => {
    manager = signed_in("manager")
    _ = add_team(manager, "First aiders", 1, [hired("Ann").id, newcomer("Nia")])
    tab = manager.open_tab("/teams")
    expect tab.texts(css(".members .name, .members .badge")) == ["Ann", "Nia", "Invited"]
    accepts("Nia")
    expect becomes_true(5s, () => not tab.is_visible("Invited"))
  })
}

test "a team can't count someone twice or someone unknown, or take another's name" {
  play(() => {
    (manager, ann) = (signed_in("manager"), hired("Ann").id)
    _ = add_team(manager, "Front desk", 1, [ann])
    expect add_team(manager, "front DESK", 1, [ann]) fails e
      and e.message.contains("already a team")
    expect add_team(manager, "Keys", 1, [ann, "ghost"]) fails e and e.kind is :invalid

    twice = `{"details":{"name":"Keys","minimum":2,"members":["ID","ID"]}}`.replace("ID", ann)
    expect manager.post("/_calls/teams/add", twice).contains("List each member only once.")
  })
}

test "a team that another manager has changed isn't overwritten or deleted unseen" {
  play(() => {
    (manager, ann, bo) = (signed_in("manager"), hired("Ann", :manager), hired("Bo"))
    id = add_team(manager, "Front desk", 1, [ann.id, bo.id])
    seen = first_team(manager)
    raise = Edit.of(seen.details, Details { ..seen.details, minimum: 2 })
    rename = Edit.of(seen.details, Details { ..seen.details, name: "Desk" })
    _ = ann.client.send(Server.teams.update(id, raise))
    expect manager.send(Server.teams.update(id, rename)) fails e and e.code == "changed_elsewhere"
    expect manager.send(Server.teams.delete(Seen.of(seen))) fails e
      and e.code == "changed_elsewhere"
  })
}

test "someone who leaves, or whose invitation is withdrawn, no longer counts as cover" {
  play(() => {
    (manager, ann, bo) = (signed_in("manager"), hired("Ann").id, hired("Bo").id)
    manager.send(Server.people.invite(invitation("Cy")))
    cy = id_of(manager, "Cy")
    _ = add_team(manager, "Front desk", 2, [ann, bo, cy])
    manager.send(Server.people.set_has_left(ann, true))
    manager.send(Server.people.withdraw(cy))
    expect first_team(manager).details.members == [bo]
    expect add_team(manager, "Keys", 1, [ann]) fails e
      and e.message.contains("no longer works here")
  })
}
