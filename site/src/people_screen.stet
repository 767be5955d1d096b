// The manager's list of everyone, with their weeks and balances.
import avatar { Avatar }
import icons { Icon }
import extra/data_table
import widgets/dialog
import widgets/menus
import widgets/toasts
import ../../src/people { ListedPerson }
import ./layout { Shell }
import ./people_dialogs { AllowanceDialog, InviteDialog, WeekDialog }
import ./week_summary { WeekSummary }

view PeopleScreen() at "/people" in Shell {
  live everyone = await Server.people.list()
  live year = @everyone.first()?.this_year.year else panic("the manager is always listed")
  live columns = [
    data_table.column("name", "Name", also_shows: ["email"]),
    data_table.column("teams", "Teams", cell_class: "wrap"),
    data_table.column("weeks", "Week", cell_class: "wrap", has_data: false),
    data_table.column("this_year.allowance", "{@year} allowance"),
    data_table.column("this_year.approved", "Approved"),
    data_table.column("this_year.left", "Left"),
    data_table.column("next_year.left", "Left in {@year + 1}"),
    data_table.actions_column("Actions"),
  ]
  live table = data_table.table(@everyone, person => person.id, @columns, default_sort: "name")
  var is_inviting = false
  var editing_id: Text? = none
  var scheduling_id: Text? = none

  <title>"People"</title>
  <header>
    <hgroup>
      <h1>"People"</h1>
      <p>"A balance is shown only to its employee and to managers."</p>
    </hgroup>
    <button class="primary" on.click={@is_inviting = true}>
      <Icon name={icons.user_plus}/>"Invite"
    </button>
  </header>
  <data_table.DataTable table={@table} label="People">
    view cell(person, field) {
      match field {
        "name" => <NameCell person={person}/>
        "weeks" => <WeekSummary weeks={person.weeks}/>
        "actions" => <PersonMenu
          person={person}
          on.allowance={@editing_id = person.id}
          on.week={@scheduling_id = person.id}
        />
        else => "{@table.cell_text(person, field)}"
      }
    }
  </data_table.DataTable>
  if @is_inviting {
    <InviteDialog year={@year} on.close={@is_inviting = false}/>
  }
  if @everyone.first_where(person => person.id == @editing_id) is some(person) {
    <AllowanceDialog person={person} on.close={@editing_id = none}/>
  }
  if @everyone.first_where(person => person.id == @scheduling_id) is some(person) {
    <WeekDialog person={person} on.close={@scheduling_id = none}/>
  }
}

view NameCell(person: ListedPerson) {
  <div class="person">
    <Avatar name={person.name}/>
    <div><strong>{person.name}</strong><small>{person.email}</small></div>
    if person.role is :manager { <span class="badge primary">"Manager"</span> }
    if person.is_invited { <span class="badge warning">"Invited"</span> }
    if person.has_left { <span class="badge">"Has left"</span> }
  </div>
}

view PersonMenu(person: ListedPerson, on.allowance, on.week) {
  <menus.Menu class="ghost icon" aria-label="Change {person.name}">
    view label() { <Icon name={icons.ellipsis}/> }
    <menus.MenuItem on.click={on.allowance()}>"Set allowance"</menus.MenuItem>
    <menus.MenuItem on.click={on.week()}>"Set working week"</menus.MenuItem>
    if person.has_left {
      <menus.MenuItem on.click={Server.people.set_has_left(person.id, false)}>
        "Let back in"
      </menus.MenuItem>
    } else if person.is_invited {
      <menus.MenuItem on.click={invite_again(person)}>"Send a new link"</menus.MenuItem>
      <menus.MenuItem on.click={remove(person)}>"Withdraw invitation"</menus.MenuItem>
    } else if not person.is_you {
      if person.role is :manager {
        <menus.MenuItem on.click={Server.people.set_role(person.id, :employee)}>
          "Make an employee"
        </menus.MenuItem>
      } else {
        <menus.MenuItem on.click={promote(person)}>"Make a manager"</menus.MenuItem>
      }
      <menus.MenuItem on.click={remove(person)}>"Mark as having left"</menus.MenuItem>
    }
  </menus.Menu>
}

action invite_again(person: ListedPerson) {
  overlap if running

  await Server.people.invite_again(person.id)
  toasts.show("A new link is on its way to {person.email}.", kind: :success)
}

action promote(person: ListedPerson) {
  queue if running

  detail = "They'll see every balance, and can demote or remove any other manager, including you."
  if await dialog.confirm("Make {person.name} a manager?", detail, accept: "Make manager") {
    await Server.people.set_role(person.id, :manager)
  }
}

action remove(person: ListedPerson) {
  queue if running

  detail =
    "They won't be able to sign in, and will be taken off their teams, which may leave one short."
  if await dialog.confirm("Remove {person.name}?", detail, accept: "Remove", is_destructive: true) {
    if person.is_invited {
      await Server.people.withdraw(person.id)
    } else {
      await Server.people.set_has_left(person.id, true)
    }
  }
}
