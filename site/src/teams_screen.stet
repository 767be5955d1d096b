// The manager's list of teams.
import avatar { Avatar }
import calls
import icons { Icon }
import widgets/dialog
import ../../share/weeks { weekdays }
import ../../share/wording
import ../../src/inbox
import ../../src/teams { ListedTeam, Profile }
import ./gap_warning { GapWarning }
import ./layout { Shell }
import ./team_dialogs { EditTeamDialog, NewTeamDialog }

view TeamsScreen() at "/teams" in Shell {
  live overview = await Server.teams.overview()
  live gaps = await Server.inbox.gaps()
  var is_adding = false

  <title>"Teams"</title>
  <header>
    <hgroup>
      <h1>"Teams"</h1>
      <p>"Leave is approved only if every team that the person is in keeps its minimum."</p>
    </hgroup>
    <button class="primary" on.click={@is_adding = true}>
      <Icon name={icons.plus}/>"New team"
    </button>
  </header>
  <GapWarning gaps={@gaps}/>
  if @overview.teams.is_empty() {
    <div class="empty">
      <Icon name={icons.shield_check}/>
      <h2>"No teams yet"</h2>
      <p>"Add one for each job that has to be covered, such as the front desk or first aid."</p>
    </div>
  }
  <div class="teams">
    for team in @overview.teams { <TeamCard team={team} people={@overview.people}/> }
  </div>
  if @is_adding {
    <NewTeamDialog people={@overview.people} on.close={@is_adding = false}/>
  }
}

view TeamCard(team: ListedTeam, people: [Profile]) {
  live name = team.details.name
  live members = people.filter(person => team.details.members.has(person.id))
  live decision = calls.deciding_on(team)
  var is_editing = false

  fn delete() {
    detail = "Leave will no longer be checked against this team."
    if await dialog.confirm("Delete {@name}?", detail, accept: "Delete", is_destructive: true) {
      await Server.teams.delete(@decision.seen)
    }
  }

  <article class="card stack team">
    <div class="row">
      <h2>{@name}</h2>
      <button
        class="ghost icon end"
        aria-label="Edit {@name}"
        data-tip="Edit"
        on.click={@is_editing = true}
      >
        <Icon name={icons.pencil}/>
      </button>
      <button
        class="ghost icon"
        aria-label="Delete {@name}"
        data-tip="Delete"
        on.click={await delete()}
      >
        <Icon name={icons.trash_2}/>
      </button>
    </div>
    <Slack members={@members} minimum={team.details.minimum}/>
    <ul class="members">
      for member in @members {
        <li>
          <Avatar name={member.name}/>
          <span class="name">{member.name}</span>
          if member.is_invited { <span class="badge warning">"Invited"</span> }
        </li>
      }
    </ul>
  </article>
  if @is_editing {
    <EditTeamDialog team={team} people={people} on.close={@is_editing = false}/>
  }
}

view Slack(members: [Profile], minimum: Int) {
  live by_spare = weekdays_by_spare(members, minimum)

  <p class="row slack">
    <span>"Needs {minimum} of {members.size} present"</span>
    if members.size < minimum {
      <span class="badge danger">"Short every day"</span>
    } else {
      for spare, days in @by_spare {
        <span
          class="badge"
          class.success={spare > 0}
          class.warning={spare == 0}
          class.danger={spare < 0}
        >
          if @by_spare.size > 1 { "{wording.days_of_week(days)}: " }
          {describe(spare)}
        </span>
      }
    }
  </p>
}

// Groups the weekdays by how many of the members can be away on them.
fn weekdays_by_spare(members: [Profile], minimum: Int) -> Map<Int, List<Int>> {
  var groups = Map<Int, List<Int>>()
  for day in weekdays {
    groups.get_or_insert(members.count(member => member.week.has(day)) - minimum, []).push(day)
  }

  groups
}

fn describe(spare: Int) -> Text {
  if spare < 0 { return "Short by {-spare}" }
  if spare == 0 { "Nobody can be away" } else { "{spare} can be away" }
}
