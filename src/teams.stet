// Teams, and how many of each have to be present.
import server/backend { Staff }
import ./state { MemberIds, Minimum, State, Team, TeamName }

pub data Details { name: TeamName, minimum: Minimum = 1, members: MemberIds = [] }
pub data ListedTeam { key id: Text, details: Details }

fn Details.new(team: Team) -> Details {
  Details { name: team.name, minimum: team.minimum, members: team.members }
}

export query list(_: Staff, db: State) -> List<ListedTeam> {
  db.teams.all().map(row => ListedTeam { id: row.key(), details: Details(row.value()) })
}
