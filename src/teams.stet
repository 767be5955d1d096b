// Teams, and how many of each have to be present. A person can be in any number of them.
import calls { Edit, Seen }
import time { Date }
import unicode
import server/backend { Now, Request, Staff, Tx, User }
import ../share/weeks { Week }
import ./access
import ./directory { Directory }
import ./state { MemberIds, Minimum, State, Team, TeamName }

pub data Details { name: TeamName, minimum: Minimum = 1, members: MemberIds = [] }
pub data ListedTeam { key id: Text, details: Details }

// Someone as the Teams screen shows them. `week` is the one that's in force today.
pub data Profile { key id: Text, name: Text, email: Text, is_invited: Bool, week: Week }

// `people` are those who can be put in a team.
pub data Overview { teams: List<ListedTeam>, people: List<Profile> }

fn Details.new(team: Team) -> Details {
  Details { name: team.name, minimum: team.minimum, members: team.members }
}

export query overview(staff: Staff, now: Now, call: Request) -> Overview {
  directory.read_with_rows(
    call,
    (db, people) => overview_of(db, people, User.of_staff(staff), db.today(now)),
  )
}

fn overview_of(db: State, people: Directory, user: User, today: Date) -> Overview {
  claim if succeeds {
    every member in result.people { people.has(member.id) }
  }

  teams = db.teams.all().map(row => ListedTeam { id: row.key(), details: Details(row.value()) })
  Overview {
    teams: teams.sorted_by(team => unicode.name_key(team.details.name)),
    people: db.current_people().filter(id => people.has(id)).map(id => Profile {
      id,
      name: db.name_of(id),
      email: people.email_of(id),
      is_invited: not people.has_accepted(id),
      week: access.whole_calendar(db, user, id).schedule.week_on(today),
    }),
  }
}

export mutation add(_: Staff, edit db: State, edit tx: Tx, details: Details) -> Text {
  id = tx.new_id()
  db.teams.insert(id, checked_team(db, id, details))
  id
}

export mutation update(_: Staff, edit db: State, id: Text, change: Edit<Details>) -> Details {
  saved = db.teams.get(id) else fail calls.not_found("That team has been deleted.")
  team = checked_team(db, id, change.over(Details(saved)))
  db.teams.put(id, team)
  Details(team)
}

export mutation delete(_: Staff, edit db: State, seen: Seen<ListedTeam>) {
  id = seen.value.id
  saved = db.teams.get(id) else return
  seen.check_unchanged(ListedTeam { id, details: Details(saved) })
  db.teams.remove(id)
}

fn checked_team(db: State, id: Str, details: Details) -> Team {
  Details { name, minimum, members } = details
  key = unicode.name_key(name)
  if db.teams.all().any(row => row.key() != id and unicode.name_key(row.value().name) == key) {
    fail calls.invalid("There's already a team with that name.", field: "name")
  }

  if not members.all(member => db.works_here(member)) {
    fail calls.invalid("One of those people no longer works here. Take them off the team.")
  }

  if minimum > members.size {
    fail calls.invalid("That's more people than the team has.", field: "minimum")
  }

  Team { name, minimum, members }
}
