// Who is left in a team on a given day.
import time { Date }
import ../share/periods { Period }
import ./leave { Leave }

// `away` has only the days off that the user may see.
pub data Member { id: Text, name: Text, away: Leave }

// A team, with its members' days off.
pub data Roster { name: Text, minimum: Int, members: List<Member> }

// `days` are those on which the team is below its minimum, and `fewest` are present on the worst.
pub data Shortfall { team: Text, minimum: Int, days: List<Date>, fewest: Int }

pub fn is_short(team: Roster, day: Date) -> Bool {
  team.members.count(member => not member.away.has(day)) < team.minimum
}

// How many of the team are present, not counting this person.
fn present_without(team: Roster, day: Date, person_id: Str) -> Int {
  team.members.count(member => member.id != person_id and not member.away.has(day))
}

pub fn can_spare(team: Roster, day: Date, person_id: Str) -> Bool {
  present_without(team, day, person_id) >= team.minimum
}

// `teams` are those of `one`.
pub fn can_spare_both(teams: [Roster], day: Date, one: Str, other: Str) -> Bool {
  teams.all(team => {
    rest = team.members.count(
      member => member.id != one and member.id != other and not member.away.has(day)
    )
    rest >= team.minimum or not team.members.any(member => member.id == other)
  })
}

// Those of this person's teams that would fall short if they were away.
pub fn shortfalls(teams: [Roster], person_id: Str, period: Period) -> List<Shortfall> {
  claim result.is_empty() == every team in teams {
    every day in period.weekdays() { can_spare(team, day, person_id) }
  }

  teams.filter_map(team => {
    days = period.weekdays().filter(day => not can_spare(team, day, person_id))
    fewest = try days.map(day => present_without(team, day, person_id)).min()
    Shortfall { team: team.name, minimum: team.minimum, days, fewest }
  })
}
