// Who is left in a team on a given day.
import time { Date }
import ../share/periods { Period }
import ./directory { Directory }
import ./leave { Leave }

// `away` has only the days off that the user may see.
pub data Member { id: Text, name: Text, away: Leave }

// A team, with its members' days off.
pub data Roster { name: Text, minimum: Int, members: List<Member> }

// `days` are those on which the team is below its minimum, and `fewest` are present on the worst.
pub data Shortfall { team: Text, minimum: Int, days: List<Date>, fewest: Int }

pub fn is_short(team: Roster, day: Date) -> Bool {
  team.members.count(member => not member.away.has(day)) < team.minimum
}

// How many of the team are present, not counting this person.
fn present_without(team: Roster, day: Date, person_id: Str) -> Int {
  team.members.count(member => member.id != person_id and not member.away.has(day))
}

pub fn can_spare(team: Roster, day: Date, person_id: Str) -> Bool {
  present_without(team, day, person_id) >= team.minimum
}

// The days on which a team could spare none of its other members.
pub data TightSpot { member_ids: Set<Text>, days: List<Date> }

pub fn TightSpot.needs(self, person_id: Str, period: Period) -> Bool {
  @days.any(day => period.has(day)) and @member_ids.has(person_id)
}

// Where this person's teams would have nobody else to spare if they were away.
pub fn tight_spots(teams: [Roster], person_id: Str, period: Period) -> List<TightSpot> {
  teams.filter_map(team => {
    days = period.weekdays().filter(day => present_without(team, day, person_id) <= team.minimum)
    if days.is_empty() { return none }
    some(TightSpot { member_ids: Set.of(team.members.map(member => member.id)), days })
  })
}

// Those of this person's teams that would fall short if they were away.
pub fn shortfalls(teams: [Roster], person_id: Str, period: Period) -> List<Shortfall> {
  claim result.is_empty() == every team in teams {
    every day in period.weekdays() { can_spare(team, day, person_id) }
  }

  // Each team that would fall short is named, and no other.
  claim every team in teams {
    if needs(team, person_id, period) {
      any found in result { found.team == team.name }
    }
  }

  claim every found in result {
    any team in teams { team.name == found.team and needs(team, person_id, period) }
  }

  teams.filter_map(team => {
    days = period.weekdays().filter(day => not can_spare(team, day, person_id))
    fewest = try days.map(day => present_without(team, day, person_id)).min()
    Shortfall { team: team.name, minimum: team.minimum, days, fewest }
  })
}

spec fn needs(team: Roster, person_id: Str, period: Period) -> Bool {
  any day in period.weekdays() { not can_spare(team, day, person_id) }
}

// A team that needs the members who haven't accepted their invitations, and their names.
pub data Reliance { team: Text, names: List<Text> }

// Those of this person's teams that would fall short if they were away, and only the members who
// have accepted counted. This is for dates that pass, since it also finds a team that's just short.
pub fn reliances(
  teams: [Roster],
  people: Directory,
  person_id: Str,
  period: Period,
) -> List<Reliance> {
  teams.filter_map(team => reliance(team, people, person_id, period))
}

pub fn reliance(team: Roster, people: Directory, person_id: Str, period: Period) -> Reliance? {
  spec newcomers = team.members.filter(it => not people.has_accepted(it.id))
  spec is_short_without = any day in period.weekdays() {
    team.members.count(
      it => it.id != person_id and people.has_accepted(it.id) and not it.away.has(day)
    ) < team.minimum
  }

  claim (result is not none) == (newcomers.size > 0 and is_short_without)
  claim if result is some(found) {
    found.team == team.name and found.names == newcomers.map(it => it.name)
  }

  names =
    team.members.filter(member => not people.has_accepted(member.id)).map(member => member.name)
  if names.is_empty() { return none }
  joined = Roster { ..team, members: team.members.filter(member => people.has_accepted(member.id)) }
  if period.weekdays().all(day => can_spare(joined, day, person_id)) { return none }
  Reliance { team: team.name, names }
}
