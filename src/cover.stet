// Who is left in a team on a given day. The `days` that these functions take are the working days
// of the person who would be away, so none of them is closed.
import time { Date }
import ../share/periods { Period }
import ../share/weeks { Schedule }
import ./directory { Directory }
import ./leave { Leave }

// Someone, and when they're at work. `away` and `schedule` have only what the user may see.
pub data Worker { id: Text, name: Text, away: Leave, schedule: Schedule }

pub fn Worker.is_present(self, day: Date) -> Bool { @schedule.works_on(day) and not @away.has(day) }

// A team, with its members' weeks and days off.
pub data Roster { name: Text, minimum: Int, members: List<Worker> }

// `days` are those on which the team is below its minimum, and `fewest` are present on the worst.
pub data Shortfall { team: Text, minimum: Int, days: List<Date>, fewest: Int }

pub fn is_short(team: Roster, day: Date) -> Bool {
  team.members.count(member => member.is_present(day)) < team.minimum
}

// How many of the team are present, not counting this person.
fn present_without(team: Roster, day: Date, person_id: Str) -> Int {
  team.members.count(member => member.id != person_id and member.is_present(day))
}

pub fn can_spare(team: Roster, day: Date, person_id: Str) -> Bool {
  present_without(team, day, person_id) >= team.minimum
}

// The days on which a team could spare none of its other members, and their weeks by id.
pub data TightSpot { schedules: Map<Text, Schedule>, days: List<Date> }

pub fn TightSpot.needs(self, person_id: Str, period: Period) -> Bool {
  @days.any(day => period.has(day))
    and @schedules.get(person_id) is some(schedule)
    and @days.any(day => period.has(day) and schedule.works_on(day))
}

// Where this person's teams would have nobody else to spare if they were away.
pub fn tight_spots(teams: [Roster], person_id: Str, days: [Date]) -> List<TightSpot> {
  teams.filter_map(team => {
    tight = days.filter(day => present_without(team, day, person_id) <= team.minimum)
    if tight.is_empty() { return none }
    some(TightSpot { schedules: Map.of(team.members, it => (it.id, it.schedule)), days: tight })
  })
}

// Those of this person's teams that would fall short if they were away.
pub fn shortfalls(teams: [Roster], person_id: Str, days: [Date]) -> List<Shortfall> {
  claim result.is_empty() == every team in teams {
    every day in days { can_spare(team, day, person_id) }
  }

  // Each team that would fall short is named, and no other.
  claim every team in teams {
    if needs(team, person_id, days) {
      any found in result { found.team == team.name }
    }
  }

  claim every found in result {
    any team in teams { team.name == found.team and needs(team, person_id, days) }
  }

  teams.filter_map(team => {
    short = days.filter(day => not can_spare(team, day, person_id))
    fewest = try short.map(day => present_without(team, day, person_id)).min()
    Shortfall { team: team.name, minimum: team.minimum, days: short, fewest }
  })
}

spec fn needs(team: Roster, person_id: Str, days: [Date]) -> Bool {
  any day in days { not can_spare(team, day, person_id) }
}

// A team that needs members who haven't accepted their invitations, and the names of those who work
// on a day when it does.
pub data Reliance { team: Text, names: List<Text> }

// Those of this person's teams that would fall short if they were away, and only the members who
// have accepted counted. This is for dates that pass, since it also finds a team that's just short.
pub fn reliances(
  teams: [Roster],
  people: Directory,
  person_id: Str,
  days: [Date],
) -> List<Reliance> {
  teams.filter_map(team => reliance(team, people, person_id, days))
}

pub fn reliance(team: Roster, people: Directory, person_id: Str, days: [Date]) -> Reliance? {
  claim (result is not none)
    == any member in team.members { is_relied_on(member, team, people, person_id, days) }

  claim if result is some(found) {
    found.team == team.name
      and found.names
        == team.members
          .filter(it => is_relied_on(it, team, people, person_id, days))
          .map(it => it.name)
  }

  if team.members.all(member => people.has_accepted(member.id)) { return none }
  joined = Roster { ..team, members: team.members.filter(member => people.has_accepted(member.id)) }
  short = days.filter(day => not can_spare(joined, day, person_id))
  prove every it in team.members {
    is_relied_on(it, team, people, person_id, days)
      == (not people.has_accepted(it.id) and short.any(day => it.schedule.works_on(day)))
  }

  names = team.members
    .filter(it => not people.has_accepted(it.id) and short.any(day => it.schedule.works_on(day)))
    .map(it => it.name)
  if names.is_empty() { none } else { Reliance { team: team.name, names } }
}

spec fn is_relied_on(
  member: Worker,
  team: Roster,
  people: Directory,
  person_id: Str,
  days: [Date],
) -> Bool {
  not people.has_accepted(member.id) and any day in days {
    member.schedule.works_on(day) and accepted_present(team, people, person_id, day) < team.minimum
  }
}

spec fn accepted_present(team: Roster, people: Directory, person_id: Str, day: Date) -> Int {
  team.members.count(it => it.id != person_id and people.has_accepted(it.id) and it.is_present(day))
}
