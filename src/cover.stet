// Who is left in a team on a given day.
import time { Date }
import ../share/periods { Period }
import ./rules
import ./state { State, Team }

// `days` are those on which the team is below its minimum, and `fewest` are present on the worst.
pub data Shortfall { team: Text, minimum: Int, days: List<Date>, fewest: Int }

pub fn is_short(db: State, team: Team, day: Date) -> Bool {
  team.members.count(member => not db.is_away(member, day)) < team.minimum
}

// How many of the team are present, not counting this person.
fn present_without(db: State, team: Team, day: Date, person_id: Str) -> Int {
  team.members.count(member => member != person_id and not db.is_away(member, day))
}

pub fn can_spare(db: State, team: Team, day: Date, person_id: Str) -> Bool {
  present_without(db, team, day, person_id) >= team.minimum
}

// A team that could spare someone is still staffed, whatever leave that person is then given.
pub proof fn stays_staffed(before: State, after: State, team: Team, day: Date, person_id: Text) {
  require can_spare(before, team, day, person_id)
  require after.leave.differs_only_at(before.leave, person_id)
  claim rules.is_staffed(after, team, day)
}

pub fn can_spare_both(db: State, day: Date, one: Str, other: Str) -> Bool {
  db.teams_of(one).filter(team => team.members.has(other)).all(team => {
    rest = team.members.filter(member => member != one and member != other)
    rest.count(member => not db.is_away(member, day)) >= team.minimum
  })
}

// The teams that would fall short if this person were away.
pub fn shortfalls(db: State, person_id: Str, period: Period) -> List<Shortfall> {
  claim result.is_empty() == every team in db.teams_of(person_id) {
    every day in period.weekdays() { can_spare(db, team, day, person_id) }
  }

  db.teams_of(person_id).filter_map(team => {
    days = period.weekdays().filter(day => not can_spare(db, team, day, person_id))
    fewest = try days.map(day => present_without(db, team, day, person_id)).min()
    Shortfall { team: team.name, minimum: team.minimum, days, fewest }
  })
}
