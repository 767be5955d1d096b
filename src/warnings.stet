// When a manager has to be warned that cover rests on someone who hasn't accepted their invitation.
// The inbox and a request's screen claim this. It's about the saved rows, and is written apart from
// cover.stet on purpose.
import time { Date }
import server/backend { User }
import ../share/periods { Period }
import ./access
import ./cover { Reliance }
import ./directory { Directory }
import ./rules
import ./state { State, Team }
import ./summaries { Summary }

// A request that's shown as passing names just the teams that need their newcomers. Any other has
// no warning.
pub spec fn are_right(db: State, people: Directory, shown: Summary, found: [Reliance]) -> Bool {
  stored = db.request_rows().row(shown.id) else return false
  if shown.stage is not :waiting or not shown.problems.is_empty() { return found.is_empty() }
  are_complete(db, people, stored.owner, rules.inside(stored).period, found)
}

spec fn are_complete(
  db: State,
  people: Directory,
  owner: Text,
  period: Period,
  found: [Reliance],
) -> Bool {
  are_all_named = every team in db.teams_of(owner) {
    if needs_newcomers(db, people, team, owner, period) {
      any it in found { it.team == team.name }
    }
  }

  are_all_named and every it in found {
    any team in db.teams_of(owner) {
      it.team == team.name and needs_newcomers(db, people, team, owner, period)
    }
  }
}

spec fn needs_newcomers(
  db: State,
  people: Directory,
  team: Team,
  owner: Text,
  period: Period,
) -> Bool {
  any day in db.calendar_of(owner).working_days(period) {
    team.members.any(id => not people.has_accepted(id) and db.schedule_of(id).works_on(day))
      and team.members.count(
        id => id != owner and people.has_accepted(id) and is_at_work(db, id, day)
      ) < team.minimum
  }
}

spec fn is_at_work(db: State, person_id: Text, day: Date) -> Bool {
  db.schedule_of(person_id).works_on(day) and not db.leave_of(person_id).has(day)
}

pub proof fn name_each_team(
  db: State,
  people: Directory,
  user: User,
  today: Date,
  owner: Text,
  period: Period,
) {
  claim if today <= period.first {
    are_complete(
      db,
      people,
      owner,
      period,
      cover.reliances(
        access.rosters_of(db, user, owner, today),
        people,
        owner,
        db.calendar_of(owner).working_days(period),
      ),
    )
  }

  if today <= period.first {
    prove every team in db.teams_of(owner) {
      found = cover.reliance(
        access.roster(db, user, team, today),
        people,
        owner,
        db.calendar_of(owner).working_days(period),
      )
      found?.team
        == if needs_newcomers(db, people, team, owner, period) {
          some(Text(team.name))
        } else {
          none
        }
    } by {
      finds_team(db, people, user, today, team, owner, period)
    }
  }
}

proof fn finds_team(
  db: State,
  people: Directory,
  user: User,
  today: Date,
  team: Team,
  owner: Text,
  period: Period,
) {
  require today <= period.first
  claim (cover.reliance(
    access.roster(db, user, team, today),
    people,
    owner,
    db.calendar_of(owner).working_days(period),
  ) is not none) == needs_newcomers(db, people, team, owner, period)

  prove every day in db.calendar_of(owner).working_days(period) {
    access.roster(db, user, team, today).members
        .count(it => it.id != owner and people.has_accepted(it.id) and it.is_present(day))
      == team.members.count(
        id => id != owner and people.has_accepted(id) and is_at_work(db, id, day)
      )
  }
}
