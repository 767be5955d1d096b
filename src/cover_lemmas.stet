// Lemmas that tie the check in cover.stet, which goes by what a user may see of their teams, to the
// saved rows. Nothing runs them.
import time { Date }
import server/backend { User }
import ../share/periods { Period }
import ./access
import ./cover
import ./rules
import ./state { State, Team }

// ## The check passes just when the teams can spare the person

pub spec fn can_be_spared(db: State, person_id: Text, period: Period) -> Bool {
  opaque

  every team in db.teams_of(person_id) {
    every day in db.calendar_of(person_id).working_days(period) {
      others_present(db, team, day, person_id) >= team.minimum
    }
  }
}

spec fn others_present(db: State, team: Team, day: Date, person_id: Text) -> Int {
  team.members.count(
    id => id != person_id and db.schedule_of(id).works_on(day) and not db.leave_of(id).has(day)
  )
}

pub proof fn check_matches_cover(db: State, user: User, today: Date, id: Text, period: Period) {
  claim if today <= period.first {
    cover.shortfalls(
      access.rosters_of(db, user, id, today),
      id,
      db.calendar_of(id).working_days(period),
    ).is_empty() == can_be_spared(db, id, period)
  }

  unfold can_be_spared(db, id, period)
  prove every team: Team {
    every day: Date {
      if day >= today {
        cover.can_spare(access.roster(db, user, team, today), day, id)
          == (others_present(db, team, day, id) >= team.minimum)
      }
    }
  } by {
    roster_matches(db, user, today, team, day, id)
  }
}

proof fn roster_matches(db: State, user: User, today: Date, team: Team, day: Date, id: Text) {
  require day >= today
  claim cover.can_spare(access.roster(db, user, team, today), day, id)
    == (others_present(db, team, day, id) >= team.minimum)
}

// ## Leave that passes the check keeps the rule on cover

pub spec fn passes_check(db: State, user: User, today: Date, id: Text, period: Period) -> Bool {
  today <= period.first
    and cover.shortfalls(
      access.rosters_of(db, user, id, today),
      id,
      db.calendar_of(id).working_days(period),
    ).is_empty()
}

// Teams that could spare someone are still staffed once that person has been given the leave.
pub proof fn stays_covered(
  before: State,
  after: State,
  user: User,
  today: Date,
  id: Text,
  period: Period,
) {
  require passes_check(before, user, today, id, period)
  require after.has_same_calendars(before)
  require identical(after.teams, before.teams) and after.has_same_leave_but_for(before, id)
  claim rules.is_covered(after, id, period)

  prove every team in after.teams_of(id) {
    every day in after.calendar_of(id).working_days(period) { rules.is_staffed(after, team, day) }
  } by {
    prove access.rosters_of(before, user, id, today).has(access.roster(before, user, team, today))
    stays_staffed(before, after, user, today, team, day, id)
  }
}

proof fn stays_staffed(
  before: State,
  after: State,
  user: User,
  today: Date,
  team: Team,
  day: Date,
  id: Text,
) {
  require day >= today and cover.can_spare(access.roster(before, user, team, today), day, id)
  require after.has_same_leave_but_for(before, id) and after.has_same_calendars(before)
  claim rules.is_staffed(after, team, day)
}
