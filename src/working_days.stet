// What working days and balances are, and what the rules about closures and weeks guarantee. This
// goes by the saved rows, and is written apart from calendar.stet on purpose. Nothing runs it.
import calls { Seen }
import time { Date }
import server/backend { Staff, Tx, User }
import ../share/periods { Period }
import ../share/weeks { Week }
import ./balances
import ./calendar { Closure }
import ./closures
import ./leave { Leave }
import ./rules
import ./schedules { Outlook }
import ./state { State }

// ## What a balance is

spec fn is_working_day(db: State, person_id: Text, day: Date) -> Bool {
  opaque

  week = db.schedule_of(person_id).week_on(day)
  is_in_week = match time.weekday_of(day) {
    1 => week.monday
    2 => week.tuesday
    3 => week.wednesday
    4 => week.thursday
    5 => week.friday
    else => false
  }

  is_in_week and every id: Text {
    if db.closures.row(id) is some(closure) {
      day < closure.period.first or day > closure.period.last
    }
  }
}

// What this leave would cost the person.
spec fn days_used(db: State, person_id: Text, approved: Leave, year: Int) -> Int {
  approved.periods.sum(period => days_used_by(db, person_id, period, year))
}

spec fn days_used_by(db: State, person_id: Text, period: Period, year: Int) -> Int {
  claim result == 0 or period.first.year <= year <= period.last.year

  period.first.through(period.last)
    .count(day => day.year == year and is_working_day(db, person_id, day))
}

pub proof fn calendar_has_the_working_days(db: State, person_id: Text) {
  claim every day: Date {
    db.calendar_of(person_id).is_working(day) == is_working_day(db, person_id, day)
  }
}

pub proof fn cost_is_days_used(db: State, person_id: Text, approved: Leave) {
  claim every year: Int {
    approved.cost_in(db.calendar_of(person_id), year) == days_used(db, person_id, approved, year)
  }

  calendar_has_the_working_days(db, person_id)
}

pub proof fn other_years_are_free(db: State, person_id: Text, approved: Leave, years: [Int]) {
  require every period in approved.periods {
    every year in period.first.year..=period.last.year { years.has(year) }
  }

  claim every year: Int {
    years.has(year) or days_used(db, person_id, approved, year) == 0
  }
}

spec fn days_left(db: State, person_id: Text, year: Int) -> Int? {
  stored = try db.allowances.row(person_id)
  rules.inside(stored).days_in(year) - days_used(db, person_id, db.leave_of(person_id), year)
}

pub fn balance_is_days_left(db: State, user: User, person_id: Text, year: Int) -> Int {
  claim if succeeds { days_left(db, person_id, year) == result }

  proof cost_is_days_used(db, person_id, db.leave_of(person_id))
  balances.balance(db, user, person_id, year).left
}

// ## No balance turns negative

// Whether each year of someone's leave fits their allowance, or else costs no more than it did
// before a closure or a week was changed.
pub spec fn stays_paid_for(before: State, after: State, person_id: Text) -> Bool {
  opaque

  stored = after.allowances.row(person_id) else return true
  approved = after.leave_of(person_id)
  every year: Int {
    cost = days_used(after, person_id, approved, year)
    cost <= rules.inside(stored).days_in(year)
      or cost <= days_used(before, person_id, approved, year)
  }
}

pub proof fn paid_for_after_closing(before: State, after: State, id: Text, person_id: Text) {
  require before.closures.row(id) is none and after.closures.differs_only_at(before.closures, id)
  require identical(after.schedule_of(person_id), before.schedule_of(person_id))
  claim stays_paid_for(before, after, person_id)

  prove every day: Date {
    is_working_day(before, person_id, day) or not is_working_day(after, person_id, day)
  }
}

pub proof fn paid_for_by_other_changes(before: State, after: State) {
  claim every person_id: Text {
    if identical(after.closures, before.closures)
        and identical(after.schedule_of(person_id), before.schedule_of(person_id)) {
      stays_paid_for(before, after, person_id)
    }
  }

  claim every person_id: Text {
    after.allowances.row(person_id) is not none or stays_paid_for(before, after, person_id)
  }
}

// ## The past stays as it was

// Whether each day before today is closed just as it was, and is in the same people's weeks. That
// leaves out anyone whose invitation has been withdrawn.
pub spec fn have_same_past(before: State, after: State, today: Date) -> Bool {
  same_closed_days = every id: Text {
    every day: Date {
      if day < today {
        closed_for(after.closures.row(id), day) == closed_for(before.closures.row(id), day)
      }
    }
  }

  same_closed_days and every id: Text {
    every day: Date {
      if day < today and after.people.row(id) is not none {
        after.schedule_of(id).week_on(day) == before.schedule_of(id).week_on(day)
      }
    }
  }
}

// The closure's name, if it has this day.
spec fn closed_for(row: Closure?, day: Date) -> Text? {
  if row is some(it) and it.period.first <= day <= it.period.last { it.name } else { none }
}

pub proof fn past_days_stay(before: State, after: State, today: Date, person_id: Text, day: Date) {
  require have_same_past(before, after, today)
  require day < today and after.people.row(person_id) is not none
  claim is_working_day(after, person_id, day) == is_working_day(before, person_id, day)
}

// ## Ending a closure early

pub fn ending_a_closure(staff: Staff, edit db: State, edit tx: Tx, id: Text, last: Date) {
  claim if succeeds {
    db.closures.differs_only_at((old db).closures, id)
      and (old db).closures.row(id) is some(was)
      and db.closures.row(id) is some(now)
      and now.name == was.name
      and now.period.first == was.period.first
      and now.period.last == last
      and last < was.period.last
  }

  closures.end_early(staff, edit db, edit tx, id, last)
}

// ## Setting a week

pub fn changing_a_week(
  staff: Staff,
  edit db: State,
  edit tx: Tx,
  seen: Seen<Outlook>,
  first: Date,
  week: Week,
  person_id: Text,
) {
  claim if succeeds {
    every day: Date {
      db.schedule_of(person_id).week_on(day)
        == if person_id == seen.value.person_id and day >= first {
          week
        } else {
          (old db).schedule_of(person_id).week_on(day)
        }
    }
  }

  schedules.set_week(staff, edit db, edit tx, seen, first, week)
}
