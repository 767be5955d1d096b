// The weekdays that each person works, which managers set.
import calls { Seen }
import time { Date }
import server/backend { Staff, Tx, User }
import ../share/periods
import ../share/weeks { Schedule, Week, WeekChange }
import ./access
import ./balances
import ./state { State }

// Someone's week today and the changes that are planned.
pub data Outlook { person_id: Text, current: Week, planned: List<WeekChange> }

pub fn Outlook.new(person_id: Str, schedule: Schedule, today: Date) -> Outlook {
  Schedule { initial, changes } = schedule.since(today)
  Outlook { person_id, current: initial, planned: changes }
}

export mutation set_week(
  staff: Staff,
  edit db: State,
  edit tx: Tx,
  seen: Seen<Outlook>,
  first: Date,
  week: Week,
) {
  (user, today, id) = (User.of_staff(staff), db.today(tx.now), seen.value.person_id)
  if not db.people.has(id) { fail calls.not_found("Their invitation has been withdrawn.") }
  last = periods.plannable(today).last
  if first < today {
    fail calls.invalid("That day has already passed.", field: "first")
  }

  if first > last {
    fail calls.invalid("A week has to start by the end of {last.year}.", field: "first")
  }

  // This replaces what was planned, so it mustn't undo a plan that the manager hasn't seen.
  var schedule = access.whole_calendar(db, user, id).schedule
  seen.check_unchanged(Outlook(id, schedule, today))

  before = copy db
  schedule.set(first, week)
  db.set_schedule(id, schedule)
  balances.refuse_overdrafts(before, db, user, [id])
}
