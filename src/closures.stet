// The days on which the workplace is shut. They cost no leave, and no team needs cover on them.
import calls
import time { Date }
import server/backend { Now, Staff, Tx, User }
import ../share/periods { Period }
import ../share/wording
import ./access
import ./balances
import ./calendar { Closure, ClosureName }
import ./state { State }
import ./working_days

pub data ListedClosure {
  key id: Text,
  name: Text,
  period: Period,
  may_remove: Bool,
  may_end_early: Bool,
}

// The closures are in order of their dates.
pub data Overview { today: Date, may_add: Bool, closures: List<ListedClosure> }

export query overview(user: User, now: Now, db: State) -> Overview {
  (today, is_manager) = (db.today(now), access.is_manager(user))
  closures = db.closures.all().map(row => {
    Closure { name, period } = row.value()
    ListedClosure {
      id: row.key(),
      name,
      period,
      may_remove: is_manager and today <= period.first,
      may_end_early: is_manager and period.first < today <= period.last,
    }
  })

  Overview { today, may_add: is_manager, closures: closures.sorted_by(it => it.period.first) }
}

export mutation add(
  _: Staff,
  edit db: State,
  edit tx: Tx,
  name: ClosureName,
  period: Period,
) -> Text {
  plannable = periods.plannable(db.today(tx.now))
  if period.first < plannable.first {
    fail calls.invalid("That day has already passed.", field: "first")
  }

  if period.last > plannable.last {
    fail calls.invalid("A closure has to end by the end of {plannable.last.year}.", field: "last")
  }

  if period.weekdays().is_empty() { fail calls.invalid("A closure has to have a weekday in it.") }
  if db.all_closures().first_where(it => it.period.overlaps(period)) is some(other) {
    fail calls.invalid("That overlaps {other.name}, on {wording.period(other.period)}.")
  }

  id = tx.new_id()
  db.closures.insert(id, Closure { name, period })
  prove every person_id: Text { working_days.stays_paid_for(old db, db, person_id) } by {
    working_days.paid_for_after_closing(old db, db, id, person_id)
  }

  id
}

// A closure isn't edited until its first day has passed, so its id says what the manager saw.
export mutation remove(staff: Staff, edit db: State, edit tx: Tx, id: Text) {
  closure = db.closures.get(id) else return
  if closure.period.first < db.today(tx.now) {
    fail calls.invalid("This closure's first day has passed, so it can't be removed.")
  }

  before = copy db
  db.closures.remove(id)
  balances.refuse_overdrafts(before, db, User.of_staff(staff), db.allowances.all().keys())
}

// This only ever shortens what's saved, so an old screen can't undo another manager's choice.
export mutation end_early(staff: Staff, edit db: State, edit tx: Tx, id: Text, last: Date) {
  today = db.today(tx.now)
  Closure { name, period } =
    db.closures.get(id) else fail calls.not_found("That closure has been removed.")
  if today <= period.first {
    fail calls.invalid("This closure's first day hasn't passed, so remove it instead.")
  }

  saved_last = wording.full_date(period.last)
  if period.last < today {
    fail calls.invalid("This closure has already ended, on {saved_last}.")
  }

  if last >= period.last {
    fail calls.invalid("Its last day is {saved_last}, so choose an earlier one.", field: "last")
  }

  if time.days_between(last, today) > 1 {
    fail calls.invalid(
      "Days that have passed stay closed, so choose yesterday or later.",
      field: "last",
    )
  }

  before = copy db
  db.closures.put(id, Closure { name, period: Period { first: period.first, last } })
  balances.refuse_overdrafts(before, db, User.of_staff(staff), db.allowances.all().keys())
}
