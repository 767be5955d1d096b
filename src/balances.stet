// How much leave each person has left, and the allowances that managers give them.
import calls { Edit }
import server/backend { Staff, Tx, User }
import server/private_rows { Private }
import ../share/wording
import ./access
import ./calendar { Calendar }
import ./leave { Allowance, Days, Leave }
import ./state { State }

pub data Balance { year: Int, allowance: Days, approved: Int, left: Int }

// An allowance as a manager's form has it. `year` is the current one.
pub data Grant { year: Int, days: Days, later_days: Days }

pub fn Balance.new(allowance: Allowance, leave: Leave, calendar: Calendar, year: Int) -> Balance {
  (days, approved) = (allowance.days_in(year), leave.cost_in(calendar, year))
  Balance { year, allowance: days, approved, left: days - approved }
}

pub fn balance(db: State, user: User, person_id: Str, year: Int) -> Balance {
  Balance(
    access.allowance(db, user, person_id),
    access.all_leave(db, user, person_id),
    access.whole_calendar(db, user, person_id),
    year,
  )
}

export mutation set_allowance(
  staff: Staff,
  edit db: State,
  edit tx: Tx,
  id: Text,
  change: Edit<Grant>,
) -> Grant {
  (user, year) = (User.of_staff(staff), db.today(tx.now).year)
  saved = access.allowance(db, user, id)
  current = Grant { year, days: saved.days_in(year), later_days: saved.days_in(year + 1) }
  Grant { days, later_days, .. } = change.over(current)
  (approved, calendar) = (access.all_leave(db, user, id), access.whole_calendar(db, user, id))
  save_allowance(edit db, id, Allowance { year, days, later_days }, approved, calendar)
  Grant { year, days, later_days }
}

pub fn save_allowance(
  edit db: State,
  person_id: Str,
  allowance: Allowance,
  approved: Leave,
  calendar: Calendar,
) {
  if approved.overdrawn_year(calendar, allowance) is some(year) {
    cost = wording.days(approved.cost_in(calendar, year))
    fail calls.invalid("They already have {cost} approved in {year}, so allow at least that many.")
  }

  db.allowances.put(person_id, Private(person_id, allowance))
}
