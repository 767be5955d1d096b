// How much leave each person has left, and the allowances that managers give them.
import calls { Edit }
import server/backend { Staff, Tx, User }
import server/private_rows { Private }
import ../share/wording
import ./access
import ./calendar { Calendar }
import ./leave { Allowance, Days, Leave }
import ./state { State }
import ./working_days

pub data Balance { year: Int, allowance: Days, approved: Int, left: Int }

// An allowance as a manager's form has it. `year` is the current one.
pub data Grant { year: Int, days: Days, later_days: Days }

pub fn Balance.new(allowance: Allowance, leave: Leave, calendar: Calendar, year: Int) -> Balance {
  (days, approved) = (allowance.days_in(year), leave.cost_in(calendar, year))
  Balance { year, allowance: days, approved, left: days - approved }
}

pub fn balance(db: State, user: User, person_id: Str, year: Int) -> Balance {
  Balance(
    access.allowance(db, user, person_id),
    access.all_leave(db, user, person_id),
    access.whole_calendar(db, user, person_id),
    year,
  )
}

export mutation set_allowance(
  staff: Staff,
  edit db: State,
  edit tx: Tx,
  id: Text,
  change: Edit<Grant>,
) -> Grant {
  (user, year) = (User.of_staff(staff), db.today(tx.now).year)
  saved = access.allowance(db, user, id)
  current = Grant { year, days: saved.days_in(year), later_days: saved.days_in(year + 1) }
  Grant { days, later_days, .. } = change.over(current)
  allowance = Allowance { year, days, later_days }
  (approved, calendar) = (access.all_leave(db, user, id), access.whole_calendar(db, user, id))
  if approved.overdrawn_year(calendar, allowance) is some(overdrawn) {
    cost = wording.days(approved.cost_in(calendar, overdrawn))
    fail calls.invalid(
      "They already have {cost} approved in {overdrawn}, so allow at least that many."
    )
  }

  db.allowances.put(id, Private(id, allowance))
  Grant { year, days, later_days }
}

// Fails if a change to a closure or a week has taken any of these people over their allowance.
pub fn refuse_overdrafts(before: State, after: State, manager: User, person_ids: [Text]) {
  claim if succeeds {
    every id in person_ids { working_days.stays_paid_for(before, after, id) }
  }

  found = person_ids.flat_map(id => overdrafts(before, after, manager, id))
  if not found.is_empty() {
    fail calls.invalid("That would go over an allowance. {found.sorted().join(" ")}")
  }
}

// Gives a sentence for each year. One whose cost hasn't risen is left out, since an allowance says
// nothing true of the years before it was set.
fn overdrafts(before: State, after: State, manager: User, id: Text) -> List<Text> {
  claim if succeeds {
    result.is_empty() == working_days.stays_paid_for(before, after, id)
  }

  (allowance, approved) =
    (access.allowance(after, manager, id), access.all_leave(after, manager, id))
  (was, now) =
    (access.whole_calendar(before, manager, id), access.whole_calendar(after, manager, id))
  proof working_days.cost_is_days_used(before, id, approved)
  proof working_days.cost_is_days_used(after, id, approved)
  years = approved.years()
  proof working_days.other_years_are_free(after, id, approved, years)
  years
    .filter(
      year => approved.cost_in(now, year)
        > max(allowance.days_in(year), approved.cost_in(was, year))
    )
    .map(year => {
      (name, cost) = (after.name_of(id), wording.days(approved.cost_in(now, year)))
      "{name}'s leave in {year} would cost {cost}, with {allowance.days_in(year)} allowed."
    })
}
