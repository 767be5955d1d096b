// Proofs about what approving and canceling do to a balance. Each function makes the real call
// between two readings of the balance. Nothing runs them, but `stet prove` shows that they return
// true, whatever is saved and whoever calls.
import calls { Seen }
import time { Date }
import server/backend { Staff, Tx, User }
import ./access
import ./balances
import ./decisions
import ./requests { Terms }
import ./state { State }

pub fn approving_charges_the_cost(
  staff: Staff,
  edit db: State,
  edit tx: Tx,
  seen: Seen<Terms>,
  year: Int,
) -> Bool {
  claim if succeeds { result }

  user = User.of_staff(staff)
  owner = access.any_request(db, user, seen.value.id).owner
  before = balances.balance(db, user, owner, year).left
  decisions.approve(staff, edit db, edit tx, seen)
  balances.balance(db, user, owner, year).left == before - seen.value.period.cost_in(year)
}

pub fn canceling_returns_the_cost(
  user: User,
  edit db: State,
  edit tx: Tx,
  seen: Seen<Terms>,
  year: Int,
) -> Bool {
  claim if succeeds { result }

  owner = access.any_request(db, user, seen.value.id).owner
  before = balances.balance(db, user, owner, year).left
  decisions.cancel(user, edit db, edit tx, seen)
  balances.balance(db, user, owner, year).left == before + seen.value.period.cost_in(year)
}

pub fn no_day_is_charged_twice(
  staff: Staff,
  edit db: State,
  edit tx: Tx,
  seen: Seen<Terms>,
  day: Date,
) -> Bool {
  claim if succeeds { result }

  owner = access.any_request(db, User.of_staff(staff), seen.value.id).owner
  was_paid_for = db.leave_of(owner).has(day)
  decisions.approve(staff, edit db, edit tx, seen)
  not (was_paid_for and seen.value.period.has(day))
}
