// Proofs about checking, approving and canceling. Each function makes the real call. Nothing runs
// them, but `stet prove` shows that their claims hold, whatever is saved and whoever calls.
import calls { Seen }
import time { Date }
import server/backend { Staff, Tx, User }
import ../share/periods { Period }
import ./access
import ./balances
import ./checks { Applicant }
import ./cover
import ./decisions
import ./leave { Leave }
import ./requests { Terms }
import ./roles { Role }
import ./rules
import ./state { State, Team }
import ./valid

// ## What the check names

// Another problem, such as with the allowance, doesn't hide a team that would fall short.
pub fn each_shortfall_is_a_problem(applicant: Applicant, period: Period) -> Bool {
  claim result

  if checks.date_problem(applicant, period) is not none { return true }
  found = checks.problems(applicant, period)
  days = applicant.calendar.working_days(period)
  cover.shortfalls(applicant.teams, applicant.id, days).all(it => found.has(:short(it)))
}

// ## When approving and canceling go through

pub fn approval_is_refused_only_for_a_reason(
  staff: Staff,
  edit db: State,
  edit tx: Tx,
  seen: Seen<Terms>,
) {
  proved require User.of_staff(staff).role >= Role.manager.rank()
  claim succeeds == may_be_approved(old db, seen.value, (old db).today(old tx.now))

  // These lines only guide the proof.
  (user, today) = (User.of_staff(staff), db.today(tx.now))
  if db.request_rows().get(seen.value.id) is some(stored) {
    proof check_matches_cover(db, user, today, stored.owner, seen.value.period)
    applicant = access.standing(db, user, stored.owner, today)
    found = checks.problems(applicant, seen.value.period)
    prove if may_be_approved(db, seen.value, today) { found.is_empty() }
  }

  decisions.approve(staff, edit db, edit tx, seen)
}

spec fn may_be_approved(db: State, seen: Terms, today: Date) -> Bool {
  stored = db.request_rows().row(seen.id) else return false
  (saved, period) = (rules.inside(stored), seen.period)
  saved.status is :waiting
    and seen.status is :waiting
    and saved.period == period
    and today <= period.first
    and period.last <= periods.plannable(today).last
    and db.calendar_of(stored.owner).cost(period) > 0
    and can_pay(db, stored.owner, period)
    and can_be_spared(db, stored.owner, period)
}

spec fn can_pay(db: State, person_id: Text, period: Period) -> Bool {
  stored = db.allowances.row(person_id) else return false
  (allowance, approved) = (rules.inside(stored), db.leave_of(person_id))
  calendar = db.calendar_of(person_id)
  is_new = every other in approved.periods { not other.overlaps(period) }
  is_new and every year in period.years() {
    approved.cost_in(calendar, year) + calendar.cost_in(period, year) <= allowance.days_in(year)
  }
}

spec fn can_be_spared(db: State, person_id: Text, period: Period) -> Bool {
  opaque

  every team in db.teams_of(person_id) {
    every day in db.calendar_of(person_id).working_days(period) {
      others_present(db, team, day, person_id) >= team.minimum
    }
  }
}

spec fn others_present(db: State, team: Team, day: Date, person_id: Text) -> Int {
  team.members.count(
    id => id != person_id and db.schedule_of(id).works_on(day) and not db.leave_of(id).has(day)
  )
}

proof fn check_matches_cover(db: State, user: User, today: Date, id: Text, period: Period) {
  claim if today <= period.first {
    cover.shortfalls(
      access.rosters_of(db, user, id, today),
      id,
      db.calendar_of(id).working_days(period),
    ).is_empty() == can_be_spared(db, id, period)
  }

  unfold can_be_spared(db, id, period)
  prove every team: Team {
    every day: Date {
      if day >= today {
        cover.can_spare(access.roster(db, user, team, today), day, id)
          == (others_present(db, team, day, id) >= team.minimum)
      }
    }
  } by {
    roster_matches(db, user, today, team, day, id)
  }
}

proof fn roster_matches(db: State, user: User, today: Date, team: Team, day: Date, id: Text) {
  require day >= today
  claim cover.can_spare(access.roster(db, user, team, today), day, id)
    == (others_present(db, team, day, id) >= team.minimum)
}

pub fn future_leave_can_be_canceled(user: User, edit db: State, edit tx: Tx, seen: Seen<Terms>) {
  proved require valid.leave_is_as_approved(db)
  claim succeeds == may_be_canceled(old db, user, seen.value, (old db).today(old tx.now))

  // The claim above says nothing of a panic, and `remove` has one for leave that isn't there.
  claim before Leave.remove(approved, period) { approved.periods.has(period) }

  if db.request_rows().get(seen.value.id) is some(stored) {
    proof approved_leave_is_there(db, seen.value.id, stored.owner, rules.inside(stored).period)
  }

  decisions.cancel(user, edit db, edit tx, seen)
}

proof fn approved_leave_is_there(db: State, id: Text, person_id: Text, period: Period) {
  require valid.leave_is_as_approved(db)
  claim if valid.grants(db, id, person_id, period) { db.leave_of(person_id).periods.has(period) }
}

spec fn may_be_canceled(db: State, user: User, seen: Terms, today: Date) -> Bool {
  stored = db.request_rows().row(seen.id) else return false
  saved = rules.inside(stored)
  (stored.owner == user.id or user.role >= Role.manager.rank())
    and saved.status is :approved
    and seen.status is :approved
    and saved.period == seen.period
    and today < saved.period.first
}

// ## What they do to a balance

pub fn approving_charges_the_cost(
  staff: Staff,
  edit db: State,
  edit tx: Tx,
  seen: Seen<Terms>,
  year: Int,
) -> Bool {
  claim if succeeds { result }

  user = User.of_staff(staff)
  owner = access.any_request(db, user, seen.value.id).owner
  before = balances.balance(db, user, owner, year).left
  cost = db.calendar_of(owner).cost_in(seen.value.period, year)
  decisions.approve(staff, edit db, edit tx, seen)
  balances.balance(db, user, owner, year).left == before - cost
}

pub fn canceling_returns_the_cost(
  user: User,
  edit db: State,
  edit tx: Tx,
  seen: Seen<Terms>,
  year: Int,
) -> Bool {
  claim if succeeds { result }

  owner = access.any_request(db, user, seen.value.id).owner
  before = balances.balance(db, user, owner, year).left
  cost = db.calendar_of(owner).cost_in(seen.value.period, year)
  decisions.cancel(user, edit db, edit tx, seen)
  balances.balance(db, user, owner, year).left == before + cost
}

pub fn no_day_is_charged_twice(
  staff: Staff,
  edit db: State,
  edit tx: Tx,
  seen: Seen<Terms>,
  day: Date,
) -> Bool {
  claim if succeeds { result }

  owner = access.any_request(db, User.of_staff(staff), seen.value.id).owner
  was_paid_for = db.leave_of(owner).has(day)
  decisions.approve(staff, edit db, edit tx, seen)
  prove every other in (old db).leave_of(owner).periods { not other.overlaps(seen.value.period) }
  not (was_paid_for and seen.value.period.has(day))
}
