// Proofs about checking, approving, canceling and putting back. Each function makes the real call.
// Nothing runs them, but `stet prove` shows that their claims hold, whatever is saved and whoever
// calls.
import calls { Seen }
import time { Date }
import server/backend { Staff, Tx, User }
import ../share/periods { Period }
import ./access { Opened }
import ./balances
import ./checks { Applicant }
import ./cover
import ./cover_lemmas { can_be_spared }
import ./decisions
import ./leave { Leave }
import ./request { Status, Step }
import ./requests { Terms }
import ./roles { Role }
import ./rules
import ./state { State }
import ./valid

// ## What the check names

// Another problem, such as with the allowance, doesn't hide a team that would fall short.
pub fn each_shortfall_is_a_problem(applicant: Applicant, period: Period) -> Bool {
  claim result

  if checks.date_problem(applicant, period) is not none { return true }
  found = checks.problems(applicant, period)
  days = applicant.calendar.working_days(period)
  cover.shortfalls(applicant.teams, applicant.id, days).all(it => found.has(:short(it)))
}

// ## When approving, canceling and putting back go through

pub fn approval_is_refused_only_for_a_reason(
  staff: Staff,
  edit db: State,
  edit tx: Tx,
  seen: Seen<Terms>,
) {
  proved require User.of_staff(staff).role >= Role.manager.rank()
  claim succeeds == may_be_approved(old db, seen.value, (old db).today(old tx.now))

  // These lines only guide the proof. They catch any refusal, so the real call is always made.
  (user, today) = (User.of_staff(staff), db.today(tx.now))
  if db.request_rows().get(seen.value.id) is some(stored) {
    proof cover_lemmas.check_matches_cover(db, user, today, stored.owner, seen.value.period)
    _ = {
      applicant = access.standing(db, user, stored.owner, today)
      checks.refuse_any(checks.problems(applicant, seen.value.period))
    } catch _ {
      prove not may_be_approved(db, seen.value, today)
    }
  }

  decisions.approve(staff, edit db, edit tx, seen)
}

spec fn may_be_approved(db: State, seen: Terms, today: Date) -> Bool {
  stored = db.request_rows().row(seen.id) else return false
  (saved, period) = (rules.inside(stored), seen.period)
  saved.status is :waiting
    and seen.status is :waiting
    and saved.period == period
    and saved.puttings_back().size == seen.times_put_back
    and today <= period.first
    and period.last <= periods.plannable(today).last
    and db.calendar_of(stored.owner).cost(period) > 0
    and can_pay(db, stored.owner, period)
    and can_be_spared(db, stored.owner, period)
}

spec fn can_pay(db: State, person_id: Text, period: Period) -> Bool {
  stored = db.allowances.row(person_id) else return false
  (allowance, approved) = (rules.inside(stored), db.leave_of(person_id))
  calendar = db.calendar_of(person_id)
  is_new = every other in approved.periods { not other.overlaps(period) }
  is_new and every year in period.years() {
    approved.cost_in(calendar, year) + calendar.cost_in(period, year) <= allowance.days_in(year)
  }
}

pub fn future_leave_can_be_canceled(user: User, edit db: State, edit tx: Tx, seen: Seen<Terms>) {
  proved require valid.leave_is_as_approved(db)
  claim succeeds == may_be_canceled(old db, user, seen.value, (old db).today(old tx.now))

  // The claim above says nothing of a panic, and `remove` has one for leave that isn't there.
  claim before Leave.remove(approved, period) { approved.periods.has(period) }

  if db.request_rows().get(seen.value.id) is some(stored) {
    proof approved_leave_is_there(db, seen.value.id, stored.owner, rules.inside(stored).period)
  }

  decisions.cancel(user, edit db, edit tx, seen)
}

proof fn approved_leave_is_there(db: State, id: Text, person_id: Text, period: Period) {
  require valid.leave_is_as_approved(db)
  claim if valid.grants(db, id, person_id, period) { db.leave_of(person_id).periods.has(period) }
}

spec fn may_be_canceled(db: State, user: User, seen: Terms, today: Date) -> Bool {
  stored = db.request_rows().row(seen.id) else return false
  saved = rules.inside(stored)
  (stored.owner == user.id or user.role >= Role.manager.rank())
    and saved.status is :approved
    and seen.status is :approved
    and saved.period == seen.period
    and saved.puttings_back().size == seen.times_put_back
    and today < saved.period.first
}

pub fn putting_back_is_refused_only_for_a_reason(
  user: User,
  edit db: State,
  edit tx: Tx,
  seen: Seen<Terms>,
) {
  claim succeeds == may_be_put_back(old db, user, seen.value, old tx.now)

  // These lines only guide the proof. They catch any refusal, so the real call is always made.
  if access.find_request(db, user, seen.value.id) is some(opened) {
    proof overruling_matches(db, user, opened)
    proof problems_match(db, user, opened, db.today(tx.now))
    _ = {
      decisions.check_may_put_back(db, user, opened, seen, tx.now)
      applicant = access.applicant(db, user, opened.owner, db.today(tx.now), apart_from: opened.id)
      checks.refuse_any(checks.problems_putting_back(applicant, opened.request.period))
      prove may_be_put_back(db, user, seen.value, tx.now)
    } catch _ {
      prove not may_be_put_back(db, user, seen.value, tx.now)
    }
  }

  decisions.put_back(user, edit db, edit tx, seen)
}

spec fn may_be_put_back(db: State, user: User, seen: Terms, now: Moment) -> Bool {
  stored = db.request_rows().row(seen.id) else return false
  (saved, period) = (rules.inside(stored), seen.period)
  canceling = saved.steps.last_where(step => step.status is :canceled) else return false
  (user.role >= Role.manager.rank() or (stored.owner == user.id and canceling.by == user.id))
    and saved.status is :canceled
    and seen.status is :canceled
    and saved.period == period
    and saved.puttings_back().size == seen.times_put_back
    and now < canceling.at + 168h
    and db.today(now) <= period.first
    and db.allowances.row(stored.owner) is some(allowance)
    and (allowance.owner == user.id or user.role >= Role.manager.rank())
    and can_pay(db, stored.owner, period)
    and can_be_spared(db, stored.owner, period)
    and not has_asked_again(db, stored.owner, seen.id, period, db.today(now))
    and (user.role >= Role.manager.rank() or not was_told_no(db, seen.id))
    and (stored.owner != user.id or is_under_daily_limit(db, user, now))
}

// Whether a manager has declined or canceled another request for some of this one's dates, since it
// was last canceled.
spec fn was_told_no(db: State, canceled_id: Text) -> Bool {
  opaque

  canceled = db.request_rows().row(canceled_id) else return false
  canceling =
    rules.inside(canceled).steps.last_where(it => it.status is :canceled) else return false
  any id: Text {
    id != canceled_id
      and db.request_rows().row(id) is some(stored)
      and stored.owner == canceled.owner
      and rules.inside(stored).period.overlaps(rules.inside(canceled).period)
      and any step in rules.inside(stored).steps {
        step.at >= canceling.at
          and (step.status is :declined or (step.status is :canceled and step.by != stored.owner))
      }
  }
}

proof fn overruling_matches(db: State, user: User, opened: Opened) {
  require opened.is_in(db.request_rows().row(opened.id))
  require opened.owner == user.id or user.role >= Role.manager.rank()
  claim access.is_overruled(
    user,
    opened,
    access.find_all(db, user, db.request_ids_of(opened.owner)),
  ) == (user.role < Role.manager.rank() and was_told_no(db, opened.id))

  unfold was_told_no(db, opened.id)
  access.all_requests_are_found(db, user, opened.owner)
}

spec fn has_asked_again(
  db: State,
  person_id: Text,
  apart_from: Text,
  period: Period,
  today: Date,
) -> Bool {
  opaque

  any id: Text {
    id != apart_from
      and db.request_rows().row(id) is some(stored)
      and stored.owner == person_id
      and rules.inside(stored).is_open(today)
      and rules.inside(stored).period.overlaps(period)
  }
}

proof fn problems_match(db: State, user: User, opened: Opened, today: Date) {
  require opened.owner == user.id or user.role >= Role.manager.rank()

  spec period = opened.request.period
  claim if access.applicant(
    db,
    user,
    opened.owner,
    today,
    apart_from: opened.id,
  ) returns applicant {
    checks.problems_putting_back(applicant, period).is_empty()
      == (today <= period.first
        and can_pay(db, opened.owner, period)
        and can_be_spared(db, opened.owner, period)
        and not has_asked_again(db, opened.owner, opened.id, period, today))
  }

  waiting_matches(db, user, opened, today)
  cover_lemmas.check_matches_cover(db, user, today, opened.owner, opened.request.period)
}

proof fn waiting_matches(db: State, user: User, opened: Opened, today: Date) {
  require opened.owner == user.id or user.role >= Role.manager.rank()

  spec waiting = access.find_all(db, user, db.request_ids_of(opened.owner))
    .filter(other => other.id != opened.id and other.request.is_open(today))
    .map(other => other.request.period)
  claim has_asked_again(db, opened.owner, opened.id, opened.request.period, today)
    == any other in waiting { other.overlaps(opened.request.period) }

  unfold has_asked_again(db, opened.owner, opened.id, opened.request.period, today)
  access.all_requests_are_found(db, user, opened.owner)
}

spec fn is_under_daily_limit(db: State, user: User, now: Moment) -> Bool {
  requests.askings_in_a_day(access.find_all(db, user, db.request_ids_of(user.id)), now) < 600
}

// ## What they do to a request

// Who may put leave back, and until when, goes by this step.
pub fn canceling_is_recorded(user: User, edit db: State, edit tx: Tx, seen: Seen<Terms>) {
  claim if succeeds {
    gains_a_step(old db, db, seen.value.id, :canceled, old tx.user_id, old tx.now)
  }

  decisions.cancel(user, edit db, edit tx, seen)
}

pub fn the_same_leave_comes_back(user: User, edit db: State, edit tx: Tx, seen: Seen<Terms>) {
  claim if succeeds {
    gains_a_step(old db, db, seen.value.id, :approved, old tx.user_id, old tx.now)
  }

  claim if succeeds and (old db).request_rows().row(seen.value.id) is some(stored) {
    db.has_same_leave_but_for(old db, stored.owner)
      and db.leave_of(stored.owner).periods
        == (old db).leave_of(stored.owner).periods + [rules.inside(stored).period]
  }

  decisions.put_back(user, edit db, edit tx, seen)
}

// Whether a request has a new status and a step that says so, and all else in the requests is kept.
spec fn gains_a_step(
  before: State,
  after: State,
  id: Text,
  status: Status,
  by: Text,
  at: Moment,
) -> Bool {
  after.request_rows().differs_only_at(before.request_rows(), id)
    and before.request_rows().row(id) is some(was)
    and after.request_rows().row(id) is some(now)
    and now.owner == was.owner
    and rules.inside(now).period == rules.inside(was).period
    and rules.inside(now).status == status
    and rules.inside(now).steps == rules.inside(was).steps + [Step { status, by, at, note: "" }]
}

// ## What they do to a balance

pub fn approving_charges_the_cost(
  staff: Staff,
  edit db: State,
  edit tx: Tx,
  seen: Seen<Terms>,
  year: Int,
) -> Bool {
  claim if succeeds { result }

  user = User.of_staff(staff)
  owner = access.any_request(db, user, seen.value.id).owner
  before = balances.balance(db, user, owner, year).left
  cost = db.calendar_of(owner).cost_in(seen.value.period, year)
  decisions.approve(staff, edit db, edit tx, seen)
  balances.balance(db, user, owner, year).left == before - cost
}

pub fn canceling_returns_the_cost(
  user: User,
  edit db: State,
  edit tx: Tx,
  seen: Seen<Terms>,
  year: Int,
) -> Bool {
  claim if succeeds { result }

  owner = access.any_request(db, user, seen.value.id).owner
  before = balances.balance(db, user, owner, year).left
  cost = db.calendar_of(owner).cost_in(seen.value.period, year)
  decisions.cancel(user, edit db, edit tx, seen)
  balances.balance(db, user, owner, year).left == before + cost
}

pub fn putting_back_charges_the_cost(
  user: User,
  edit db: State,
  edit tx: Tx,
  seen: Seen<Terms>,
  year: Int,
) -> Bool {
  claim if succeeds { result }

  owner = access.any_request(db, user, seen.value.id).owner
  before = balances.balance(db, user, owner, year).left
  cost = db.calendar_of(owner).cost_in(seen.value.period, year)
  decisions.put_back(user, edit db, edit tx, seen)
  prove db.has_same_calendars(old db) and identical(db.allowances, (old db).allowances)
  prove identical(db.calendar_of(owner), (old db).calendar_of(owner))
  prove db.leave_of(owner).cost_in(db.calendar_of(owner), year)
    == (old db).leave_of(owner).cost_in(db.calendar_of(owner), year) + cost
  balances.balance(db, user, owner, year).left == before - cost
}
