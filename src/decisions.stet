// Approving and declining requests, canceling leave and putting it back. Nothing else changes who
// is away.
import calls { Seen }
import server/backend { Staff, Tx, User }
import ../share/periods { Period }
import ./access { Opened }
import ./checks { Applicant }
import ./cover_lemmas
import ./notices
import ./request { Note, days_to_put_back }
import ./requests { Terms }
import ./state { State }
import ./valid

// The dates are checked here, in the change that saves them. So it doesn't matter what the
// manager's screen said, or who else is approving at the same time.
export mutation approve(staff: Staff, edit db: State, edit tx: Tx, seen: Seen<Terms>) {
  (user, today) = (User.of_staff(staff), db.today(tx.now))
  opened = access.any_request(db, user, seen.value.id)
  requests.check_open(opened, seen, today)
  applicant = access.standing(db, user, opened.owner, today)
  checks.refuse_any(checks.problems(applicant, opened.request.period))
  grant(edit db, edit tx, user, applicant, opened, "approved the request")
}

export mutation decline(staff: Staff, edit db: State, edit tx: Tx, seen: Seen<Terms>, note: Note) {
  opened = access.any_request(db, User.of_staff(staff), seen.value.id)
  requests.check_open(opened, seen, db.today(tx.now))
  requests.save_step(edit db, tx, opened, :declined, note)
  notices.announce(edit db, edit tx, opened, "declined the request")
}

export mutation cancel(user: User, edit db: State, edit tx: Tx, seen: Seen<Terms>) {
  opened = access.any_request(db, user, seen.value.id)
  status = opened.request.status
  if status is :canceled { fail calls.invalid("This leave has already been canceled.") }
  if status is not :approved { fail calls.invalid("Only approved leave can be canceled.") }
  if not opened.request.is_future_leave(db.today(tx.now)) {
    fail calls.invalid("This leave has already begun, so it can't be canceled.")
  }

  seen.check_unchanged(requests.terms_of(opened))

  var approved = access.all_leave(db, user, opened.owner)
  approved.remove(opened.request.period)
  db.set_leave(opened.owner, approved)
  requests.save_step(edit db, tx, opened, :canceled, "")
  notices.announce(edit db, edit tx, opened, "canceled the leave")
  proof valid.kept_by_canceling(old db, db, opened.id, opened.owner, opened.request.period)
}

export mutation put_back(user: User, edit db: State, edit tx: Tx, seen: Seen<Terms>) {
  (today, opened) = (db.today(tx.now), access.any_request(db, user, seen.value.id))
  check_may_put_back(db, user, opened, seen, tx.now)
  proof access.all_requests_are_found(db, user, opened.owner)  // for the rule on a manager's no

  // Canceled leave holds no cover, allowance or dates, so all of those are checked again.
  applicant = access.applicant(db, user, opened.owner, today, apart_from: opened.id)
  checks.refuse_any(checks.problems_putting_back(applicant, opened.request.period))
  grant(edit db, edit tx, user, applicant, opened, "put back the leave")

  // These steps are for the rule on allowances.
  prove identical(db.calendar_of(opened.owner), applicant.calendar)
  prove every year in opened.request.period.years() {
    db.leave_of(opened.owner).cost_in(applicant.calendar, year) <= applicant.allowance.days_in(year)
  }
}

// Fails unless this user may put this request back now, and it's as they saw it.
pub fn check_may_put_back(db: State, user: User, opened: Opened, seen: Seen<Terms>, now: Moment) {
  status = opened.request.status
  if status is :approved { fail calls.invalid("This leave is already approved.") }
  if status is not :canceled { fail calls.invalid("Only canceled leave can be put back.") }
  if not access.may_undo_canceling(user, opened) {
    fail calls.forbidden("A manager canceled this leave, so only a manager can put it back.")
  }

  if not opened.request.is_recently_canceled(now) {
    fail calls.invalid(
      "It's too late to put this back, since it was canceled over {days_to_put_back} days ago."
    )
  }

  seen.check_unchanged(requests.terms_of(opened))
  theirs = access.requests_of(db, user, opened.owner)
  if access.is_overruled(user, opened, theirs) {
    fail calls.forbidden(
      "A manager has since turned down some of those dates, so only a manager can put this back."
    )
  }

  if access.owns(user, opened) { requests.check_daily_limit(theirs, now) }
}

// Makes a request approved leave, and tells the other side. Its callers have to prove that they've
// checked its dates.
fn grant(edit db: State, edit tx: Tx, user: User, owner: Applicant, opened: Opened, deed: Str) {
  spec period = opened.request.period
  proved require opened.is_in(db.request_rows().row(opened.id))
  proved require opened.request.status is not :approved
  proved require identical(owner.approved, db.leave_of(opened.owner))
  proved require checks.own_problems(owner, period).is_empty()
  proved require cover_lemmas.passes_check(db, user, owner.today, opened.owner, period)

  var approved = owner.approved
  approved.add(opened.request.period)
  db.set_leave(opened.owner, approved)
  requests.save_step(edit db, tx, opened, :approved, "")
  notices.announce(edit db, edit tx, opened, deed)

  // The check was of the days before this change, and the rules are about them after it.
  proof cover_lemmas.stays_covered(old db, db, user, owner.today, opened.owner, period)
  proof valid.kept_by_approving(old db, db, opened.id, opened.owner, period)
}
