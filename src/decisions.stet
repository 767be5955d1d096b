// Approving and declining requests, canceling leave and putting it back. Nothing else changes who
// is away.
import calls { Seen }
import server/backend { Staff, Tx, User }
import ../share/periods { Period }
import ./access { Opened }
import ./checks
import ./cover_lemmas
import ./notices
import ./request { Note, days_to_put_back }
import ./requests { Terms }
import ./rules
import ./state { State }
import ./valid

// The dates are checked here, in the change that saves them. So it doesn't matter what the
// manager's screen said, or who else is approving at the same time.
export mutation approve(staff: Staff, edit db: State, edit tx: Tx, seen: Seen<Terms>) {
  (user, today) = (User.of_staff(staff), db.today(tx.now))
  opened = access.any_request(db, user, seen.value.id)
  requests.check_open(opened, seen, today)
  (id, period) = (opened.owner, opened.request.period)
  applicant = access.standing(db, user, id, today)
  checks.refuse_any(checks.problems(applicant, period))

  var approved = applicant.approved
  approved.add(period)
  db.set_leave(id, approved)
  requests.save_step(edit db, tx, opened, :approved, "")

  // Without this step the search for a proof sometimes gives up.
  prove rules.is_allowed_step(
    (old db).request_rows().row(opened.id),
    db.request_rows().row(opened.id),
    rules.Actor { id: tx.user_id, is_manager: true, now: tx.now, today },
  )

  notices.announce(edit db, edit tx, opened, "approved the request")

  // The check was of the days before this change, and the rule is about them after it.
  proof cover_lemmas.stays_covered(old db, db, user, today, id, period)
  proof valid.kept_by_approving(old db, db, opened.id, id, period)
}

export mutation decline(staff: Staff, edit db: State, edit tx: Tx, seen: Seen<Terms>, note: Note) {
  opened = access.any_request(db, User.of_staff(staff), seen.value.id)
  requests.check_open(opened, seen, db.today(tx.now))
  requests.save_step(edit db, tx, opened, :declined, note)
  notices.announce(edit db, edit tx, opened, "declined the request")
}

export mutation cancel(user: User, edit db: State, edit tx: Tx, seen: Seen<Terms>) {
  opened = access.any_request(db, user, seen.value.id)
  status = opened.request.status
  if status is :canceled { fail calls.invalid("This leave has already been canceled.") }
  if status is not :approved { fail calls.invalid("Only approved leave can be canceled.") }
  if not opened.request.is_future_leave(db.today(tx.now)) {
    fail calls.invalid("This leave has already begun, so it can't be canceled.")
  }

  seen.check_unchanged(requests.terms_of(opened))

  var approved = access.all_leave(db, user, opened.owner)
  approved.remove(opened.request.period)
  db.set_leave(opened.owner, approved)
  requests.save_step(edit db, tx, opened, :canceled, "")
  notices.announce(edit db, edit tx, opened, "canceled the leave")
  proof valid.kept_by_canceling(old db, db, opened.id, opened.owner, opened.request.period)
}

export mutation put_back(user: User, edit db: State, edit tx: Tx, seen: Seen<Terms>) {
  today = db.today(tx.now)
  opened = access.any_request(db, user, seen.value.id)
  check_may_put_back(user, opened, seen, tx.now)
  (id, period) = (opened.owner, opened.request.period)
  theirs = access.requests_of(db, user, id)
  if access.is_overruled(user, opened, theirs) {
    fail calls.forbidden(
      "A manager has since turned down some of those dates, so only a manager can put this back."
    )
  }

  if access.owns(user, opened) { requests.check_daily_limit(theirs, tx.now) }

  // Canceled leave holds no cover, allowance or dates, so all of those are checked again.
  applicant = access.applicant(db, user, id, today, apart_from: opened.id)
  checks.refuse_any(checks.problems_putting_back(applicant, period))

  var approved = access.all_leave(db, user, id)
  approved.add(period)
  db.set_leave(id, approved)
  requests.save_step(edit db, tx, opened, :approved, "")
  notices.announce(edit db, edit tx, opened, "put back the leave")
  proof cover_lemmas.stays_covered(old db, db, user, today, id, period)
  proof valid.kept_by_approving(old db, db, opened.id, id, period)
}

// Fails unless the user would be offered the button now, and the request is as they saw it.
fn check_may_put_back(user: User, opened: Opened, seen: Seen<Terms>, now: Moment) {
  status = opened.request.status
  if status is :approved { fail calls.invalid("This leave is already approved.") }
  if status is not :canceled { fail calls.invalid("Only canceled leave can be put back.") }
  if not access.may_undo_canceling(user, opened) {
    fail calls.forbidden("A manager canceled this leave, so only a manager can put it back.")
  }

  if not opened.request.is_recently_canceled(now) {
    fail calls.invalid(
      "It's too late to put this back, since it was canceled over {days_to_put_back} days ago."
    )
  }

  seen.check_unchanged(requests.terms_of(opened))
}
