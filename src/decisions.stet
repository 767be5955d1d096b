// Approving and declining requests, and canceling leave. Nothing else changes who is away.
import calls { Seen }
import server/backend { Staff, Tx, User }
import ./access
import ./checks { Applicant }
import ./cover
import ./notices
import ./request { Note }
import ./requests { Terms }
import ./rules
import ./state { State }

// The dates are checked here, in the change that saves them. So it doesn't matter what the
// manager's screen said, or who else is approving at the same time.
export mutation approve(staff: Staff, edit db: State, edit tx: Tx, seen: Seen<Terms>) {
  (user, today) = (User.of_staff(staff), db.today(tx.now))
  opened = access.any_request(db, user, seen.value.id)
  requests.check_open(opened, seen, today)
  (id, period) = (opened.owner, opened.request.period)
  applicant = Applicant { id, today, allowance: access.allowance(db, user, id) }
  checks.refuse_any(checks.problems(db, applicant, period))

  var approved = db.leave_of(id)
  approved.add(period)
  db.leave.put(id, approved)
  requests.save_step(edit db, tx, opened, :approved, "")

  // Without this step the search for a proof sometimes gives up.
  prove rules.is_allowed_step(
    (old db).requests.row(opened.id),
    db.requests.row(opened.id),
    rules.Actor { id: tx.user_id, is_manager: true, today },
  )

  notices.announce(db, edit tx, opened, "approved the request")

  // The check was of the days before this change, and the rule is about them after it.
  prove every team in db.teams_of(id) {
    every day in period.weekdays() { rules.is_staffed(db, team, day) }
  } by {
    cover.stays_staffed(old db, db, team, day, id)
  }
}

export mutation decline(staff: Staff, edit db: State, edit tx: Tx, seen: Seen<Terms>, note: Note) {
  opened = access.any_request(db, User.of_staff(staff), seen.value.id)
  requests.check_open(opened, seen, db.today(tx.now))
  requests.save_step(edit db, tx, opened, :declined, note)
  notices.announce(db, edit tx, opened, "declined the request")
}

export mutation cancel(user: User, edit db: State, edit tx: Tx, seen: Seen<Terms>) {
  opened = access.any_request(db, user, seen.value.id)
  status = opened.request.status
  if status is :canceled { fail calls.invalid("This leave has already been canceled.") }
  if status is not :approved { fail calls.invalid("Only approved leave can be canceled.") }
  if not opened.request.is_future_leave(db.today(tx.now)) {
    fail calls.invalid("This leave has already begun, so it can't be canceled.")
  }

  seen.check_unchanged(requests.terms_of(opened))

  var approved = db.leave_of(opened.owner)
  approved.remove(opened.request.period)
  db.leave.put(opened.owner, approved)
  requests.save_step(edit db, tx, opened, :canceled, "")
  notices.announce(db, edit tx, opened, "canceled the leave")
}
