// All that's known about one request, for the person who asked and for whoever decides.
import time { Date }
import server/backend { Now, Request, Staff, User }
import ../share/periods { Period }
import ./access { Opened }
import ./calendar { Calendar }
import ./chart { Chart }
import ./checks { Applicant }
import ./cover { Reliance }
import ./directory { Directory }
import ./planner { Verdict }
import ./request { Status }
import ./roles { Role }
import ./state { State }
import ./summaries { Summary }
import ./warnings

pub data Event { status: Status, name: Text, at: Moment, note: Text }

// Someone else's request, which has cover now but wouldn't if this one were approved.
pub data Rival { key id: Text, name: Text, period: Period }

pub fn Rival.new(db: State, opened: Opened) -> Rival {
  Rival { id: opened.id, name: db.name_of(opened.owner), period: opened.request.period }
}

pub data Review {
  summary: Summary,
  history: List<Event>,
  verdict: Verdict? = none,
  chart: Chart? = none,
  working_days: List<Date> = [],  // the request's own, if there's a chart
  rivals: List<Rival> = [],
  may_decide: Bool,
  may_change: Bool,
  may_cancel: Bool,
  may_put_back: Bool,

  // Only a manager is sent these.
  email: Text? = none,
  reliances: List<Reliance> = [],
}

// A manager gets none, and calls `show_to_manager`. That has to load the accounts, and privacy.stet
// couldn't follow this call if it did.
export query show(user: User, now: Now, db: State, id: Text) -> Review? {
  claim if succeeds { (result is none) == (user.role >= Role.manager.rank()) }

  opened = access.any_request(db, user, id)
  if access.is_manager(user) { return none }
  describe(db, user, now, opened, access.standing(db, user, opened.owner, db.today(now)))
}

export query show_to_manager(staff: Staff, now: Now, call: Request, id: Text) -> Review {
  directory.read_with_rows(
    call,
    (db, people) => describe_to_manager(db, people, User.of_staff(staff), now, id),
  )
}

fn describe_to_manager(db: State, people: Directory, user: User, now: Moment, id: Str) -> Review {
  claim if succeeds {
    warnings.are_right(db, people, result.summary, result.reliances)
  }

  (today, opened) = (db.today(now), access.any_request(db, user, id))
  owner = access.standing(db, user, opened.owner, today)
  var review = describe(db, user, now, opened, owner)
  review.email = people.email_of(opened.owner)
  review.reliances = reliances(people, owner, review.summary)
  proof warnings.name_each_team(db, people, user, today, opened.owner, opened.request.period)
  review
}

// `owner` is the standing of the person who asked.
pub fn describe(db: State, user: User, now: Moment, opened: Opened, owner: Applicant) -> Review {
  (saved, today) = (opened.request, owner.today)
  theirs = access.requests_of(db, user, opened.owner)
  var review = Review {
    summary: summaries.summary_of(opened, db.name_of(opened.owner), owner, theirs),
    history: saved.steps.map(step => Event {
      status: step.status,
      name: db.name_of(step.by),
      at: step.at,
      note: step.note,
    }),
    may_decide: saved.is_open(today) and access.is_manager(user),
    may_change: saved.is_open(today) and access.owns(user, opened),
    may_cancel: saved.is_future_leave(today),
    may_put_back: saved.is_recently_canceled(now) and access.may_undo_canceling(user, opened),
  }

  if saved.is_open(today) or saved.is_future_leave(today) {
    review.chart = chart.around(db, user, opened, owner.teams, today)
    review.working_days = owner.calendar.working_days(saved.period)
  }

  if saved.is_open(today) {
    applicant = access.with_waiting(owner, theirs, apart_from: opened.id)
    review.verdict = planner.verdict(applicant, saved.period)
  }

  if review.summary.is_ready_to_approve() { review.rivals = rivals(db, user, opened, owner) }
  review
}

// The warning about invitations, for the inbox and for a request's own screen.
pub fn reliances(people: Directory, owner: Applicant, summary: Summary) -> List<Reliance> {
  if not summary.is_ready_to_approve() { return [] }
  cover.reliances(owner.teams, people, owner.id, owner.calendar.working_days(summary.terms.period))
}

pub fn rivals(db: State, user: User, opened: Opened, owner: Applicant) -> List<Rival> {
  clashing(opened, owner, access.open_requests(db, user, owner.today))
    .filter(other => has_cover(db, user, other, owner.today))
    .map(other => Rival(db, other))
}

// Those of the `others` for which the `owner`'s teams would have no cover if this were approved.
pub fn clashing(opened: Opened, owner: Applicant, others: [Opened]) -> List<Opened> {
  spots =
    cover.tight_spots(owner.teams, opened.owner, owner.calendar.working_days(opened.request.period))
  others.filter(other => {
    spots.any(spot => spot.needs(other.owner, other.request.period)) and other.owner != opened.owner
  })
}

pub fn has_cover(db: State, user: User, opened: Opened, today: Date) -> Bool {
  teams = access.rosters_of(db, user, opened.owner, today)
  schedule = access.weeks_worked(db, user, opened.owner, today)
  days = Calendar { closures: db.all_closures(), schedule }.working_days(opened.request.period)
  cover.shortfalls(teams, opened.owner, days).is_empty()
}
