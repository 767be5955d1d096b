// Lists of requests, with where each one stands today.
import time { Date }
import server/backend { Now, User }
import ./access { Opened }
import ./balances { Balance }
import ./checks { Applicant }
import ./request { Request }
import ./requests { Terms }
import ./schedules { Outlook }
import ./state { State }

// A status, with what the passing of time has made of it.
pub type Stage = waiting | expired | approved | under_way | taken | declined | withdrawn | canceled

// `note` is the latest that anyone wrote, and `problems` says why a request can't be approved now.
pub data Summary {
  key id: Text,
  terms: Terms,
  name: Text,
  cost: Int,
  stage: Stage,
  note: Text,
  problems: List<Text>,
}

pub fn Summary.is_ready_to_approve(self) -> Bool { @stage is :waiting and @problems.is_empty() }

// `theirs` are the person's requests, or at least those that await an answer.
pub fn summary_of(opened: Opened, name: Str, person: Applicant, theirs: [Opened]) -> Summary {
  claim result.id == opened.id
    and (result.stage is :waiting) == opened.request.is_open(person.today)

  (id, saved, today) = (opened.id, opened.request, person.today)
  var problems = List<Text>()
  if saved.is_open(today) {
    applicant = access.with_waiting(person, theirs, apart_from: id)
    problems = checks.problems(applicant, saved.period).map(problem => problem.sentence())
  }

  Summary {
    id,
    terms: requests.terms_of(opened),
    name,
    cost: person.calendar.cost(saved.period),
    stage: stage_of(saved, today),
    note: saved.latest_note(),
    problems,
  }
}

pub fn stage_of(saved: Request, today: Date) -> Stage {
  match saved.status {
    :waiting => if saved.is_open(today) { :waiting } else { :expired }
    :approved if saved.is_future_leave(today) => :approved
    :approved => if saved.period.has(today) { :under_way } else { :taken }
    :declined => :declined
    :withdrawn => :withdrawn
    :canceled => :canceled
  }
}

// `waiting` is what the requests that await an answer would cost.
pub data OwnYear { balance: Balance, waiting: Int }

// A request that was declined or has expired stays in `upcoming` until its last day, so that nobody
// stays home by mistake.
pub data OwnLeave {
  today: Date,
  weeks: Outlook,
  years: List<OwnYear>,
  upcoming: List<Summary>,
  earlier: List<Summary>,
}

export query mine(user: User, now: Now, db: State) -> OwnLeave {
  today = db.today(now)
  (name, person) = (db.name_of(user.id), access.standing(db, user, user.id, today))
  theirs = access.requests_of(db, user, user.id)
  all = theirs
    .map(opened => summary_of(opened, name, person, theirs))
    .sorted_by(summary => summary.terms.period.first)
  waiting = all.filter(summary => summary.stage is :waiting)
  OwnLeave {
    today,
    weeks: Outlook(user.id, person.calendar.schedule, today),
    years: [today.year, today.year + 1].map(year => OwnYear {
      balance: Balance(person.allowance, person.approved, person.calendar, year),
      waiting: waiting.sum(summary => person.calendar.cost_in(summary.terms.period, year)),
    }),
    upcoming: all.filter(summary => is_upcoming(summary, today)),
    earlier: all.filter(summary => not is_upcoming(summary, today)).reversed(),
  }
}

fn is_upcoming(summary: Summary, today: Date) -> Bool {
  summary.terms.period.last >= today and summary.stage is not :withdrawn | :canceled
}
