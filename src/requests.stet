// Asking for leave, and moving or withdrawing a request while it waits.
import calls { Seen }
import time { Date }
import server/backend { Tx, User }
import server/private_rows { Private }
import ../share/periods { Period }
import ./access { Opened }
import ./checks { Applicant }
import ./notices
import ./request { Note, Request, Status, Step }
import ./rules
import ./state { State }

// A request as someone saw it when they chose to act. Their screen may be out of date, so the page
// sends this in place of an id. A status can change and change back, which `times_put_back` shows.
pub data Terms { id: Text, period: Period, status: Status, times_put_back: Int = 0 }

pub fn terms_of(opened: Opened) -> Terms {
  Request { period, status, .. } = opened.request
  Terms { id: opened.id, period, status, times_put_back: opened.request.puttings_back().size }
}

// Dates that leave a team short can be asked for `despite_cover`, since a teammate may yet cancel.
export mutation ask(
  user: User,
  edit db: State,
  edit tx: Tx,
  dates: Period,
  despite_cover: Bool,
  note: Note,
) -> Terms {
  check_daily_limit(access.requests_of(db, user, user.id), tx.now)
  applicant = access.applicant(db, user, user.id, db.today(tx.now))
  period = accepted_dates(applicant, dates, despite_cover)
  asking = Step { status: :waiting, by: user.id, at: tx.now, note }
  opened = Opened { id: tx.new_id(), owner: user.id, request: Request { period, steps: [asking] } }
  db.add_request(opened.id, Private(opened.owner, opened.request))
  notices.announce(edit db, edit tx, opened, "asked for leave")
  terms_of(opened)
}

export mutation move_to(user: User, edit db: State, edit tx: Tx, seen: Seen<Terms>, dates: Period) {
  today = db.today(tx.now)
  opened = access.own_request(db, user, seen.value.id)
  check_open(opened, seen, today)
  check_daily_limit(access.requests_of(db, user, user.id), tx.now)
  applicant = access.applicant(db, user, user.id, today, apart_from: opened.id)
  period = accepted_dates(applicant, dates, despite_cover: false)
  steps = opened.request.steps + [Step { status: :waiting, by: user.id, at: tx.now, note: "" }]
  moved = Opened { ..opened, request: Request { ..opened.request, period, steps } }
  save(edit db, moved)
  notices.announce(edit db, edit tx, moved, "moved a request, and now asks")
}

export mutation withdraw(user: User, edit db: State, edit tx: Tx, seen: Seen<Terms>) {
  opened = access.own_request(db, user, seen.value.id)
  check_open(opened, seen, db.today(tx.now))
  save_step(edit db, tx, opened, :withdrawn, "")
}

// Each asking is kept for good, and mails every manager. Two years have fewer weekdays than this,
// so someone can still ask for each of them by itself.
const max_daily_askings = 600

pub fn askings_in_a_day(theirs: [Opened], now: Moment) -> Int {
  theirs.sum(opened => opened.request.times_asked_since(opened.owner, now - 24h))
}

pub fn check_daily_limit(theirs: [Opened], now: Moment) {
  if askings_in_a_day(theirs, now) >= max_daily_askings {
    fail calls.invalid("You've asked for too many dates in one day. Try again in 24 hours.")
  }
}

// Returns the dates as they're to be saved, or fails with what's wrong with them.
fn accepted_dates(applicant: Applicant, dates: Period, despite_cover: Bool) -> Period {
  match checks.trim_and_check(applicant, dates) {
    :unplannable(problem) => fail calls.invalid(problem.sentence())
    :trimmed(period, problems) => {
      checks.refuse_any(problems.filter(problem => not (despite_cover and problem is :short(_))))
      period
    }
  }
}

// Fails unless the request still awaits an answer, and is as the person saw it.
pub fn check_open(opened: Opened, seen: Seen<Terms>, today: Date) {
  status = opened.request.status
  if status is not :waiting {
    fail calls.invalid("This request has already been {status.name}.")
  }

  if not opened.request.is_open(today) {
    fail calls.invalid("This request has expired, since its first day has passed.")
  }

  seen.check_unchanged(terms_of(opened), message: "The dates have changed since you saw them.")
}

// Gives a request a status, and records who did that.
pub fn save_step(edit db: State, tx: Tx, opened: Opened, status: Status, note: Note) {
  claim db.request_rows().differs_only_at((old db).request_rows(), opened.id)
  claim db.request_rows().row(opened.id) is some(stored)
    and stored.owner == opened.owner
    and rules.inside(stored).period == opened.request.period
    and rules.inside(stored).status == status
    and rules.inside(stored).steps
      == opened.request.steps + [Step { status, by: tx.user_id, at: tx.now, note }]

  steps = opened.request.steps + [Step { status, by: tx.user_id, at: tx.now, note }]
  save(edit db, Opened { ..opened, request: Request { ..opened.request, status, steps } })
}

fn save(edit db: State, opened: Opened) {
  claim opened.is_in(db.request_rows().row(opened.id))
  claim db.request_rows().differs_only_at((old db).request_rows(), opened.id)

  db.put_request(opened.id, Private(opened.owner, opened.request))
}
