// Who may see and do what. Queries and mutations get their rows from these functions, and don't
// test the user themselves. An export that takes `Staff` is for managers alone.
import calls
import time { Date }
import server/backend { User }
import server/members
import server/private_rows { Private }
import ../share/periods { Period }
import ../share/weeks { Schedule }
import ./calendar { Calendar }
import ./checks { Applicant }
import ./cover { Roster, Worker }
import ./leave { Allowance, Leave }
import ./request { Request }
import ./roles { Role }
import ./rules
import ./state { State, Team }

pub fn is_manager(user: User) -> Bool { roles.with_rank(user.role) is :manager }

// Returns none unless the row is the user's own, or the user is a manager.
pub fn open<T>(user: User, stored: Private<T>) -> read T? {
  from stored

  claim (result is not none) == (stored.owner == user.id or user.role >= Role.manager.rank())
  claim if result is some(row) { identical(row, rules.inside(stored)) }

  stored.read(private_rows.read_as(if is_manager(user) { stored.owner } else { user.id }))
}

pub fn allowance(db: State, user: User, person_id: Str) -> Allowance {
  stored = db.allowances.get(person_id) else fail calls.not_found()
  open(user, stored) else fail calls.not_found()
}

// All of someone's leave, which tells how much of their allowance they've used.
pub fn all_leave(db: State, user: User, person_id: Str) -> Leave {
  claim succeeds == (person_id == user.id or user.role >= Role.manager.rank())

  if person_id != user.id and not is_manager(user) { fail calls.not_found() }
  db.leave_of(person_id)
}

// All of someone's working days, even those of earlier weeks.
pub fn whole_calendar(db: State, user: User, person_id: Str) -> Calendar {
  claim succeeds == (person_id == user.id or user.role >= Role.manager.rank())

  if person_id != user.id and not is_manager(user) { fail calls.not_found() }
  db.calendar_of(person_id)
}

// A request that the user may see.
pub data Opened { id: Text, owner: Text, request: Request }

pub spec fn Opened.is_in(self, row: Private<Request>?) -> Bool {
  row is some(stored) and stored.owner == @owner and identical(rules.inside(stored), @request)
}

pub fn find_request(db: State, user: User, id: Str) -> Opened? {
  stored = try db.request_rows().get(id)
  Opened { id, owner: stored.owner, request: try open(user, stored) }
}

// Someone else's request gets the same answer as one that doesn't exist.
pub fn any_request(db: State, user: User, id: Str) -> Opened {
  claim if succeeds { result.id == id and result.is_in(db.request_rows().row(id)) }

  find_request(db, user, id) else fail calls.not_found("There's no such request.")
}

// Whether this account may be mailed about a request.
pub fn may_hear_of(db: State, account: members.Member, request_id: Str) -> Bool {
  is_owner = db.request_rows().get(request_id)?.owner == account.id
  not account.disabled and (is_owner or roles.with_rank(account.role) is :manager)
}

pub fn owns(user: User, opened: Opened) -> Bool { opened.owner == user.id }

// An employee can't undo a manager's canceling.
pub fn may_undo_canceling(user: User, opened: Opened) -> Bool {
  is_manager(user) or (owns(user, opened) and opened.request.last_canceling()?.by == user.id)
}

// Nor can they get around a manager's later no to the same dates, in another of `theirs`.
pub fn is_overruled(user: User, opened: Opened, theirs: [Opened]) -> Bool {
  canceling = opened.request.last_canceling() else return false
  not is_manager(user) and theirs.any(other => {
    other.id != opened.id
      and other.request.period.overlaps(opened.request.period)
      and other.request.is_turned_down_since(other.owner, canceling.at)
  })
}

pub fn own_request(db: State, user: User, id: Str) -> Opened {
  opened = any_request(db, user, id)
  if not owns(user, opened) {
    fail calls.forbidden("Only the person who asked can do that.")
  }

  opened
}

// An employee is refused someone else's, even if there are none.
pub fn requests_of(db: State, user: User, person_id: Str) -> List<Opened> {
  claim if succeeds {
    every opened in result { opened.is_in(db.request_rows().row(opened.id)) }
  }

  if person_id != user.id and not is_manager(user) { fail calls.not_found() }
  find_all(db, user, db.request_ids_of(person_id))
}

// The requests that await an answer and that the user may see. A manager's have the soonest first.
pub fn open_requests(db: State, user: User, today: Date) -> List<Opened> {
  claim every opened in result {
    opened.is_in(db.request_rows().row(opened.id)) and opened.request.is_open(today)
  }

  claim every opened in result { opened.owner == user.id or user.role >= Role.manager.rank() }

  ids = if is_manager(user) { db.waiting_ids(today) } else { db.request_ids_of(user.id) }
  find_all(db, user, ids).filter(opened => opened.request.is_open(today))
}

pub fn find_all(db: State, user: User, ids: [Text]) -> List<Opened> {
  ids.map(id => find_request(db, user, id)).filter_map(found => found)
}

pub proof fn all_requests_are_found(db: State, user: User, owner: Text) {
  require owner == user.id or user.role >= Role.manager.rank()
  claim every it in find_all(db, user, db.request_ids_of(owner)) {
    it.owner == owner and it.is_in(db.request_rows().row(it.id))
  }

  claim every id: Text {
    if db.request_rows().row(id) is some(stored) and stored.owner == owner {
      find_request(db, user, id) is some(it)
        and it.id == id
        and it.is_in(db.request_rows().row(id))
        and find_all(db, user, db.request_ids_of(owner)).has(it)
    }
  }
}

// What's needed to check a person's dates, apart from their other requests.
pub fn standing(db: State, user: User, person_id: Str, today: Date) -> Applicant {
  Applicant {
    id: person_id,
    today,
    allowance: allowance(db, user, person_id),
    approved: all_leave(db, user, person_id),
    calendar: whole_calendar(db, user, person_id),
    teams: rosters_of(db, user, person_id, today),
  }
}

// The same, with their other requests. A request isn't checked against itself, so it can be left
// out with `apart_from`.
pub fn applicant(
  db: State,
  user: User,
  person_id: Str,
  today: Date,
  apart_from: Str = "",
) -> Applicant {
  with_waiting(standing(db, user, person_id, today), requests_of(db, user, person_id), apart_from)
}

pub fn with_waiting(take person: Applicant, theirs: [Opened], apart_from: Str) -> Applicant {
  waiting = theirs
    .filter(other => other.id != apart_from and other.request.is_open(person.today))
    .map(other => other.request.period)
  Applicant { ..person, waiting }
}

// An employee can't look back, or they could add up how much leave a teammate has used.
pub fn visible_days(user: User, today: Date) -> Period {
  first = if is_manager(user) { time.date(Moment.epoch()) } else { today }
  Period.between(first.monday(), periods.plannable(today).last)
}

// The part of someone's leave that the user may see.
pub fn days_off(db: State, user: User, person_id: Str, today: Date) -> Leave {
  claim every day: Date {
    if user.role < Role.manager.rank() and day < today.monday() { not result.has(day) }
  }

  claim every day: Date {
    if day >= today { result.has(day) == db.leave_of(person_id).has(day) }
  }

  all = db.leave_of(person_id)
  if is_manager(user) { all } else { all.since(today.monday()) }
}

// The part of someone's weeks that the user may see.
pub fn weeks_worked(db: State, user: User, person_id: Str, today: Date) -> Schedule {
  claim every day: Date {
    if user.role < Role.manager.rank() and day < today.monday() {
      result.week_on(day) == result.week_on(today.monday())
    }
  }

  claim every day: Date {
    if day >= today {
      result.works_on(day) == db.schedule_of(person_id).works_on(day)
    }
  }

  all = db.schedule_of(person_id)
  if is_manager(user) { all } else { all.since(today.monday()) }
}

pub fn worker(db: State, user: User, id: Str, today: Date) -> Worker {
  Worker {
    id,
    name: db.name_of(id),
    away: days_off(db, user, id, today),
    schedule: weeks_worked(db, user, id, today),
  }
}

pub fn roster(db: State, user: User, team: Team, today: Date) -> Roster {
  members = team.members.map(id => worker(db, user, id, today))
  Roster { name: team.name, minimum: team.minimum, members }
}

pub fn rosters_of(db: State, user: User, person_id: Str, today: Date) -> List<Roster> {
  db.teams_of(person_id).map(team => roster(db, user, team, today))
}

pub fn visible_teams(db: State, user: User, today: Date) -> List<Roster> {
  teams = if is_manager(user) { db.teams.all().values() } else { db.teams_of(user.id) }
  teams.map(team => roster(db, user, team, today))
}

pub fn visible_people_without_team(db: State, user: User, today: Date) -> List<Worker> {
  db.people_without_team()
    .filter(id => is_manager(user) or id == user.id)
    .map(id => worker(db, user, id, today))
}
