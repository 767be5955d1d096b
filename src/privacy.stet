// Proves that an employee can't learn of a colleague's balance, weeks or requests. Each function
// makes a real call, changes those, and makes the call again. Nothing runs them, but `stet prove`
// shows that the two replies are the same, and so are two refusals.
//
// Add a function here for each new export that takes a `User` and the State.
import calls { Edit, Seen }
import time { Date }
import server/backend { Now, Tx, User }
import server/private_rows { Private }
import ../share/periods { Period }
import ../share/weeks { Schedule }
import ./access
import ./account
import ./chart
import ./checks { Applicant }
import ./closures
import ./cover { Roster }
import ./decisions
import ./leave { Allowance, Leave }
import ./planner
import ./request { Note, Request }
import ./requests { Terms }
import ./review
import ./roles { Role }
import ./state { State, UserName }
import ./summaries

// Another allowance for someone, other leave and weeks, and a request of theirs that's new or
// changed. Any two workplaces that look alike to an employee are a number of such changes apart.
pub data Secret {
  person_id: Text,
  allowance: Allowance,
  approved: Leave,
  schedule: Schedule,
  request_id: Text,
  request: Request,
}

// Returns the saved rows with the secret in them, or none if the user may know of it. They may if
// it's their own, if they're a manager, or if it changes a teammate's days off or weeks from this
// week on.
fn with_secret(db: State, user: User, now: Moment, secret: Secret) -> State? {
  claim if result is some(other) { look_alike(db, other, user, db.today(now)) }

  (id, monday) = (secret.person_id, db.today(now).monday())
  if user.id == id or user.role >= Role.manager.rank() { return none }
  if db.request_rows().get(secret.request_id)?.owner == user.id { return none }
  if is_teammate(db, user, id) {
    if secret.approved.since(monday) != db.leave_of(id).since(monday) { return none }
    if secret.schedule.since(monday) != db.schedule_of(id).since(monday) { return none }
  }

  var other = copy db
  other.allowances.put(id, Private(id, secret.allowance))
  other.set_leave(id, secret.approved)
  other.set_schedule(id, secret.schedule)
  other.put_request(secret.request_id, Private(id, secret.request))
  other
}

fn is_teammate(db: State, user: User, person_id: Str) -> Bool {
  db.teams_of(user.id).any(team => team.members.has(person_id))
}

type Outcome<T, E> = replied(T) | refused(E)

fn outcome<T, E>(call: fn() -> T fails E) -> Outcome<T, E> {
  :replied(call() catch failure { return :refused(failure) })
}

// Whether a call ends in the same way on both sets of rows.
fn agree<T, E>(a: State, b: State, call: fn(State) -> T fails E) -> ProofOnly<Bool> {
  (first, second) = (outcome(() => call(a)), outcome(() => call(b)))
  proof_only(identical(first, second))
}

// The same for a mutation.
fn writes_agree<T, E>(
  a: State,
  b: State,
  tx: Tx,
  call: fn(edit State, edit Tx) -> T fails E,
) -> ProofOnly<Bool> {
  agree(a, b, db => {
    var rows = copy db, change = copy tx

    // allow(lost-edit): only the reply is compared
    call(edit rows, edit change)
  })
}

// ## Requests, for any code that reads them

pub fn hidden_from_access(
  user: User,
  now: Now,
  db: State,
  secret: Secret,
  id: Text,
  day: Date,
) -> ProofOnly<Bool> fails nothing {
  claim result

  other = with_secret(db, user, now, secret) else return proof_only(true)
  proof same_requests(db, other, user, day)
  same_one = agree(db, other, rows => access.find_request(rows, user, id))
  same_open = agree(db, other, rows => access.open_requests(rows, user, day))
  same_list = agree(db, other, rows => access.requests_of(rows, user, id))
  proof_only(same_one and same_open and same_list)
}

// ## Queries

pub fn hidden_from_me(user: User, now: Now, db: State, secret: Secret) -> ProofOnly<Bool>
    fails nothing {
  claim result

  other = with_secret(db, user, now, secret) else return proof_only(true)
  agree(db, other, rows => account.me(user, rows))
}

pub fn hidden_from_closures(user: User, now: Now, db: State, secret: Secret) -> ProofOnly<Bool>
    fails nothing {
  claim result

  other = with_secret(db, user, now, secret) else return proof_only(true)
  agree(db, other, rows => closures.overview(user, now, rows))
}

pub fn hidden_from_try_dates(
  user: User,
  now: Now,
  db: State,
  secret: Secret,
  dates: Period,
) -> ProofOnly<Bool> fails nothing {
  claim result

  other = with_secret(db, user, now, secret) else return proof_only(true)
  compare_applicants(db, other, user, db.today(now))
  agree(db, other, rows => planner.try_dates(user, now, rows, dates))
}

pub fn hidden_from_marked_days(
  user: User,
  now: Now,
  db: State,
  secret: Secret,
  shown: Period,
) -> ProofOnly<Bool> fails nothing {
  claim result

  other = with_secret(db, user, now, secret) else return proof_only(true)
  compare_applicants(db, other, user, db.today(now))
  agree(db, other, rows => planner.marked_days(user, now, rows, shown))
}

pub fn hidden_from_weeks(
  user: User,
  now: Now,
  db: State,
  secret: Secret,
  start: Date?,
) -> ProofOnly<Bool> fails nothing {
  claim result

  other = with_secret(db, user, now, secret) else return proof_only(true)
  proof same_groups(db, other, user, db.today(now))
  agree(db, other, rows => chart.weeks(user, now, rows, start))
}

pub fn hidden_from_mine(user: User, now: Now, db: State, secret: Secret) -> ProofOnly<Bool>
    fails nothing {
  claim result

  other = with_secret(db, user, now, secret) else return proof_only(true)
  compare_applicants(db, other, user, db.today(now))
  agree(db, other, rows => summaries.mine(user, now, rows))
}

pub fn hidden_from_show(
  user: User,
  now: Now,
  db: State,
  secret: Secret,
  id: Text,
) -> ProofOnly<Bool> fails nothing {
  claim result

  other = with_secret(db, user, now, secret) else return proof_only(true)
  today = db.today(now)
  same_request = agree(db, other, rows => access.any_request(rows, user, id))
  prove same_request and other.today(now) == today
  if outcome(() => access.any_request(db, user, id)) is :replied(opened) {
    prove opened.owner == user.id and not access.is_manager(user)
    compare_applicants(db, other, user, today)
    if outcome(() => access.standing(db, user, opened.owner, today)) is :replied(owner) {
      proof same_chart(db, other, user, today, opened, owner.teams)
      proof no_rivals(db, user, opened)
      proof no_rivals(other, user, opened)
      same_review = agree(db, other, rows => review.describe(rows, user, now, opened, owner))
      prove same_review
    }
  }

  agree(db, other, rows => review.show(user, now, rows, id))
}

// ## Mutations

pub fn hidden_from_rename(
  user: User,
  tx: Tx,
  db: State,
  secret: Secret,
  name: Edit<UserName>,
) -> ProofOnly<Bool> fails nothing {
  claim result

  other = with_secret(db, user, tx.now, secret) else return proof_only(true)
  writes_agree(db, other, tx, (rows, _) => account.rename(user, edit rows, name))
}

// This compares the dates in the reply, and not the request's new id, which is random.
pub fn hidden_from_ask(
  user: User,
  tx: Tx,
  db: State,
  secret: Secret,
  dates: Period,
  despite_cover: Bool,
  note: Note,
) -> ProofOnly<Bool> fails nothing {
  claim result

  other = with_secret(db, user, tx.now, secret) else return proof_only(true)
  compare_applicants(db, other, user, db.today(tx.now))
  writes_agree(
    db,
    other,
    tx,
    (rows, change) => requests.ask(user, edit rows, edit change, dates, despite_cover, note).period,
  )
}

pub fn hidden_from_move_to(
  user: User,
  tx: Tx,
  db: State,
  secret: Secret,
  seen: Seen<Terms>,
  dates: Period,
) -> ProofOnly<Bool> fails nothing {
  claim result

  other = with_secret(db, user, tx.now, secret) else return proof_only(true)
  compare_applicants(db, other, user, db.today(tx.now))
  writes_agree(
    db,
    other,
    tx,
    (rows, change) => requests.move_to(user, edit rows, edit change, seen, dates),
  )
}

pub fn hidden_from_withdraw(
  user: User,
  tx: Tx,
  db: State,
  secret: Secret,
  seen: Seen<Terms>,
) -> ProofOnly<Bool> fails nothing {
  claim result

  other = with_secret(db, user, tx.now, secret) else return proof_only(true)
  writes_agree(
    db,
    other,
    tx,
    (rows, change) => requests.withdraw(user, edit rows, edit change, seen),
  )
}

pub fn hidden_from_cancel(
  user: User,
  tx: Tx,
  db: State,
  secret: Secret,
  seen: Seen<Terms>,
) -> ProofOnly<Bool> fails nothing {
  claim result

  other = with_secret(db, user, tx.now, secret) else return proof_only(true)
  writes_agree(
    db,
    other,
    tx,
    (rows, change) => decisions.cancel(user, edit rows, edit change, seen),
  )
}

pub fn hidden_from_put_back(
  user: User,
  tx: Tx,
  db: State,
  secret: Secret,
  seen: Seen<Terms>,
) -> ProofOnly<Bool> fails nothing {
  claim result

  other = with_secret(db, user, tx.now, secret) else return proof_only(true)
  (id, today) = (seen.value.id, db.today(tx.now))
  same_request = agree(db, other, rows => access.any_request(rows, user, id))
  prove same_request and other.today(tx.now) == today
  if outcome(() => access.any_request(db, user, id)) is :replied(opened) {
    prove opened.owner == user.id
    compare_applicants(db, other, user, today, apart_from: opened.id)
    same_list = agree(db, other, rows => access.requests_of(rows, user, opened.owner))
    prove same_list
    same_applicant = agree(
      db,
      other,
      rows => access.applicant(rows, user, opened.owner, today, apart_from: opened.id),
    )
    prove same_applicant
    same_limit = agree(
      db,
      other,
      rows => requests.check_daily_limit(access.requests_of(rows, user, opened.owner), tx.now),
    )
    prove same_limit
    same_problems = agree(
      db,
      other,
      rows => checks.refuse_any(
        checks.problems_putting_back(
          access.applicant(rows, user, opened.owner, today, apart_from: opened.id),
          opened.request.period,
        )
      ),
    )
    prove same_problems
  }

  writes_agree(
    db,
    other,
    tx,
    (rows, change) => decisions.put_back(user, edit rows, edit change, seen),
  )
}

// ## Steps that those proofs share

// All that access.stet lets this employee read is the same in both.
spec fn look_alike(a: State, b: State, user: User, today: Date) -> Bool {
  user.role < Role.manager.rank()
    and identical(a.people, b.people)
    and identical(a.teams, b.teams)
    and identical(a.closures, b.closures)
    and a.time_zone == b.time_zone
    and identical(a.allowances.row(user.id), b.allowances.row(user.id))
    and identical(a.leave_of(user.id), b.leave_of(user.id))
    and identical(a.schedule_of(user.id), b.schedule_of(user.id))
    and have_same_own_requests(a, b, user)
    and every id: Text {
      if id == user.id or is_teammate(a, user, id) {
        identical(access.days_off(a, user, id, today), access.days_off(b, user, id, today))
          and identical(
            access.weeks_worked(a, user, id, today),
            access.weeks_worked(b, user, id, today),
          )
      }
    }
}

spec fn have_same_own_requests(a: State, b: State, user: User) -> Bool {
  every id: Text {
    if a.request_rows().row(id)?.owner == user.id or b.request_rows().row(id)?.owner == user.id {
      identical(a.request_rows().row(id), b.request_rows().row(id))
    }
  }
}

proof fn same_requests(a: State, b: State, user: User, today: Date) {
  require user.role < Role.manager.rank() and have_same_own_requests(a, b, user)
  claim every id: Text {
    identical(access.find_request(a, user, id), access.find_request(b, user, id))
  }

  claim identical(
    access.find_all(a, user, a.request_ids_of(user.id)),
    access.find_all(b, user, b.request_ids_of(user.id)),
  )
  claim identical(access.open_requests(a, user, today), access.open_requests(b, user, today))

  same_members_sorted(a.request_ids_of(user.id), b.request_ids_of(user.id), (x, y) => x < y)
  prove every id: Text {
    identical(access.find_request(a, user, id), access.find_request(b, user, id))
  }

  unfold access.find_all
  prove identical(
    access.find_all(a, user, a.request_ids_of(user.id)),
    access.find_all(b, user, b.request_ids_of(user.id)),
  )
  prove not access.is_manager(user)
  unfold access.open_requests
}

proof fn same_rosters(a: State, b: State, user: User, today: Date) {
  require look_alike(a, b, user, today)
  claim identical(
    access.rosters_of(a, user, user.id, today),
    access.rosters_of(b, user, user.id, today),
  )

  prove every team in a.teams_of(user.id) {
    identical(access.roster(a, user, team, today), access.roster(b, user, team, today))
  }
}

proof fn same_chart(
  a: State,
  b: State,
  user: User,
  today: Date,
  opened: access.Opened,
  teams: [Roster],
) {
  require look_alike(a, b, user, today) and opened.owner == user.id
  claim identical(
    chart.around(a, user, opened, teams, today),
    chart.around(b, user, opened, teams, today),
  )

  same_requests(a, b, user, today)
  unfold chart.around
}

// An employee sees only their own requests, which aren't each other's rivals.
proof fn no_rivals(db: State, user: User, opened: access.Opened) {
  require user.role < Role.manager.rank() and opened.owner == user.id
  claim every owner: Applicant { review.rivals(db, user, opened, owner).is_empty() }
}

proof fn same_groups(a: State, b: State, user: User, today: Date) {
  require look_alike(a, b, user, today)
  claim identical(access.visible_teams(a, user, today), access.visible_teams(b, user, today))
  claim identical(
    access.visible_people_without_team(a, user, today),
    access.visible_people_without_team(b, user, today),
  )
  claim identical(access.open_requests(a, user, today), access.open_requests(b, user, today))

  same_rosters(a, b, user, today)
  same_requests(a, b, user, today)
}

// This isn't a lemma, since a lemma can't compare two refusals.
fn compare_applicants(a: State, b: State, user: User, today: Date, apart_from: Str = "") {
  proved require look_alike(a, b, user, today)

  proof same_rosters(a, b, user, today)
  proof same_requests(a, b, user, today)
  same_standing = agree(a, b, db => access.standing(db, user, user.id, today))
  prove same_standing
  same_list = agree(a, b, db => access.requests_of(db, user, user.id))
  prove same_list
  same_applicant = agree(a, b, db => access.applicant(db, user, user.id, today, apart_from))
  prove same_applicant
}
