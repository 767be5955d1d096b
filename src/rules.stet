// The tests behind `State.rules`. They're written apart from the checks that mutations make, so
// that one slip can't get past both.
import time { Date }
import server/private_rows { Private }
import ../share/periods { Period }
import ../share/weeks { Schedule }
import ./calendar { Closure }
import ./request { Request }
import ./state { State, Team }
import ./valid
import ./working_days

// The rules and the claims have to read everyone's rows. A claim in main.stet keeps other code from
// reaching this.
pub fn inside<T>(stored: Private<T>) -> read T {
  from stored

  stored.read(private_rows.read_as(stored.owner)) else panic("an owner can read their row")
}

pub fn is_same_setup(before: State, after: State, user_id: Str) -> Bool {
  only_own_name = after.people.all_changes(before.people, (id, was, now) => {
    id == user_id and was?.has_left == now?.has_left
  })

  only_own_name
    and after.teams.all_changes(before.teams, (_, _, _) => false)
    and after.allowances.all_changes(before.allowances, (_, _, _) => false)
    and has_same_closures(before, after)
    and after.all_schedule_changes(before, _ => false)
    and after.time_zone == before.time_zone
}

fn has_same_closures(before: State, after: State) -> Bool {
  after.closures.all_changes(before.closures, (_, _, _) => false)
}

pub fn keeps_past_days(before: State, after: State, today: Date) -> Bool {
  keeps_closed_days = after.closures.all_changes(before.closures, (_, was, now) => {
    (not has_begun(was, today) and not has_begun(now, today)) or ends_early(was, now, today)
  })

  keeps_closed_days and after.all_schedule_changes(before, id => {
    // When an invitation is withdrawn, its weeks go with it.
    is_gone = not after.people.has(id) and after.leave_of(id).periods.is_empty()
    is_gone or have_same_past_weeks(before.schedule_of(id), after.schedule_of(id), today)
  })
}

fn has_begun(row: Closure?, today: Date) -> Bool { row is some(it) and it.period.first < today }

fn ends_early(old_row: Closure?, new_row: Closure?, today: Date) -> Bool {
  (some(was), some(now)) = (old_row, new_row) else return false
  now.name == was.name
    and now.period.first == was.period.first
    and now.period.last < was.period.last
    and time.days_between(today, now.period.last) >= -1
}

fn have_same_past_weeks(a: Schedule, b: Schedule, today: Date) -> Bool {
  claim every day: Date {
    if result and day < today { a.week_on(day) == b.week_on(day) }
  }

  a.initial == b.initial and a.changes_before(today) == b.changes_before(today)
}

pub fn calendars_are_paid_for(before: State, after: State) -> Bool {
  if not has_same_closures(before, after) {
    return after.allowances.all().keys().all(id => stays_paid_for(before, after, id))
  }

  after.all_schedule_changes(before, id => stays_paid_for(before, after, id))
}

fn stays_paid_for(before: State, after: State, person_id: Text) -> Bool {
  claim result == working_days.stays_paid_for(before, after, person_id)

  stored = after.allowances.get(person_id) else return true
  (was, now) = (before.calendar_of(person_id), after.calendar_of(person_id))
  approved = after.leave_of(person_id)
  proof working_days.cost_is_days_used(before, person_id, approved)
  proof working_days.cost_is_days_used(after, person_id, approved)
  years = approved.years()
  proof working_days.other_years_are_free(after, person_id, approved, years)
  years.all(year => {
    approved.cost_in(now, year) <= max(inside(stored).days_in(year), approved.cost_in(was, year))
  })
}

pub fn allowances_pay_for_leave(before: State, after: State, today: Date) -> Bool {
  after.allowances.all_changes(before.allowances, (id, _, changed) => {
    approved = after.leave_of(id)
    stored = changed else return approved.periods.is_empty()

    // `overdrawn_year` skips the years before an allowance's own, so that can't be a later one.
    stored.owner == id
      and inside(stored).year <= today.year
      and approved.overdrawn_year(after.calendar_of(id), inside(stored)) is none
  })
}

// Who is making a change, and when.
pub data Actor { id: Text, is_manager: Bool, now: Moment, today: Date }

pub fn is_allowed_step(
  old_row: Private<Request>?,
  new_row: Private<Request>?,
  actor: Actor,
) -> Bool {
  stored = new_row else return false
  now = inside(stored)
  is_owner = stored.owner == actor.id
  earlier = old_row else return is_owner and now.status is :waiting
  was = inside(earlier)
  if earlier.owner != stored.owner { return false }
  if now.period != was.period and now.status is not :waiting { return false }

  match (was.status, now.status) {
    (:waiting, :waiting | :withdrawn) => is_owner
    (:waiting, :declined) => actor.is_manager
    (:waiting, :approved) => actor.is_manager and actor.today <= now.period.first
    (:approved, :canceled) => (is_owner or actor.is_manager) and actor.today < now.period.first
    (:canceled, :approved) => may_put_back(was, is_owner, actor) and actor.today <= now.period.first
    else => false
  }
}

fn may_put_back(canceled: Request, is_owner: Bool, actor: Actor) -> Bool {
  step = canceled.steps.last_where(it => it.status is :canceled) else return false
  (actor.is_manager or (is_owner and step.by == actor.id)) and actor.now < step.at + 168h
}

// Any change to a canceled request puts it back.
pub fn keeps_refusals(before: State, after: State) -> Bool {
  after.request_rows().all_changes(before.request_rows(), (id, was, _) => {
    stored = was else return true
    inside(stored).status is not :canceled or not is_turned_down(before, id, stored)
  })
}

fn is_turned_down(db: State, id: Text, canceled: Private<Request>) -> Bool {
  Request { period, steps, .. } = inside(canceled)
  canceling = steps.last_where(it => it.status is :canceled) else return false
  db.request_ids_of(canceled.owner).any(other_id => {
    other = db.request_rows().get(other_id) else return false
    other_id != id and inside(other).period.overlaps(period) and inside(other).steps.any(step => {
      is_a_no = step.status is :declined or (step.status is :canceled and step.by != other.owner)
      is_a_no and step.at >= canceling.at
    })
  })
}

// Tests each period that has been added to someone's leave.
fn all_new_leave(before: State, after: State, rule: fn(Str, Period) -> Bool) -> Bool {
  after.all_leave_changes(before, id => {
    earlier = before.leave_of(id).periods
    after.leave_of(id).periods.all(period => earlier.has(period) or rule(id, period))
  })
}

pub fn keeps_cover(before: State, after: State) -> Bool {
  all_new_leave(before, after, (id, period) => is_covered(after, id, period))
}

pub fn is_covered(db: State, person_id: Str, period: Period) -> Bool {
  days = db.calendar_of(person_id).working_days(period)
  db.teams_of(person_id).all(team => days.all(day => is_staffed(db, team, day)))
}

pub fn is_staffed(db: State, team: Team, day: Date) -> Bool {
  team.members.count(id => db.schedule_of(id).works_on(day) and not db.leave_of(id).has(day))
    >= team.minimum
}

// `is_staffed` counts any member who is due at work, so nobody who has gone may be one.
pub fn members_work_here(before: State, after: State) -> Bool {
  only_current_people = after.teams.all_changes(before.teams, (_, _, changed) => {
    team = changed else return true
    team.members.all(member => after.works_here(member))
  })

  only_current_people and after.people.all_changes(before.people, (id, _, _) => {
    after.works_here(id) or after.teams_of(id).is_empty()
  })
}

pub fn is_affordable(before: State, after: State) -> Bool {
  all_new_leave(before, after, (id, period) => {
    stored = after.allowances.get(id) else return false
    calendar = after.calendar_of(id)
    period.years()
      .all(year => after.leave_of(id).cost_in(calendar, year) <= inside(stored).days_in(year))
  })
}

pub fn leave_matches_requests(before: State, after: State) -> Bool {
  after.all_leave_changes(before, id => is_away_as_approved(after, id))
    and after.request_rows().all_changes(before.request_rows(), (_, _, stored) => {
      is_away_as_approved(after, stored?.owner else "")
    })
}

fn is_away_as_approved(db: State, person_id: Text) -> Bool {
  claim if result { valid.is_away_as_approved(db, person_id) }

  (approved, booked) = (approved_requests(db, person_id), db.leave_of(person_id).periods)
  booked.all(period => approved.any(it => it.period == period))
    and approved.all(it => booked.has(it.period))
    and approved.all(it => approved.all(other => other.id == it.id or other.period != it.period))
}

data Approved { id: Text, period: Period }

fn approved_requests(db: State, person_id: Text) -> List<Approved> {
  claim every id: Text {
    every period: Period {
      result.has(Approved { id, period }) == valid.grants(db, id, person_id, period)
    }
  }

  db.request_rows().all_with_key(it => it.owner, person_id).keys().filter_map(id => {
    stored = try db.request_rows().get(id)
    if inside(stored).status is not :approved { return none }
    some(Approved { id, period: inside(stored).period })
  })
}

pub fn has_no_overlaps(before: State, after: State) -> Bool {
  after.all_leave_changes(before, id => are_apart(after.leave_of(id).periods))
}

fn are_apart(booked: [Period]) -> Bool {
  claim if result { valid.are_apart(booked) }

  booked.all(period => booked.count(other => other.overlaps(period)) == 1)
}

// This reads every row, so it's only for a start.
pub fn are_all_valid(db: State) -> Bool {
  claim if result { valid.is_valid(db) }

  has_only_current_members(db) and has_only_approved_leave(db)
}

fn has_only_current_members(db: State) -> Bool {
  claim if result { valid.members_work_here(db) }

  db.teams.all().values().all(team => team.members.all(member => db.works_here(member)))
}

fn has_only_approved_leave(db: State) -> Bool {
  claim if result { valid.leave_is_as_approved(db) }

  ids = db.people_with_leave()
  approved = db.request_rows().all().values().filter(stored => inside(stored).status is :approved)
  if not approved.all(stored => ids.has(stored.owner)) { return false }
  prove every id: Text { ids.has(id) or valid.is_away_as_approved(db, id) } by {
    unfold valid.is_away_as_approved(db, id)
  }

  ids.all(id => is_away_as_approved(db, id) and are_apart(db.leave_of(id).periods))
}
