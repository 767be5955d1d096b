// The tests behind `State.rules`. They're written apart from the checks that mutations make, so
// that one slip can't get past both.
import time { Date }
import server/private_rows { Private }
import ./state { State }

// The rules have to read everyone's rows. A claim in main.stet keeps other code from reaching this.
fn inside<T>(stored: Private<T>) -> read T {
  from stored

  stored.read(private_rows.read_as(stored.owner)) else panic("an owner can read their row")
}

pub fn is_same_setup(before: State, after: State, user_id: Str) -> Bool {
  only_own_name = after.people.all_changes(before.people, (id, was, now) => {
    id == user_id and was?.has_left == now?.has_left
  })

  only_own_name
    and after.teams.all_changes(before.teams, (_, _, _) => false)
    and after.allowances.all_changes(before.allowances, (_, _, _) => false)
    and after.time_zone == before.time_zone
}

pub fn allowances_pay_for_leave(before: State, after: State) -> Bool {
  after.allowances.all_changes(before.allowances, (id, _, changed) => {
    stored = changed else return true
    stored.owner == id and after.leave_of(id).overdrawn_year(inside(stored)) is none
  })
}

pub fn requests_follow_steps(
  before: State,
  after: State,
  user_id: Str,
  is_manager: Bool,
  today: Date,
) -> Bool {
  after.requests.all_changes(before.requests, (_, old_row, new_row) => {
    stored = new_row else return false
    now = inside(stored)
    is_owner = stored.owner == user_id
    earlier = old_row else return is_owner and now.status is :waiting
    was = inside(earlier)
    if earlier.owner != stored.owner { return false }
    if was.status is :waiting and now.status is :waiting { return is_owner }

    now.period == was.period and match (was.status, now.status) {
      (:waiting, :withdrawn) => is_owner
      (:waiting, :declined) => is_manager
      (:waiting, :approved) => is_manager and today <= now.period.first
      (:approved, :canceled) => (is_owner or is_manager) and today < now.period.first
      else => false
    }
  })
}
