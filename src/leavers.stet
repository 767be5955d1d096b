// What changes when someone no longer works here.
import server/backend { Tx, User }
import server/private_rows { Private }
import ./access
import ./request { Request }
import ./requests
import ./state { State }

// Someone who's gone mustn't be counted as present.
pub fn take_off_teams(edit db: State, person_id: Str) {
  for team_id in db.teams.all().keys() {
    _ = db.teams.update(team_id, team => {
      team.members = team.members.filter(id => id != person_id)
    })
  }
}

pub fn decline_open_requests(edit db: State, tx: Tx, manager: User, person_id: Str) {
  today = db.today(tx.now)
  for opened in access.requests_of(db, manager, person_id) {
    invariant every id: Text {
      is_kept_or_declined(manager, (old db).requests.row(id), db.requests.row(id))
    }

    if opened.request.is_open(today) {
      spec earlier = db.requests
      requests.save_step(edit db, tx, opened, :declined, "They no longer work here.")
      prove db.requests.differs_only_at(earlier, opened.id)
      prove is_kept_or_declined(
        manager,
        (old db).requests.row(opened.id),
        db.requests.row(opened.id),
      )
    }
  }
}

// The proof of `State.rules` needs to know this of each row, after the loop above.
spec fn is_kept_or_declined(
  manager: User,
  old_row: Private<Request>?,
  new_row: Private<Request>?,
) -> Bool {
  if identical(old_row, new_row) { return true }
  old_row is some(earlier)
    and new_row is some(later)
    and earlier.owner == later.owner
    and access.open(manager, earlier) is some(was)
    and access.open(manager, later) is some(now)
    and was.status is :waiting
    and now.status is :declined
    and now.period == was.period
}
