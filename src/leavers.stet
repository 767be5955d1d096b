// What changes when someone no longer works here.
import server/backend { Tx, User }
import server/private_rows { Private }
import ./access
import ./request { Request }
import ./requests
import ./rules
import ./state { State, Team }

// Someone who's gone mustn't be counted as present.
pub fn take_off_teams(edit db: State, person_id: Str) {
  claim every id: Text {
    is_without(person_id, (old db).teams.row(id), db.teams.row(id))
  }

  ids = db.teams.all().keys()
  for done, team_id in ids {
    invariant every id: Text {
      if ids[..done].has(id) {
        is_without(person_id, (old db).teams.row(id), db.teams.row(id))
      } else {
        identical((old db).teams.row(id), db.teams.row(id))
      }
    }

    _ = db.teams.update(team_id, team => {
      team.members = team.members.filter(id => id != person_id)
    })
  }
}

// Whether a team has the members that it had, apart from this person.
spec fn is_without(person_id: Str, old_row: Team?, new_row: Team?) -> Bool {
  now = new_row else return old_row is none
  old_row is some(was) and every id: Text {
    now.members.has(id) == (was.members.has(id) and id != person_id)
  }
}

pub fn decline_open_requests(edit db: State, tx: Tx, manager: User, person_id: Str) {
  claim every id: Text {
    is_kept_or_declined((old db).request_rows().row(id), db.request_rows().row(id))
  }

  today = db.today(tx.now)
  for opened in access.requests_of(db, manager, person_id) {
    invariant every id: Text {
      is_kept_or_declined((old db).request_rows().row(id), db.request_rows().row(id))
    }

    if opened.request.is_open(today) {
      spec earlier = db.request_rows()
      requests.save_step(edit db, tx, opened, :declined, "They no longer work here.")
      prove db.request_rows().differs_only_at(earlier, opened.id)
      prove is_kept_or_declined(
        (old db).request_rows().row(opened.id),
        db.request_rows().row(opened.id),
      )
    }
  }
}

// Whether a request is unchanged, or was waiting and has been declined in a way that's allowed.
spec fn is_kept_or_declined(old_row: Private<Request>?, new_row: Private<Request>?) -> Bool {
  if identical(old_row, new_row) { return true }
  old_row is some(was)
    and new_row is some(now)
    and rules.inside(was).status is :waiting
    and rules.inside(now).status is :declined
    and every actor: rules.Actor {
      if actor.is_manager { rules.is_allowed_step(old_row, new_row, actor) }
    }
}
