// What's true of all the saved rows together. `State.rules` has each change prove that it keeps
// these true, and `State.invariants` tests them on the rows that a new release starts with.
import ../share/periods { Period }
import ./rules
import ./state { State }

pub spec fn is_valid(db: State) -> Bool { members_work_here(db) and leave_is_as_approved(db) }

pub spec fn members_work_here(db: State) -> Bool {
  every id: Text {
    if db.teams.row(id) is some(team) {
      every member in team.members {
        db.people.row(member) is some(person) and not person.has_left
      }
    }
  }
}

// Each person's leave is the dates of their approved requests, and no two of those overlap.
pub spec fn leave_is_as_approved(db: State) -> Bool {
  opaque

  every person_id: Text {
    is_away_as_approved(db, person_id) and are_apart(db.leave_of(person_id).periods)
  }
}

pub spec fn is_away_as_approved(db: State, person_id: Text) -> Bool {
  opaque

  booked = db.leave_of(person_id).periods
  are_the_same = every period: Period {
    booked.has(period) == any id: Text { grants(db, id, person_id, period) }
  }

  are_granted_once = every period: Period {
    every a: Text {
      every b: Text {
        if grants(db, a, person_id, period) and grants(db, b, person_id, period) { a == b }
      }
    }
  }

  are_the_same and are_granted_once
}

// Whether the request with this id is the person's, is for these dates, and has been approved.
pub spec fn grants(db: State, id: Text, person_id: Text, period: Period) -> Bool {
  db.request_rows().row(id) is some(stored)
    and stored.owner == person_id
    and rules.inside(stored).status is :approved
    and rules.inside(stored).period == period
}

pub spec fn are_apart(booked: [Period]) -> Bool {
  every i, a in booked {
    every j, b in booked { i == j or a.last < b.first or b.last < a.first }
  }
}

// ## Why each kind of change keeps `leave_is_as_approved`

pub proof fn kept_by_approving(
  before: State,
  after: State,
  id: Text,
  person_id: Text,
  period: Period,
) {
  require after.request_rows().differs_only_at(before.request_rows(), id)
  require before.request_rows().row(id) is some(stored)
    and rules.inside(stored).status is not :approved
  require grants(after, id, person_id, period)
  require after.has_same_leave_but_for(before, person_id)
  require after.leave_of(person_id).periods == before.leave_of(person_id).periods + [period]
  require every other in before.leave_of(person_id).periods { not other.overlaps(period) }
  claim if leave_is_as_approved(before) { leave_is_as_approved(after) }

  unfold leave_is_as_approved(before)
  unfold leave_is_as_approved(after)
  prove every other: Text {
    if leave_is_as_approved(before) { is_away_as_approved(after, other) }
  } by {
    unfold is_away_as_approved(before, other)
    unfold is_away_as_approved(after, other)
  }
}

pub proof fn kept_by_canceling(
  before: State,
  after: State,
  id: Text,
  person_id: Text,
  period: Period,
) {
  require after.request_rows().differs_only_at(before.request_rows(), id)
  require grants(before, id, person_id, period)
  require after.request_rows().row(id) is some(stored)
    and rules.inside(stored).status is not :approved
  require after.has_same_leave_but_for(before, person_id)
  require before.leave_of(person_id).periods.find(period) is some(at)
    and after.leave_of(person_id).periods == before.leave_of(person_id).periods.without(at)
  claim if leave_is_as_approved(before) { leave_is_as_approved(after) }

  unfold leave_is_as_approved(before)
  unfold leave_is_as_approved(after)
  prove every other: Text {
    if leave_is_as_approved(before) { is_away_as_approved(after, other) }
  } by {
    unfold is_away_as_approved(before, other)
    unfold is_away_as_approved(after, other)
  }
}

spec fn has_same_approvals(before: State, after: State) -> Bool {
  (every person_id: Text {
    identical(after.leave_of(person_id), before.leave_of(person_id))
  })
    and every id: Text {
      every person_id: Text {
        every period: Period {
          grants(after, id, person_id, period) == grants(before, id, person_id, period)
        }
      }
    }
}

pub proof fn kept_by_other_changes(before: State, after: State) {
  about leave_is_as_approved(before), leave_is_as_approved(after)
  claim if has_same_approvals(before, after) and leave_is_as_approved(before) {
    leave_is_as_approved(after)
  }
}
