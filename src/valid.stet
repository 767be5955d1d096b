// What's true of all the saved rows together. `State.rules` has each change prove that it keeps
// these true, and `State.invariants` has a start show that they're true of the rows that it finds.
import ./state { State }

pub spec fn members_work_here(db: State) -> Bool {
  every id: Text {
    if db.teams.row(id) is some(team) {
      every member in team.members {
        db.people.row(member) is some(person) and not person.has_left
      }
    }
  }
}
