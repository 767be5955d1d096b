// Who may see and do what. Queries and mutations get their rows from these functions, and don't
// test the user themselves. An export that takes `Staff` is for managers alone.
import calls
import server/backend { User }
import server/private_rows { Private }
import ./leave { Allowance }
import ./roles { Role }
import ./state { State }

pub fn is_manager(user: User) -> Bool { roles.with_rank(user.role) is :manager }

// Returns none unless the row is the user's own, or the user is a manager.
pub fn open<T>(user: User, stored: Private<T>) -> read T? {
  from stored

  claim (result is not none) == (stored.owner == user.id or user.role >= Role.manager.rank())

  stored.read(private_rows.read_as(if is_manager(user) { stored.owner } else { user.id }))
}

pub fn allowance(db: State, user: User, person_id: Str) -> Allowance {
  stored = db.allowances.get(person_id) else fail calls.not_found()
  open(user, stored) else fail calls.not_found()
}
