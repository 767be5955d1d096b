// Who may see and do what. Queries and mutations get their rows from these functions, and don't
// test the user themselves.
import server/backend { User }
import ./roles

pub fn is_manager(user: User) -> Bool { roles.with_rank(user.role) is :manager }
