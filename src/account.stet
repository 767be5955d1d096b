// Signing in, and a user's own account.
import calls { Edit }
import server/backend { Password, Session, User }
import ./access
import ./state { database, State }

pub type UserName = state.UserName

// `has_to_set_up` is true of a manager whose workplace has no teams yet.
pub data Me { name: UserName, is_manager: Bool, has_to_set_up: Bool }

export query me(user: User, db: State) -> Me {
  is_manager = access.is_manager(user)
  Me { name: own_name(db, user), is_manager, has_to_set_up: is_manager and db.teams.size() == 0 }
}

export mutation rename(user: User, edit db: State, change: Edit<UserName>) -> UserName {
  name = change.over(own_name(db, user))
  _ = db.people.update(user.id, person => { person.name = name })
  name
}

fn own_name(db: State, user: User) -> UserName {
  db.people.get(user.id)?.name else panic("every account is added with a name")
}

export mutation sign_in(edit session: Session, email: Text, password: Password) by anyone {
  safe to repeat

  backend.sign_in(edit session, email, password, database)
}

export mutation change_password(
  edit session: Session,
  user: User,
  old_password: Password,
  new_password: Password,
) {
  backend.change_password(edit session, user, old_password, new_password, database, (_, _) => {})
}
