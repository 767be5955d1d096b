// What managers do to other people's accounts. They can demote or remove each other, but nobody can
// change their own, so a manager is always left.
//
// Nothing here sets a password or an address, since whoever can do that can sign in as anyone, and
// read what's private to them. People choose their own passwords, by a link that's mailed to them.
import server/backend { After, Staff, Tx }
import server/members
import server/password_reset
import ./account_mail
import ./roles
import ./roles { Role }
import ./state { database, Person, State, UserName }

// If the role went to whoever came first, a stranger could take over a new server. If no manager
// can sign in, a new ADMIN_EMAIL adds another.
pub fn add_first_manager() {
  members.add_admin_from_env_with(
    "ADMIN_EMAIL",
    "ADMIN_PASSWORD",
    database,
    Role.manager.rank(),
    (draft, manager) => {
      draft.state.people.insert(manager.id, Person { name: "Manager" })
    },
  )
}

pub data ListedPerson {
  key id: Text,
  name: Text,
  email: Text,
  role: Role,
  is_invited: Bool,
  has_left: Bool,
  is_you: Bool,
}

export query list(staff: Staff) -> List<ListedPerson> {
  db = database.state()
  database.members().list().items.map(member => ListedPerson {
    id: member.id,
    name: db.name_of(member.id),
    email: member.name,
    role: roles.with_rank(member.role),
    is_invited: member.invited,
    has_left: member.disabled,
    is_you: member.id == staff.id,
  })
}

// Adds a member, and mails them a link. Until they've used it, inviting them again sends a new one.
// Checking the mail settings needs a port, which a transaction can't use. So this returns `After`,
// and Invitation's `save` is the transaction.
export mutation invite(_: Staff, name: UserName, email: Text, role: Role) -> After<Invitation, ()> {
  account_mail.check_can_send()
  After(Invitation { name, email, role })
}

data Invitation { name: UserName, email: Text, role: Role }

Invitation is backend.Change {
  fn save(self, staff: Staff, edit db: State, edit tx: Tx) {
    member = password_reset.invite(edit tx, @email, members.as_staff(staff), database)
    members.set_role(edit tx, member.id, @role.rank(), members.as_staff(staff), database)
    db.people.put(member.id, Person { name: @name })
  }
}

// Removes someone who hasn't accepted, which ends their link and frees their address.
export mutation withdraw(staff: Staff, edit db: State, edit tx: Tx, id: Text) {
  members.withdraw_invitation(edit tx, id, members.as_staff(staff), database)
  take_off_teams(edit db, id)
  db.people.remove(id)
}

export mutation set_role(staff: Staff, edit _db: State, edit tx: Tx, id: Text, role: Role) {
  members.set_role(edit tx, id, role.rank(), members.as_staff(staff), database)
}

// Someone who has left is signed out and can't sign in, and their rows stay.
export mutation set_has_left(staff: Staff, edit db: State, edit tx: Tx, id: Text, has_left: Bool) {
  if has_left {
    members.disable(edit tx, id, members.as_staff(staff), database)
    take_off_teams(edit db, id)
  } else {
    members.enable(edit tx, id, members.as_staff(staff), database)
  }

  _ = db.people.update(id, person => { person.has_left = has_left })
}

// Someone who's gone mustn't be counted as present.
fn take_off_teams(edit db: State, person_id: Str) {
  for team_id in db.teams.all().keys() {
    _ = db.teams.update(team_id, team => {
      team.members = team.members.filter(id => id != person_id)
    })
  }
}
