// What managers do to other people's accounts. They can demote or remove each other, but nobody can
// change their own, so a manager is always left.
//
// Nothing here sets a password or an address, since whoever can do that can sign in as anyone, and
// read what's private to them. People choose their own passwords, by a link that's mailed to them.
import calls
import fields
import time { Date }
import server/backend { After, Now, Request, Staff, Tx, User }
import server/members
import server/password_reset
import server/private_rows { Private }
import ./access
import ./account_mail
import ./balances { Balance }
import ./directory { Directory }
import ./leave { Allowance, Days }
import ./leavers
import ./roles { Role }
import ./schedules { Outlook }
import ./state { database, Person, State, UserName }

// The first manager has nobody to give them an allowance, so they start with this one.
const first_allowance = 25

// If the role went to whoever came first, a stranger could take over a new server. If no manager
// can sign in, a new ADMIN_EMAIL adds another.
pub fn add_first_manager() {
  members.add_admin_from_env_with(
    "ADMIN_EMAIL",
    "ADMIN_PASSWORD",
    database,
    Role.manager.rank(),
    (draft, manager) => {
      // Stet makes this change as the new manager, so this can't panic. The prover has to be told,
      // for the rule that only a manager adds people.
      if draft.tx.role < Role.manager.rank() { panic("the first manager adds themselves") }
      year = draft.state.today(draft.tx.now).year
      allowance = Allowance { year, days: first_allowance, later_days: first_allowance }
      add_person(edit draft.state, manager.id, "Manager", allowance)
    },
  )
}

fn add_person(edit db: State, id: Str, name: UserName, allowance: Allowance) {
  assert_has_no_leave(db, id)
  db.people.insert(id, Person { name })
  db.allowances.put(id, Private(id, allowance))
}

// Only its owner asks for leave, so someone who has never signed in has none, and this can't panic.
// But the prover doesn't know who has signed in. This tells it that their allowance can be added or
// removed without breaking the rule that none is cut below what's been approved.
fn assert_has_no_leave(db: State, id: Str) {
  if not db.leave_of(id).periods.is_empty() {
    panic("someone who has never signed in has no leave")
  }
}

pub data ListedPerson {
  key id: Text,
  name: Text,
  email: Text,
  role: Role,
  is_invited: Bool,
  has_left: Bool,
  is_you: Bool,
  teams: Text,
  this_year: Balance,
  next_year: Balance,
  weeks: Outlook,
  today: Date,
}

pub ListedPerson is fields.Fields

export query list(staff: Staff, now: Now, call: Request) -> List<ListedPerson> {
  directory.read_with_rows(
    call,
    (db, people) => list_of(db, people, User.of_staff(staff), db.today(now)),
  )
}

fn list_of(db: State, people: Directory, user: User, today: Date) -> List<ListedPerson> {
  spec all_have_allowances = every id: Text {
    db.people.row(id) is none or db.allowances.row(id) is not none
  }

  claim if user.role >= Role.manager.rank() and all_have_allowances { succeeds }
  claim if succeeds {
    every id: Text {
      (any listed in result { listed.id == id })
        == (db.people.row(id) is not none and any account in people.all() { account.id == id })
    }
  }

  people.all().filter(account => db.people.has(account.id)).map(account => ListedPerson {
    id: account.id,
    name: db.name_of(account.id),
    email: account.name,
    role: roles.with_rank(account.role),
    is_invited: account.invited,
    has_left: account.disabled,
    is_you: account.id == user.id,
    teams: db.teams_of(account.id).map(team => Text(team.name)).join(", "),
    this_year: balances.balance(db, user, account.id, today.year),
    next_year: balances.balance(db, user, account.id, today.year + 1),
    weeks: Outlook(account.id, access.whole_calendar(db, user, account.id).schedule, today),
    today,
  })
}

pub data Invitation { name: UserName, email: Text, days: Days, later_days: Days }

// Adds an employee, and mails them a link. Checking the mail settings needs a port, which a
// transaction can't use. So this returns `After`, and Invitation's `save` is the transaction.
export mutation invite(_: Staff, invitation: Invitation) -> After<Invitation, ()> {
  account_mail.check_can_send()
  After(invitation)
}

Invitation is backend.Change {
  fn save(self, staff: Staff, edit db: State, edit tx: Tx) {
    account = password_reset.invite(edit tx, @email, members.as_staff(staff), database)

    // For an address whose invitation is still open, that returns the account that it already has.
    if db.people.get(account.id) is some(person) {
      fail calls.invalid("{person.name} has already been invited at that address.", field: "email")
    }

    allowance = Allowance { year: db.today(tx.now).year, days: @days, later_days: @later_days }
    add_person(edit db, account.id, @name, allowance)
  }
}

// Replaces the link of someone who hasn't used theirs.
export mutation invite_again(_: Staff, id: Text) -> After<Reminder, ()> {
  account_mail.check_can_send()
  After(Reminder { id })
}

data Reminder { id: Text }

Reminder is backend.Change {
  fn save(self, staff: Staff, edit _db: State, edit tx: Tx) {
    account = tx.members.get(@id) else fail calls.not_found("That invitation has been withdrawn.")
    _ = password_reset.invite(edit tx, account.name, members.as_staff(staff), database)
  }
}

// Removes someone who hasn't accepted, which ends their link and frees their address.
export mutation withdraw(staff: Staff, edit db: State, edit tx: Tx, id: Text) {
  members.withdraw_invitation(edit tx, id, members.as_staff(staff), database)
  assert_has_no_leave(db, id)
  leavers.take_off_teams(edit db, id)
  db.people.remove(id)
  db.allowances.remove(id)
  db.remove_schedule(id)
}

export mutation set_role(staff: Staff, edit _db: State, edit tx: Tx, id: Text, role: Role) {
  members.set_role(edit tx, id, role.rank(), members.as_staff(staff), database)
}

// Someone who has left is signed out and can't sign in, and their rows stay.
export mutation set_has_left(staff: Staff, edit db: State, edit tx: Tx, id: Text, has_left: Bool) {
  if has_left {
    members.disable(edit tx, id, members.as_staff(staff), database)
    leavers.take_off_teams(edit db, id)
    leavers.decline_open_requests(edit db, tx, User.of_staff(staff), id)
  } else {
    members.enable(edit tx, id, members.as_staff(staff), database)
  }

  _ = db.people.update(id, person => { person.has_left = has_left })
}
