// What's known about people from their accounts, which only managers are shown.
import error
import server/backend { Request }
import server/members
import ./state { database, State }

// Stet calls an account a member, and its email address its `name`.
pub type Account = members.Member

pub type Directory { accounts: Map<Text, Account> }

// Answers a query from the saved rows and the accounts. A query that takes the State can't reach
// the accounts, so the two are read one after the other. Someone who is invited in between, or
// whose invitation is withdrawn, is then in only one of them, so a list of people leaves them out.
pub fn read_with_rows<T: Copy + Owned, E: Copy>(
  call: Request,
  answer: pure fn(State, Directory) -> T fails E | error.Error,
) -> T {
  people = load()
  database.read(call, db => answer(db, people))
}

fn load() -> Directory {
  Directory { accounts: Map.of(database.members().list().items, account => (account.id, account)) }
}

pub fn Directory.all(self) -> List<Account> { @accounts.values() }

pub fn Directory.has(self, person_id: Str) -> Bool { @accounts.has(person_id) }

// Anyone can take a teammate's name, but not their address.
pub fn Directory.email_of(self, person_id: Str) -> Text { @accounts.get(person_id)?.name else "" }

// An invitation that has expired still hasn't been accepted.
pub fn Directory.has_accepted(self, person_id: Str) -> Bool {
  @accounts.get(person_id)?.invited == false
}
