// What's known about people from their accounts, which only managers are shown. A query that takes
// the State can't reach the accounts, so one that needs both gets the State separately.
// Someone who is invited in between, or whose invitation is withdrawn, is then in only one of them,
// so a list of people leaves them out.
import server/members { Member }
import ./state { database }

pub type Directory { accounts: Map<Text, Member> }

pub fn load() -> Directory {
  Directory { accounts: Map.of(database.members().list().items, member => (member.id, member)) }
}

pub fn Directory.all(self) -> List<Member> { @accounts.values() }

pub fn Directory.has(self, person_id: Str) -> Bool { @accounts.has(person_id) }

// Anyone can take a teammate's name, but not their address.
pub fn Directory.email_of(self, person_id: Str) -> Text { @accounts.get(person_id)?.name else "" }

// An invitation that has expired still hasn't been accepted.
pub fn Directory.has_accepted(self, person_id: Str) -> Bool {
  @accounts.get(person_id)?.invited == false
}
