// The workplace that most scenes begin with, and every helper that more than one feature's scenes
// use.
import calls { Edit, ExportCall, Seen }
import test_tabs { BrowserTab, css }
import time { Date }
import server/scenarios {
  Checkpoint, TestClient, anonymous, as_user, becomes_true, checkpoint, last_as_reply, wait,
}
import ../share/periods { Period, march, on }
import ../share/weeks { week_of }
import ./account
import ./balances { Grant }
import ./closures
import ./decisions
import ./people { Invitation }
import ./requests { Terms }
import ./reset
import ./roles { Role }
import ./schedules { Outlook }
import ./teams { Details }
import ./workplace

pub data Office { manager: TestClient, ann: Colleague, bo: Colleague, cy: Colleague, di: Colleague }

// The front desk needs two of Ann, Bo and Cy. Everyone has 20 days in 2027, and 25 in 2028.
pub fn front_desk() -> Office {
  manager = signed_in("manager")
  (ann, bo, cy, di) = (hired("Ann"), hired("Bo"), hired("Cy"), hired("Di"))
  _ = add_team(manager, "Front desk", 2, [ann.id, bo.id, cy.id])
  Office { manager, ann, bo, cy, di }
}

// The same with first aiders. Each team can spare one person, and Ann is in both.
pub fn office() -> Office {
  staff = front_desk()
  _ = add_team(staff.manager, "First aiders", 1, [staff.ann.id, staff.di.id])
  staff
}

// ## People

pub data Colleague { client: TestClient, id: Text }

// The settings in `play` add a manager, who is `signed_in("manager")`.
pub fn signed_in(name: Str) -> TestClient {
  signing_in = Server.account.sign_in("{name.lower_ascii()}@example.com", "a-password")
  as_user(name).with_login(anonymous().post_call(signing_in))
}

pub fn sign_in_by_form(tab: BrowserTab, name: Str, password: Str) {
  tab.type("Email", "{name}@example.com")
  tab.type("Password", password)
  tab.click("Sign in")
}

pub fn invitation(name: Str) -> Invitation {
  Invitation { name, email: "{name.lower_ascii()}@example.com", days: 20, later_days: 25 }
}

// Returns someone who has accepted the manager's invitation, and has signed in.
pub fn hired(name: Str, role: Role = :employee) -> Colleague {
  (manager, since) = (signed_in("manager"), checkpoint())
  manager.send(Server.people.invite(invitation(name)))
  anonymous().send(Server.reset.set_password(mailed_code(name, since), "a-password"))
  id = id_of(manager, name)
  if role is :manager { manager.send(Server.people.set_role(id, role)) }
  Colleague { client: signed_in(name), id }
}

// Returns the id of someone whom the screens mark "Invited", since they haven't accepted.
pub fn newcomer(name: Str) -> Text {
  (manager, since) = (signed_in("manager"), checkpoint())
  manager.send(Server.people.invite(invitation(name)))
  _ = mailed_code(name, since)
  id_of(manager, name)
}

// Has the manager send a newcomer another link, which they use.
pub fn accepts(name: Str) {
  (manager, since) = (signed_in("manager"), checkpoint())
  manager.send(Server.people.invite_again(id_of(manager, name)))
  anonymous().send(Server.reset.set_password(mailed_code(name, since), "a-password"))
}

pub fn id_of(manager: TestClient, name: Str) -> Text {
  everyone = manager.send(Server.people.list())
  copy (everyone.first_where(it => it.name == name) else panic("not listed")).id
}

// ## Teams, allowances, closures, weeks and the time zone

pub fn add_team(manager: TestClient, name: Str, minimum: Int, members: [Text]) -> Text {
  manager.send(Server.teams.add(Details { name, minimum, members }))
}

// Changes the allowance that `hired` gives.
pub fn allow(person_id: Str, days: Int, later_days: Int = 25) -> calls.ExportCall<Grant> {
  usual = Grant { year: 2027, days: 20, later_days: 25 }
  Server.balances.set_allowance(person_id, Edit.of(usual, Grant { ..usual, days, later_days }))
}

// Returns the closure's id.
pub fn closes(manager: TestClient, name: Str, period: Period) -> Text {
  manager.send(Server.closures.add(name, period))
}

pub fn closes_easter(manager: TestClient) -> Text { closes(manager, "Easter", march(26, 29)) }

pub const easter_fortnight = Period.between(on(3, 22), on(4, 2))

pub fn outlook_of(manager: TestClient, person_id: Str) -> Outlook {
  everyone = manager.send(Server.people.list())
  copy (everyone.first_where(it => it.id == person_id) else panic("not listed")).weeks
}

// The call that a manager's screen would make now. `days` is as for `week_of`.
pub fn setting_week(
  manager: TestClient,
  person_id: Str,
  days: Str,
  first: Date = on(3, 1),
) -> ExportCall<()> {
  Server.schedules.set_week(Seen.of(outlook_of(manager, person_id)), first, week_of(days))
}

pub fn works(manager: TestClient, person: Colleague, days: Str, first: Date = on(3, 1)) {
  manager.send(setting_week(manager, person.id, days, first))
}

pub fn sets_time_zone(manager: TestClient, zone: Str, from: Str = "UTC") {
  _ = manager.send(Server.workplace.set_time_zone(Edit.of(from, zone)))
}

// ## Requests

pub fn asks(person: Colleague, dates: Period, despite_cover: Bool = false) -> Terms {
  person.client.send(Server.requests.ask(dates, despite_cover, ""))
}

pub fn approval(seen: Terms) -> ExportCall<()> { Server.decisions.approve(Seen.of(seen)) }

pub fn canceling(seen: Terms) -> ExportCall<()> { Server.decisions.cancel(Seen.of(seen)) }

pub fn putting_back(seen: Terms) -> ExportCall<()> { Server.decisions.put_back(Seen.of(seen)) }

// Has someone ask for leave, and the manager approve it.
pub fn books(manager: TestClient, person: Colleague, dates: Period) -> Terms {
  seen = asks(person, dates)
  manager.send(approval(seen))
  Terms { ..seen, status: :approved }
}

pub fn declines(manager: TestClient, seen: Terms) {
  manager.send(Server.decisions.decline(Seen.of(seen), ""))
}

// Returns the terms that the screen has afterwards.
pub fn cancels(client: TestClient, seen: Terms) -> Terms {
  client.send(canceling(seen))
  Terms { ..seen, status: :canceled }
}

pub fn puts_back(client: TestClient, seen: Terms) -> Terms {
  client.send(putting_back(seen))
  Terms { ..seen, status: :approved, times_put_back: seen.times_put_back + 1 }
}

// ## What people are shown and sent

pub fn days_left(manager: TestClient, person: Colleague) -> (Int, Int) {
  everyone = manager.send(Server.people.list())
  listed = everyone.first_where(it => it.id == person.id) else never
  (listed.this_year.left, listed.next_year.left)
}

// Returns each day's count for the chart's nth team, with a dash where there's none, and a space
// between weeks.
pub fn counts(tab: BrowserTab, nth: Int) -> Text {
  tab.texts(css(".wall tbody:nth-of-type({nth}) .counts td"))
    .map(count => if count.is_empty() { "-" } else { copy count })
    .chunks(5)
    .map(week => week.join(""))
    .join(" ")
}

// Returns the code in the newest mail to them, which starts with a link that ends in it.
pub fn mailed_code(name: Str, since: Checkpoint) -> Text {
  to_them: Text = "MAIL {name.lower_ascii()}@example.com"
  expect becomes_true(20s, () => not since.outgoing_calls(to_them).is_empty())
  line = copy last_as_reply(since.outgoing_calls(to_them)).body.lines()[0]
  Text(line.cut('#').1 else line)
}

// Lets the mail go out, and returns the subjects of someone's notices, in the order that the relay
// took them. Each one's text has to begin with its subject.
pub fn mail_to(since: Checkpoint, name: Str, after_waiting: Duration = 20s) -> List<Text> {
  wait(after_waiting)
  taken = since.outgoing_calls("MAIL {name}@example.com")
  for sent in taken { expect sent.body.lines()[0] == "{sent.header("subject")}." }
  taken.map(sent => sent.header("subject"))
}

pub const no_working_day = "There's no working day in those dates, so they need no leave."

pub const turned_down =
  "A manager has since turned down some of those dates, so only a manager can put this back."
