// The workplace that most scenes begin with.
import calls { ExportCall, Seen }
import server/scenarios { TestClient }
import ../share/periods { Period }
import ./account { signed_in }
import ./people { Colleague, invited }
import ./requests { Terms }
import ./teams { add_team }
import ./decisions

pub data Office { manager: TestClient, ann: Colleague, bo: Colleague, cy: Colleague, di: Colleague }

// The front desk needs two of Ann, Bo and Cy. Everyone has 20 days in 2027, and 25 in 2028.
pub fn front_desk() -> Office {
  manager = signed_in("manager")
  (ann, bo, cy, di) = (invited("Ann"), invited("Bo"), invited("Cy"), invited("Di"))
  _ = add_team(manager, "Front desk", 2, [ann.id, bo.id, cy.id])
  Office { manager, ann, bo, cy, di }
}

// The same with first aiders. Each team can spare one person, and Ann is in both.
pub fn office() -> Office {
  staff = front_desk()
  _ = add_team(staff.manager, "First aiders", 1, [staff.ann.id, staff.di.id])
  staff
}

pub fn asks(person: Colleague, dates: Period, despite_cover: Bool = false) -> Terms {
  person.client.send(Server.requests.ask(dates, despite_cover, ""))
}

pub fn approval(seen: Terms) -> ExportCall<()> { Server.decisions.approve(Seen.of(seen)) }

pub fn canceling(seen: Terms) -> ExportCall<()> { Server.decisions.cancel(Seen.of(seen)) }

pub fn putting_back(seen: Terms) -> ExportCall<()> { Server.decisions.put_back(Seen.of(seen)) }

// Has someone ask for leave, and the manager approve it.
pub fn books(manager: TestClient, person: Colleague, dates: Period) -> Terms {
  seen = asks(person, dates)
  manager.send(approval(seen))
  Terms { ..seen, status: :approved }
}

pub fn declines(manager: TestClient, seen: Terms) {
  manager.send(Server.decisions.decline(Seen.of(seen), ""))
}

// Returns the terms that the screen has afterwards.
pub fn cancels(client: TestClient, seen: Terms) -> Terms {
  client.send(canceling(seen))
  Terms { ..seen, status: :canceled }
}

pub fn puts_back(client: TestClient, seen: Terms) -> Terms {
  client.send(putting_back(seen))
  Terms { ..seen, status: :approved, times_put_back: seen.times_put_back + 1 }
}
