// The workplace that most scenes begin with.
import server/scenarios { TestClient }
import ../share/periods { Period }
import ./account { signed_in }
import ./people { Colleague, invited }
import ./requests { Terms }
import ./teams { add_team }

pub data Office { manager: TestClient, ann: Colleague, bo: Colleague, cy: Colleague, di: Colleague }

// Each team can spare one person, and Ann is in both. Everyone has 20 days in 2027, and 25 in 2028.
pub fn office() -> Office {
  manager = signed_in("manager")
  (ann, bo, cy, di) = (invited("Ann"), invited("Bo"), invited("Cy"), invited("Di"))
  _ = add_team(manager, "Front desk", 2, [ann.id, bo.id, cy.id])
  _ = add_team(manager, "First aiders", 1, [ann.id, di.id])
  Office { manager, ann, bo, cy, di }
}

pub fn asks(person: Colleague, dates: Period, despite_cover: Bool = false) -> Terms {
  person.client.send(Server.requests.ask(dates, despite_cover, ""))
}
