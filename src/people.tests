import server/scenarios { TestClient, anonymous, checkpoint }
import ./account { mailed_code, signed_in }
import ./main { play }
import ./people
import ./reset
import ./roles { Role }

with scenarios

pub data Colleague { client: TestClient, id: Text }

// Returns someone whom the manager has invited, and who has signed in.
pub fn invited(name: Str, role: Role = :employee) -> Colleague {
  (manager, since) = (signed_in("manager"), checkpoint())
  manager.send(Server.people.invite(name, "{name.lower_ascii()}@example.com", role))
  anonymous().send(Server.reset.set_password(mailed_code(name, since), "a-password"))
  Colleague { client: signed_in(name), id: id_of(manager, name) }
}

pub fn id_of(manager: TestClient, name: Str) -> Text {
  everyone = manager.send(Server.people.list())
  copy (everyone.first_where(it => it.name == name) else panic("not listed")).id
}

test "an employee can't invite anyone, give a role or remove anyone" {
  play(() => {
    (ann, bo) = (invited("Ann"), invited("Bo"))
    for call in [
      Server.people.invite("Cy", "cy@example.com", :employee),
      Server.people.set_role(ann.id, :manager),
      Server.people.set_has_left(bo.id, true),
      Server.people.withdraw(bo.id),
    ] {
      expect ann.client.send(call) fails e and e.kind is :forbidden
    }
  })
}

test "a manager can demote or remove another, even the first, but not themselves" {
  play(() => {
    (Colleague { client: ann, id }, first) = (invited("Ann", :manager), signed_in("manager"))
    ann.send(Server.people.set_role(id_of(ann, "Manager"), :employee))
    expect first.send(Server.people.list()) fails e and e.kind is :forbidden
    ann.send(Server.people.set_has_left(id_of(ann, "Manager"), true))
    expect first.send(Server.people.list()) fails e and e.kind is :signed_out
    expect ann.send(Server.people.set_has_left(id, true)) fails e and e.kind is :forbidden
  })
}
