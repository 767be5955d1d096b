import server/scenarios { TestClient }
import ./account { signed_in }
import ./main { play }
import ./people { invited }

with scenarios

// Changes the allowance that `invited` gives.
pub fn allow(person_id: Str, days: Int, later_days: Int = 25) -> calls.ExportCall<Grant> {
  usual = Grant { year: 2027, days: 20, later_days: 25 }
  Server.balances.set_allowance(person_id, Edit.of(usual, Grant { ..usual, days, later_days }))
}

test "only a manager sets an allowance, and not from a form that's out of date" {
  play(() => {
    (manager, ann) = (signed_in("manager"), invited("Ann"))
    expect ann.client.send(allow(ann.id, 99)) fails e and e.kind is :forbidden
    _ = manager.send(allow(ann.id, 22))
    expect manager.send(allow(ann.id, 18)) fails e and e.code == "changed_elsewhere"
  })
}
