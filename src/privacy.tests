import server/backend
import ../share/periods { march, on }
import ../share/weeks { schedule_of }
import ./checks { clinic }

const allowance = Allowance { year: 2027, days: 30, later_days: 30 }

// It's March 17, and the user is Ann. Bo is in one of her teams, and Ed isn't.
fn kept_from_ann(
  person_id: Str,
  approved: Leave,
  request_id: Str = "new",
  schedule: Schedule = Schedule {},
) -> State? {
  request = Request { period: march(22, 26) }
  var db = clinic()
  db.put_request("anns", Private("ann", request))
  secret = Secret { person_id, allowance, approved, schedule, request_id, request }
  with_secret(db, backend.fake_user("ann"), on(3, 17).start_of_day(), secret)
}

// The proofs would all pass if nothing counted as a secret.
test "a teammate's allowance, requests and earlier weeks are a secret, but this week isn't" {
  earlier = Leave { periods: [march(1, 15)] }
  other = kept_from_ann("bo", earlier) else never
  expect other.leave_of("bo") == earlier and other.request_ids_of("bo") == ["new"]
  expect kept_from_ann("bo", Leave {}) is none
  expect kept_from_ann("bo", earlier, request_id: "anns") is none
}

test "all the leave of someone in another team is a secret" {
  expect kept_from_ann("ed", Leave {})?.leave_of("ed") == Leave {}
}

test "a teammate's earlier weeks are a secret, and so are all those of someone in another team" {
  (ended, in_force) = (schedule_of([(1, "123"), (15, "12345")]), schedule_of([(1, "123")]))
  bos_leave = clinic().leave_of("bo")
  expect kept_from_ann("bo", bos_leave, schedule: ended)?.schedule_of("bo") == ended
  expect kept_from_ann("bo", bos_leave, schedule: in_force) is none
  expect kept_from_ann("ed", Leave {}, schedule: in_force)?.schedule_of("ed") == in_force
}
