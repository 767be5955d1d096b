import server/backend
import ../share/periods { march, on }
import ./checks { clinic }

// The proofs would all pass if nothing counted as a secret.
test "a teammate's allowance and earlier weeks are a secret, but this week isn't" {
  (ann, now) = (backend.fake_user("ann"), on(3, 17).start_of_day())
  allowance = Allowance { year: 2027, days: 30, later_days: 30 }
  secret = Secret { person_id: "bo", allowance, approved: Leave { periods: [march(1, 15)] } }
  expect with_secret(clinic(), ann, now, secret)?.leave_of("bo") == secret.approved
  expect with_secret(clinic(), ann, now, Secret { ..secret, approved: Leave {} }) is none
}
