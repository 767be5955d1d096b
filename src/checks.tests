import server/backend
import ../share/periods { march, new_year, on }
import ../share/weeks { schedule_of }
import ./access
import ./calendar { Closure }
import ./state { State, Team }

// Ann is at the front desk and a first aider. She has nothing to do with the lab.
pub fn clinic() -> State {
  var db = state.empty_state()
  db.teams.put("1", Team { name: "Front desk", minimum: 2, members: ["ann", "bo", "cy"] })
  db.teams.put("2", Team { name: "First aiders", minimum: 1, members: ["ann", "di"] })
  db.teams.put("3", Team { name: "Lab", minimum: 1, members: ["ed"] })
  db.set_leave("ann", Leave { periods: [march(29, 31)] })
  db.set_leave("bo", Leave { periods: [march(10, 15)] })
  db.set_leave("di", Leave { periods: [march(15, 16)] })
  db.set_leave("ed", Leave { periods: [march(1, 31)] })
  db
}

pub fn applying(db: State, id: Str, days: Int, later_days: Int = 25) -> Applicant {
  (user, today) = (backend.fake_user(id), on(3, 2))
  Applicant {
    id,
    today,
    allowance: Allowance { year: 2027, days, later_days },
    approved: db.leave_of(id),
    calendar: db.calendar_of(id),
    teams: access.rosters_of(db, user, id, today),
  }
}

pub fn ann_with(days: Int, later_days: Int = 25) -> Applicant {
  applying(clinic(), "ann", days, later_days)
}

fn objections(period: Period, applicant: Applicant? = none) -> List<Text> {
  problems(applicant else ann_with(20), period).map(problem => problem.sentence())
}

test "dates pass if they leave each of the person's own teams at its minimum" {
  expect objections(each(march(2, 2), march(8, 9), march(17, 26))) == []
}

test "every team that would fall short is named, with its days" {
  expect objections(march(11, 19)) == [
    "Front desk would be short on Mar 11–15. It needs 2, and would be down to 1.",
    "First aiders would be short on Mar 15–16. It needs 1, and would be down to 0.",
  ]
}

test "the last day of an allowance can be spent, and no more" {
  expect objections(march(22, 26), ann_with(8)) == []
  expect objections(march(22, 26), ann_with(7))
    == ["That takes 5 days from the 2027 allowance, which has 4 left."]
}

test "leave over New Year has to fit both years' allowances" {
  expect objections(new_year, ann_with(5, later_days: 3)) == []
  expect objections(new_year, ann_with(4, later_days: 25)).size == 1
  expect objections(new_year, ann_with(20, later_days: 2))
    == ["That takes 3 days from the 2028 allowance, which has 2 left."]
}

test "a day can't be asked for twice" {
  expect objections(march(26, 29)) == ["That overlaps the leave approved for Mar 29–31, 2027."]
  expect objections(march(4, 5), Applicant { ..ann_with(20), waiting: [march(3, 4)] })
    == ["That overlaps the request for Mar 3–4, 2027."]
}

test "dates that have passed, are too far off or are just a weekend are explained" {
  expect objections(march(1, 3)) == ["The first day has already passed."]
  expect objections(march(13, 14)) == ["That's a weekend, which needs no leave."]
  expect objections(Period.between(on(12, 29, 2028), on(12, 31, 2028))) == []
  expect objections(Period.between(on(12, 29, 2028), on(1, 1, each(2029, 9999))))
    == ["Leave can be planned up to the end of 2028."]
}

test "a team that's short already is described by its worst day" {
  var db = clinic()
  db.set_leave("cy", Leave { periods: [march(11, 11)] })
  expect problems(applying(db, "ann", 20), march(10, 12)).map(problem => problem.sentence())
    == ["Front desk would be short on Mar 10–12. It needs 2, and would be down to 0."]
}

test "a closed day costs nothing and needs no cover, and dates with no working day are refused" {
  var db = clinic()
  db.closures.put("1", Closure { name: "Refit", period: march(11, 15) })
  ann = applying(db, "ann", 6)
  expect objections(march(10, 17), ann) == [
    "Front desk would be short on Mar 10. It needs 2, and would be down to 1.",
    "First aiders would be short on Mar 16. It needs 1, and would be down to 0.",
  ]
  expect objections(march(12, 15), ann)
    == ["There's no working day in those dates, so they need no leave."]
  expect objections(march(13, 14), ann) == ["That's a weekend, which needs no leave."]
}

test "people are cover only on their working days, and are checked only on those" {
  var db = clinic()
  db.set_schedule("cy", schedule_of([(22, "123")]))
  expect objections(march(17, 25), applying(db, "ann", 20))
    == ["Front desk would be short on Mar 25. It needs 2, and would be down to 1."]
  db.set_schedule("ann", schedule_of([(22, "123")]))
  expect objections(march(17, 25), applying(db, "ann", 9)) == []
}
