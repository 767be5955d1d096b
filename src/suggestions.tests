import ../share/periods { march, on }
import ./checks { ann_with, applying, clinic }
import ./leave { Leave }

test "the nearest dates on each side are offered, and the nearest on the same weekdays" {
  // Ann is needed from the 10th to the 16th.
  expect nearest(ann_with(20), march(11, 12)) == [march(8, 9), march(17, 18), march(18, 19)]
}

test "a suggestion runs over a weekend to keep its length" {
  expect nearest(ann_with(20), march(10, 12)) == [march(5, 9), march(17, 19)]
}

test "nothing is suggested in the past, or over the person's other leave or requests" {
  ann = Applicant { ..ann_with(20), today: on(3, 8), waiting: [march(22, 22)] }
  expect nearest(ann, march(8, 12))
    == [Period.between(on(4, 1), on(4, 7)), Period.between(on(4, 5), on(4, 9))]
}

test "someone who has too few days left is offered dates that run into next year" {
  expect nearest(ann_with(4), march(22, 23))[0] == Period.between(on(12, 31), on(1, 3, 2028))
}

test "there's nothing to suggest to someone whom a team always needs" {
  expect nearest(applying(clinic(), "ed", 200), Period.between(on(6, 1), on(6, 2))) == []
}

type DayOfMarch = Int where 2 <= it <= 31

test "no dates that pass are nearer than those suggested" (
  days_off: List<DayOfMarch>,
  a: DayOfMarch,
  b: DayOfMarch,
) {
  var db = clinic()
  db.set_leave("bo", Leave { periods: days_off.map(day => march(day, day)) })
  wanted = march(min(a, b), max(a, b)).trimmed() else return
  ann = applying(db, "ann", 40)
  suggested = nearest(ann, wanted)

  for step in [-1, 1] {
    for count in 1..45 {
      option =
        starting_on(wanted.first.plus_days(step * count) else never, wanted.cost()) else continue
      if checks.problems(ann, option).is_empty() {
        expect suggested.has(option)
        break
      }
    }
  }

  expect suggested.all(period => period.cost() == wanted.cost())
}

fn starting_on(first: Date, cost: Int) -> Period? {
  if first.weekday() > 5 { return none }
  var last = first
  for _ in 1..cost {
    last = try last.plus_days(if last.weekday() == 5 { 3 } else { 1 })
  }

  Period { first, last }
}
