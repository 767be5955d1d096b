import ../share/periods { march, on }
import ../share/weeks { Schedule, Week, schedule_of }
import ./calendar { Calendar, Closure }
import ./checks { ann_with, applying, clinic }
import ./leave { Leave }

test "the nearest dates on each side are offered, and the nearest on the same weekdays" {
  // Ann is needed from the 10th to the 16th.
  expect nearest(ann_with(20), march(11, 12)) == [march(8, 9), march(17, 18), march(18, 19)]
}

test "a suggestion runs over a weekend to keep its length" {
  expect nearest(ann_with(20), march(10, 12)) == [march(5, 9), march(17, 19)]
}

test "nothing is suggested in the past, or over the person's other leave or requests" {
  ann = Applicant { ..ann_with(20), today: on(3, 8), waiting: [march(22, 22)] }
  expect nearest(ann, march(8, 12))
    == [Period.between(on(4, 1), on(4, 7)), Period.between(on(4, 5), on(4, 9))]
}

test "someone who has too few days left is offered dates that run into next year" {
  expect nearest(ann_with(4), march(22, 23))[0] == Period.between(on(12, 31), on(1, 3, 2028))
}

test "there's nothing to suggest to someone whom a team always needs" {
  expect nearest(applying(clinic(), "ed", 200), Period.between(on(6, 1), on(6, 2))) == []
}

test "a suggestion runs over days that aren't worked, and begins and ends on one that is" {
  var db = clinic()
  db.closures.put("1", Closure { name: "Refit", period: march(22, 22) })
  db.set_schedule("ann", schedule_of([(2, "123")]))
  expect nearest(applying(db, "ann", 20), march(15, 16)) == [march(17, 23), march(8, 9)]
}

type DayOfMarch = Int where 2 <= it <= 31

test "no dates that pass are nearer than those suggested" (
  days_off: List<DayOfMarch>,
  closed: List<DayOfMarch>,
  week: Week?,
  a: DayOfMarch,
  b: DayOfMarch,
) {
  var db = clinic()
  db.set_leave("bo", Leave { periods: days_off.map(day => march(day, day)) })
  db.set_schedule("ann", Schedule { initial: week else weeks.full_week })
  for day in closed {
    db.closures.put("{day}", Closure { name: "Shut", period: march(day, day) })
  }

  ann = applying(db, "ann", 40)
  wanted = ann.calendar.trimmed(march(min(a, b), max(a, b))) else return
  (suggested, cost) = (nearest(ann, wanted), ann.calendar.cost(wanted))

  for step in [-1, 1] {
    for count in 1..45 {
      first = wanted.first.plus_days(step * count) else never
      option = starting_on(first, cost, ann.calendar) else continue
      if checks.problems(ann, option).is_empty() {
        expect suggested.has(option)
        break
      }
    }
  }

  expect suggested.all(period => starting_on(period.first, cost, ann.calendar) == period)
}

fn starting_on(first: Date, cost: Int, worked: Calendar) -> Period? {
  if not worked.is_working(first) { return none }
  var last = first, counted = 1
  while counted < cost {
    last = try last.plus_days(1)
    if worked.is_working(last) { counted += 1 }
  }

  Period { first, last }
}
