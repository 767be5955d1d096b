import ./periods { march, on }

// Takes the days' numbers, so "123" is Monday to Wednesday.
pub fn week_of(days: Str) -> Week {
  Week {
    monday: days.has('1'),
    tuesday: days.has('2'),
    wednesday: days.has('3'),
    thursday: days.has('4'),
    friday: days.has('5'),
  }
}

// Sets each week from its day of March, in the order given.
pub fn schedule_of(changes: [(Int, Str)]) -> Schedule {
  var schedule = Schedule {}
  for (day, days) in changes { schedule.set(on(3, day), week_of(days)) }
  schedule
}

fn days_worked(schedule: Schedule) -> List<Int> {
  on(3, 1).through(on(3, 21)).filter(day => schedule.works_on(day)).map(day => Int(day.day))
}

test "everyone starts on Monday to Friday, and a week applies from its own first day" {
  expect days_worked(Schedule {}) == [1, 2, 3, 4, 5, 8, 9, 10, 11, 12, 15, 16, 17, 18, 19]
  expect days_worked(schedule_of([(4, "135"), (16, "24")])) == [1, 2, 3, 5, 8, 10, 12, 15, 16, 18]
}

test "a week replaces whatever was planned from its first day on" {
  expect schedule_of([(1, "123"), (each(9, 15), "45"), (9, "12")])
    == schedule_of([(1, "123"), (9, "12")])
  expect schedule_of([(15, "45"), (9, "12345")]) == Schedule {}
}

test "the weeks since a day don't tell what came before it, or when they began" {
  earlier = schedule_of([(1, "5"), (each(2, 8), "123"), (10, "4")])
  planned = WeekChange { first: on(3, 10), week: week_of("4") }
  expect earlier.since(on(3, 8)) == Schedule { initial: week_of("123"), changes: [planned] }
}
