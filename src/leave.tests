import ../share/periods { march, new_year, on }
import ./calendar { full_time }

const booked = Leave { periods: [march(5, 9), new_year] }

test "a year's cost is the weekdays of all the leave that falls in it" {
  expect booked.cost_in(full_time, 2027) == 5 and booked.cost_in(full_time, 2028) == 3
  expect booked.has(on(3, each(5, 9))) and not booked.has(on(3, each(4, 10)))
}

test "removing leave returns its days to the years that they came from" {
  var leave = copy booked
  leave.remove(new_year)
  expect leave.cost_in(full_time, 2027) == 3 and leave.cost_in(full_time, 2028) == 0
}

test "an allowance has to pay for its own year and later ones, but not for earlier ones" {
  expect booked.overdrawn_year(full_time, Allowance { year: 2027, days: 5, later_days: 3 }) is none
  expect booked.overdrawn_year(full_time, Allowance { year: 2027, days: 4, later_days: 3 }) == 2027
  expect booked.overdrawn_year(full_time, Allowance { year: 2027, days: 5, later_days: 2 }) == 2028
  expect booked.overdrawn_year(full_time, Allowance { year: 2028, days: 3, later_days: 0 }) is none
}

test "leave since a day has none of the days before it, even of leave that's under way" {
  expect booked.since(on(3, 8)).periods == [march(8, 9), new_year]
  expect booked.since(on(3, 10)).periods == [new_year]
}
