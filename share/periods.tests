// Scenes start on Monday, March 1, 2027, so the Mondays in that month are 1, 8, 15, 22 and 29.
pub fn march(first: Int, last: Int) -> Period { Period { first: on(3, first), last: on(3, last) } }

pub fn on(month: Int, day: Int, year: Int = 2027) -> Date {
  Date.of(year, month, day) else panic("there's no such date")
}

// From a Thursday to a Wednesday, with two weekdays in 2027 and three in 2028.
pub const new_year = Period { first: on(12, 30), last: on(1, 5, 2028) }

expect new_year.years() == [2027, 2028]

test "periods overlap if they share even one day" {
  expect march(8, 10).overlaps(each(march(10, 12), march(1, 8), march(9, 9), march(1, 31)))
  expect not march(8, 10).overlaps(each(march(11, 12), march(1, 7)))
}

test "a run of weekdays goes on over a weekend" {
  expect runs([]) == []
  expect runs([2, 4, 5, 8, 10, 11].map(number => on(3, number)))
    == [march(2, 2), march(4, 8), march(10, 11)]
}
