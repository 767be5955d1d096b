import ../share/periods { march, new_year }
import ../share/weeks { schedule_of }

pub const easter = Closure { name: "Easter", period: march(26, 29) }

pub const full_time = Calendar {}

// Monday to Wednesday, apart from Easter Monday.
const part_time = Calendar { closures: [easter], schedule: schedule_of([(1, "123")]) }

test "only working days cost leave" {
  expect [march(8, 8), march(6, 7), march(5, 8), march(1, 31)].map(it => full_time.cost(it))
    == [1, 0, 2, 23]
  expect part_time.working_days(march(18, 31)).map(day => Int(day.day)) == [22, 23, 24, 30, 31]
}

expect open_days([easter], march(25, 31)).map(day => Int(day.day)) == [25, 30, 31]

test "any seven days in a row cost five, for someone who works them all" (start: u16) {
  first = Date.from_day_number(Int(start))
  expect full_time.cost(Period { first, last: Date.from_day_number(Int(start) + 6) }) == 5
}

test "each day is charged to its own year" {
  expect [2026, 2027, 2028].map(year => full_time.cost_in(new_year, year)) == [0, 2, 3]
  expect [2026, 2027, 2028].map(year => part_time.cost_in(new_year, year)) == [0, 0, 3]
}

test "weekends, closed days and days that aren't worked are trimmed off either end" {
  expect full_time.trimmed(march(6, 21)) == march(8, 19)
  expect full_time.trimmed(march(6, 7)) is none
  expect part_time.trimmed(march(4, 29)) == march(8, 24)
  expect part_time.trimmed(march(25, 29)) is none
}
