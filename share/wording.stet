// How dates and counts are written. The server's refusals and the page use the same words.
import time { Date }
import ./periods { Period }
import ./weeks { Week }

pub const weekday_names: [Str; 7] = ["Mon", "Tue", "Wed", "Thu", "Fri", "Sat", "Sun"]

pub fn weekday(date: Date) -> Text { weekday_names[date.weekday() - 1] }

pub fn weekdays(dates: Period) -> Text {
  if dates.first == dates.last { return weekday(dates.first) }
  "{weekday(dates.first)} to {weekday(dates.last)}"
}

// Takes weekdays' numbers in order, and gives "Mon to Wed" or "Mon, Tue and Fri".
pub fn days_of_week(numbers: [Int]) -> Text {
  names = numbers.map(number => Text(weekday_names[number - 1]))
  if numbers.size > 2 and numbers[numbers.size - 1] - numbers[0] == numbers.size - 1 {
    return "{names[0]} to {names[names.size - 1]}"
  }

  list(names)
}

pub fn week(worked: Week) -> Text { days_of_week(weeks.weekdays.filter(it => worked.has(it))) }

pub fn month(date: Date) -> Text { time.month_names[date.month - 1].first_bytes(3) }

pub fn month_and_day(date: Date) -> Text { "{month(date)} {date.day}" }

pub fn full_date(date: Date) -> Text { "{month_and_day(date)}, {date.year}" }

pub fn day(date: Date) -> Text { "{weekday(date)}, {month_and_day(date)}" }

pub fn days(count: Int) -> Text { count.with_noun("day", "days") }

pub fn period(dates: Period) -> Text {
  Period { first, last } = dates
  if first.year == last.year { return "{without_year(dates)}, {last.year}" }
  "{full_date(first)} – {full_date(last)}"
}

pub fn without_year(dates: Period) -> Text {
  Period { first, last } = dates
  if first == last { return month_and_day(first) }
  if first.year_month() == last.year_month() { return "{month_and_day(first)}–{last.day}" }
  "{month_and_day(first)} – {month_and_day(last)}"
}

pub fn list(items: [Text]) -> Text {
  if items.size < 2 { return items.join("") }
  "{items[..items.size - 1].join(", ")} and {items[items.size - 1]}"
}
