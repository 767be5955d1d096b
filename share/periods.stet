// Runs of days.
import time { Date }

// Both ends are included.
pub data Period { first: Date, last: Date }
  where first <= last, "The last day can't be before the first."

pub fn is_weekday(day: Date) -> Bool {
  claim result == (time.weekday_of(day) is not 6 | 7)

  day.weekday() <= 5
}

pub fn Period.between(a: Date, b: Date) -> Period {
  if a <= b { Period { first: a, last: b } } else { Period { first: b, last: a } }
}

// Leave can be planned from today to the end of next year.
pub fn plannable(today: Date) -> Period {
  claim every day: Date {
    if today.year < 9999 {
      result.has(day) == (today <= day and day.year <= today.year + 1)
    }
  }

  Period.between(today, Date.of(today.year + 1, 12, 31) else today)
}

pub fn Period.has(self, day: Date) -> Bool { @first <= day <= @last }

pub fn Period.overlaps(self, other: Period) -> Bool {
  claim every day: Date {
    if @has(day) and other.has(day) { result }
  }

  claim if result { @has(other.first) or other.has(@first) }

  @first <= other.last and other.first <= @last
}

pub fn Period.weekdays(self) -> List<Date> {
  claim every day: Date { result.has(day) == (@has(day) and is_weekday(day)) }

  @first.through(@last).filter(is_weekday)
}

pub fn Period.years(self) -> List<Int> {
  claim every day: Date {
    if @has(day) { result.has(day.year) }
  }

  claim every year in @first.year..=@last.year { result.has(year) }

  List.filled_by(@last.year - @first.year + 1, i => @first.year + i)
}

// Takes weekdays in order, and joins those that have no other weekday between them.
pub fn runs(days: [Date]) -> List<Period> {
  var joined = List<Period>()
  for day in days {
    if joined.last() is some(run) and Period.between(run.last, day).weekdays().size == 2 {
      joined[joined.size - 1] = Period.between(run.first, day)
    } else {
      joined.push(Period.between(day, day))
    }
  }

  joined
}
