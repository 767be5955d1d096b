// Runs of days, and what they cost.
import time { Date }

// Both ends are included.
pub data Period { first: Date, last: Date }
  where first <= last, "The last day can't be before the first."

pub fn is_weekday(day: Date) -> Bool {
  claim result == (time.weekday_of(day) is not 6 | 7)

  day.weekday() <= 5
}

pub fn Period.between(a: Date, b: Date) -> Period {
  if a <= b { Period { first: a, last: b } } else { Period { first: b, last: a } }
}

// Leave can be planned from today to the end of next year.
pub fn plannable(today: Date) -> Period {
  claim every day: Date {
    if today.year < 9999 {
      result.has(day) == (today <= day and day.year <= today.year + 1)
    }
  }

  Period.between(today, Date.of(today.year + 1, 12, 31) else today)
}

pub fn Period.has(self, day: Date) -> Bool { @first <= day <= @last }

pub fn Period.overlaps(self, other: Period) -> Bool {
  claim every day: Date {
    if @has(day) and other.has(day) { result }
  }

  claim if result { @has(other.first) or other.has(@first) }

  @first <= other.last and other.first <= @last
}

pub fn Period.weekdays(self) -> List<Date> {
  claim every day: Date { result.has(day) == (@has(day) and is_weekday(day)) }

  @first.through(@last).filter(is_weekday)
}

pub fn Period.years(self) -> List<Int> {
  claim every day: Date {
    if @has(day) { result.has(day.year) }
  }

  years = List.filled_by(@last.year - @first.year + 1, i => @first.year + i)
  prove every day: Date {
    if @has(day) { years[day.year - @first.year] == day.year }
  }

  years
}

pub fn Period.cost(self) -> Int { @weekdays().size }

pub proof fn weekdays_are_in_order(period: Period) {
  claim every i, a in period.weekdays() {
    every j, b in period.weekdays() { (i < j) == (a < b) }
  }
}

// What the dates from one of a period's weekdays to another cost.
pub proof fn cost_of_part(whole: Period, part: Period, i: Int, j: Int) {
  require 0 <= i < whole.weekdays().size and 0 <= j < whole.weekdays().size
  require part.first == whole.weekdays()[i] and part.last == whole.weekdays()[j]
  claim i <= j and part.cost() == j - i + 1
  claim every k in i..=j { part.weekdays().has(whole.weekdays()[k]) }

  weekdays_are_in_order(whole)
  weekdays_are_in_order(part)
  same_members_sorted(part.weekdays(), whole.weekdays()[i..j + 1], (a, b) => a < b)
}

// Leave that runs over New Year is paid for from both years' allowances.
pub fn Period.cost_in(self, year: Int) -> Int {
  claim result == @first.through(@last).count(day => day.year == year and time.weekday_of(day) <= 5)
  claim result == 0 or @years().has(year)

  @first.through(@last).count(day => day.year == year and is_weekday(day))
}

// Drops a weekend at either end. Returns none if nothing is left.
pub fn Period.trimmed(self) -> Period? {
  claim every day: Date {
    if is_weekday(day) { @has(day) == (result is some(kept) and kept.has(day)) }
  }

  claim if result is some(kept) { is_weekday(kept.first) and is_weekday(kept.last) }

  days = @weekdays()
  Period.between(try days.first(), try days.last())
}

// Takes weekdays in order, and joins those that have no other weekday between them.
pub fn runs(days: [Date]) -> List<Period> {
  var joined = List<Period>()
  for day in days {
    if joined.last() is some(run) and Period.between(run.last, day).cost() == 2 {
      joined[joined.size - 1] = Period.between(run.first, day)
    } else {
      joined.push(Period.between(day, day))
    }
  }

  joined
}
