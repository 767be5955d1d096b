// Someone's working days, which are the weekdays that they work, apart from closed ones. Only those
// cost them leave.
import json { Json }
import time { Date }
import ../share/periods { Period }
import ../share/weeks { Schedule }

pub type ClosureName = Text
  where not it.is_blank() and it.char_count() <= 60, "Enter a name of up to 60 characters."

// Days on which the workplace is shut.
pub data Closure { name: ClosureName, period: Period }

pub Closure is Json  // Everyone may see all of it.

pub data Calendar { closures: List<Closure> = [], schedule: Schedule = Schedule {} }

pub fn is_closed(closures: [Closure], day: Date) -> Bool {
  claim result == any closure in closures { closure.period.first <= day <= closure.period.last }

  closures.any(closure => closure.period.has(day))
}

// The weekdays that aren't closed, whoever works on them.
pub fn open_days(closures: [Closure], period: Period) -> List<Date> {
  period.weekdays().filter(day => not is_closed(closures, day))
}

pub fn Calendar.is_working(self, day: Date) -> Bool {
  @schedule.works_on(day) and not is_closed(@closures, day)
}

pub fn Calendar.working_days(self, period: Period) -> List<Date> {
  claim every day: Date { result.has(day) == (period.has(day) and @is_working(day)) }

  period.first.through(period.last).filter(day => @is_working(day))
}

pub fn Calendar.cost(self, period: Period) -> Int { @working_days(period).size }

// Leave that runs over New Year is paid for from both years' allowances.
pub fn Calendar.cost_in(self, period: Period, year: Int) -> Int {
  claim result == @working_days(period).count(day => day.year == year)
  claim result == 0 or period.years().has(year)

  period.first.through(period.last).count(day => day.year == year and @is_working(day))
}

// Drops the days at either end that aren't working days. Returns none if nothing is left.
pub fn Calendar.trimmed(self, period: Period) -> Period? {
  claim every day: Date {
    if @is_working(day) { period.has(day) == (result is some(kept) and kept.has(day)) }
  }

  claim if result is some(kept) { @is_working(kept.first) and @is_working(kept.last) }

  days = @working_days(period)
  Period.between(try days.first(), try days.last())
}

pub proof fn working_days_are_in_order(calendar: Calendar, period: Period) {
  claim every i, a in calendar.working_days(period) {
    every j, b in calendar.working_days(period) { (i < j) == (a < b) }
  }
}

// What the dates from one of a period's working days to another cost.
pub proof fn cost_of_part(calendar: Calendar, whole: Period, part: Period, i: Int, j: Int) {
  require 0 <= i < calendar.cost(whole) and 0 <= j < calendar.cost(whole)
  require part.first == calendar.working_days(whole)[i]
  require part.last == calendar.working_days(whole)[j]
  claim i <= j and calendar.cost(part) == j - i + 1
  claim every k in i..=j {
    calendar.working_days(part).has(calendar.working_days(whole)[k])
  }

  working_days_are_in_order(calendar, whole)
  working_days_are_in_order(calendar, part)
  same_members_sorted(
    calendar.working_days(part),
    calendar.working_days(whole)[i..j + 1],
    (a, b) => a < b,
  )
}
