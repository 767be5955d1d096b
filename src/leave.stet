// One person's approved leave, and the allowance that pays for it. A balance is never saved, but is
// worked out from these and their calendar, so it can't drift.
//
// The checks and the rules both call these functions, so only their own claims would notice a slip.
import time { Date }
import ../share/periods { Period }
import ./calendar { Calendar }

// No year has more than 262 weekdays.
pub type Days = Int where 0 <= it <= 262, "Enter a number of days from 0 to 262."

// `days` is for the `year` in which this was set. It's apart from later years' so that a newcomer
// can have part of a year, and so that days can be carried over once.
pub data Allowance { year: Int, days: Days, later_days: Days }

pub fn Allowance.days_in(self, year: Int) -> Days {
  claim if year == @year { result == @days }
  claim if year > @year { result == @later_days }

  if year > @year { @later_days } else { @days }
}

pub data Leave { periods: List<Period> = [] }

pub fn Leave.has(self, day: Date) -> Bool {
  claim result == any period in @periods { period.first <= day and day <= period.last }

  @periods.any(period => period.has(day))
}

// The part of this leave that's on or after `first`.
pub fn Leave.since(self, first: Date) -> Leave {
  claim every day: Date { result.has(day) == (@has(day) and day >= first) }

  Leave {
    periods: @periods
      .filter(period => period.last >= first)
      .map(period => Period.between(max(period.first, first), period.last)),
  }
}

// Each year that this leave has a day in, once and in order.
pub fn Leave.years(self) -> List<Int> {
  claim every calendar: Calendar {
    every year: Int { result.has(year) or @cost_in(calendar, year) == 0 }
  }

  claim every period in @periods {
    every year in period.first.year..=period.last.year { result.has(year) }
  }

  var years = @periods.flat_map(period => period.years()).sorted()
  years.dedup()
  prove every year: Int {
    years.has(year) or every period in @periods { not period.years().has(year) }
  }

  years
}

pub fn Leave.cost_in(self, calendar: Calendar, year: Int) -> Int {
  claim result == @periods.sum(period => {
    period.first.through(period.last).count(day => day.year == year and calendar.is_working(day))
  })

  // No working day off is free.
  claim every day: Date {
    if @has(day) and day.year == year and calendar.is_working(day) { result > 0 }
  }

  @periods.sum(period => calendar.cost_in(period, year))
}

pub fn Leave.add(edit self, period: Period) {
  claim @periods == (old @periods) + [period]
  claim every calendar: Calendar {
    every year: Int {
      @cost_in(calendar, year)
        == (old self).cost_in(calendar, year) + calendar.cost_in(period, year)
    }
  }

  claim every day: Date { @has(day) == ((old self).has(day) or period.has(day)) }

  @periods.push(period)
}

pub fn Leave.remove(edit self, period: Period) {
  claim (old @periods).find(period) is some(at) and @periods == (old @periods).without(at)
  claim every calendar: Calendar {
    every year: Int {
      @cost_in(calendar, year)
        == (old self).cost_in(calendar, year) - calendar.cost_in(period, year)
    }
  }

  claim every other in old @periods { other == period or @periods.has(other) }
  claim every other in @periods { (old @periods).has(other) }

  position = @periods.find(period) else panic("only leave that was added is removed")
  _ = @periods.remove(position)
}

// Returns a year whose leave costs more than `allowance` gives. Years before it was set are over.
pub fn Leave.overdrawn_year(self, calendar: Calendar, allowance: Allowance) -> Int? {
  claim if result is some(year) {
    year >= allowance.year and @cost_in(calendar, year) > allowance.days_in(year)
  } else {
    every year: Int {
      year < allowance.year or @cost_in(calendar, year) <= allowance.days_in(year)
    }
  }

  @years().first_where(
    year => year >= allowance.year and @cost_in(calendar, year) > allowance.days_in(year)
  )
}
