// Finds other dates for a request that doesn't pass.
import time { Date }
import ../share/periods { Period }
import ./calendar
import ./checks { Applicant }
import ./cover

// Returns the nearest earlier and later dates that pass and have as many working days. Someone
// who asked for Monday to Friday may not want Wednesday to Tuesday, so it adds the nearest that
// start on the same day of the week. They're in order of distance, and the later one wins a tie.
pub fn nearest(applicant: Applicant, wanted: Period) -> List<Period> {
  claim every period in result { works(applicant, period, applicant.calendar.cost(wanted)) }

  // Whatever dates would work, a suggestion on the same side is at least as near.
  claim if checks.date_problem(applicant, wanted) is none {
    every other: Period {
      if works(applicant, other, applicant.calendar.cost(wanted)) {
        has_one_as_near(result, wanted, other)
      }
    }
  }

  if checks.date_problem(applicant, wanted) is not none { return [] }

  options = by_distance(likely_periods(applicant, applicant.calendar.cost(wanted)), wanted)
  best_of(applicant, options, wanted)
}

fn passes(applicant: Applicant, period: Period) -> Bool {
  // The search and its claims both call this, so only this claim would notice a slip.
  claim result == checks.problems(applicant, period).is_empty()

  checks.problems(applicant, period).is_empty()
}

// Whether these dates have `length` working days, and begin and end on one.
spec fn is_run(applicant: Applicant, period: Period, length: Int) -> Bool {
  applicant.calendar.is_working(period.first)
    and applicant.calendar.is_working(period.last)
    and applicant.calendar.cost(period) == length
}

spec fn works(applicant: Applicant, period: Period, length: Int) -> Bool {
  is_run(applicant, period, length) and passes(applicant, period)
}

spec fn has_one_as_near(picks: [Period], wanted: Period, other: Period) -> Bool {
  any pick in picks { is_between(pick.first, wanted.first, other.first) }
}

spec fn is_between(day: Date, a: Date, b: Date) -> Bool { a <= day <= b or b <= day <= a }

fn distance(wanted: Period, option: Period) -> Int {
  time.days_between(wanted.first, option.first).abs()
}

fn by_distance(options: [Period], wanted: Period) -> List<Period> {
  claim every option: Period { result.has(option) == options.has(option) }
  claim is_nearest_first(result, wanted)

  options.sorted_by(option => (distance(wanted, option), option.first < wanted.first))
}

spec fn is_nearest_first(options: [Period], wanted: Period) -> Bool {
  every i, a in options {
    every j, b in options { i > j or distance(wanted, a) <= distance(wanted, b) }
  }
}

fn best_of(applicant: Applicant, options: [Period], wanted: Period) -> List<Period> {
  proved require is_nearest_first(options, wanted)
  claim every period in result { options.has(period) and passes(applicant, period) }
  claim every other in options {
    if passes(applicant, other) { has_one_as_near(result, wanted, other) }
  }

  earlier = options.first_where(it => it.first < wanted.first and passes(applicant, it))
  later = options.first_where(it => it.first > wanted.first and passes(applicant, it))
  same_weekday = options.first_where(
    it => it.first.weekday() == wanted.first.weekday() and passes(applicant, it)
  )
  picks = options.filter(option => earlier == option or later == option or same_weekday == option)

  prove every other in options {
    if passes(applicant, other) { has_one_as_near(picks, wanted, other) }
  } by {
    best = if other.first < wanted.first {
      earlier
    } else if other.first > wanted.first {
      later
    } else {
      same_weekday
    }

    prove best is some(pick)
      and picks.has(pick)
      and distance(wanted, pick) <= distance(wanted, other)
    prove best is some(pick) and is_between(pick.first, wanted.first, other.first)
  }

  picks
}

// Returns every run of `length` working days that looks free. This works out each day's cover just
// once, which the full check would do again for every run that has the day.
fn likely_periods(applicant: Applicant, length: Int) -> List<Period> {
  require length >= 1
  claim every period in result { is_run(applicant, period, length) }
  claim every period: Period {
    if works(applicant, period, length) { result.has(period) }
  }

  covered_runs(applicant, periods.plannable(applicant.today), length)
    .filter(period => checks.own_problems(applicant, period).is_empty())
}

fn is_free(applicant: Applicant, day: Date) -> Bool {
  applicant.teams.all(team => cover.can_spare(team, day, applicant.id))
}

spec fn is_covered_run(applicant: Applicant, whole: Period, part: Period, length: Int) -> Bool {
  applicant.calendar.working_days(whole).has(part.first)
    and applicant.calendar.working_days(whole).has(part.last)
    and applicant.calendar.cost(part) == length
    and every day in applicant.calendar.working_days(part) { is_free(applicant, day) }
}

fn covered_runs(applicant: Applicant, whole: Period, length: Int) -> List<Period> {
  require length >= 1
  claim every run in result { is_run(applicant, run, length) }
  claim every run: Period {
    if is_covered_run(applicant, whole, run, length) { result.has(run) }
  }

  days = applicant.calendar.working_days(whole)
  var found = List<Period>(), free_in_a_row = 0
  for i, day in days {
    invariant 0 <= free_in_a_row <= i
    invariant free_in_a_row == i or not is_free(applicant, days[i - free_in_a_row - 1])
    invariant every run in found { is_run(applicant, run, length) }
    invariant every run: Period {
      if is_covered_run(applicant, whole, run, length) and days[..i].has(run.last) {
        found.has(run)
      }
    }

    free_in_a_row = if is_free(applicant, day) { free_in_a_row + 1 } else { 0 }
    if free_in_a_row >= length {
      latest = Period.between(days[i + 1 - length], day)
      proof calendar.working_days_are_in_order(applicant.calendar, whole)
      proof calendar.cost_of_part(applicant.calendar, whole, latest, i + 1 - length, i)
      found.push(latest)
    }

    prove every run: Period {
      if is_covered_run(applicant, whole, run, length) and run.last == day { found.has(run) }
    } by {
      if days.find(run.first) is some(start) {
        calendar.cost_of_part(applicant.calendar, whole, run, start, i)
        prove every k in start..=i { is_free(applicant, days[k]) }
        prove free_in_a_row >= length
      }
    }
  }

  found
}
