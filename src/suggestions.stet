// Finds other dates for a request that doesn't pass.
import time
import ../share/periods { Period }
import ./checks { Applicant }
import ./cover

// Returns the nearest earlier and later dates that pass and have as many weekdays. Someone who
// asked for Monday to Friday may not want Wednesday to Tuesday, so it adds the nearest that start
// on the same day of the week. They're in order of distance, and the later one wins a tie.
pub fn nearest(applicant: Applicant, wanted: Period) -> List<Period> {
  claim every period in result { checks.problems(applicant, period).is_empty() }

  if checks.date_problem(applicant.today, wanted) is not none { return [] }

  options = likely_periods(applicant, wanted.cost()).sorted_by(option => distance(wanted, option))
  picks = [
    options.filter(option => option.first < wanted.first),
    options.filter(option => option.first > wanted.first),
    options.filter(option => option.first.weekday() == wanted.first.weekday()),
  ].filter_map(kind => kind.first_where(option => checks.problems(applicant, option).is_empty()))

  options.filter(option => picks.has(option))
}

fn distance(wanted: Period, option: Period) -> (Int, Bool) {
  (time.days_between(wanted.first, option.first).abs(), option.first < wanted.first)
}

// Returns every run of `length` weekdays that looks free. This works out each day's cover just
// once, which the full check would do again for every run that has the day.
fn likely_periods(applicant: Applicant, length: Int) -> List<Period> {
  days = periods.plannable(applicant.today).weekdays()
  var found = List<Period>(), free_in_a_row = 0
  for i, day in days {
    is_free = applicant.teams.all(team => cover.can_spare(team, day, applicant.id))
    free_in_a_row = if is_free { free_in_a_row + 1 } else { 0 }
    if free_in_a_row >= length { found.push(Period.between(days[i + 1 - length], day)) }
  }

  found.filter(period => checks.own_problems(applicant, period).is_empty())
}
