// Decides whether someone can have the dates that they want. The planner, the suggestions and
// approval all ask `problems`, so they can't disagree.
import calls
import time { Date }
import ../share/periods { Period }
import ../share/wording
import ./calendar { Calendar }
import ./cover { Roster, Shortfall }
import ./leave { Allowance, Leave }

// Someone who wants leave. `waiting` has the dates of their other requests that await an answer.
pub data Applicant {
  id: Text,
  today: Date,
  allowance: Allowance,
  approved: Leave,
  calendar: Calendar,
  teams: List<Roster>,
  waiting: List<Period> = [],
}

// What some dates would take from one year's allowance, which has `left` days before that.
pub data Charge { year: Int, cost: Int, left: Int }

pub type Problem =
  | in_the_past
  | too_far_ahead(last_year: Int)
  | no_weekdays
  | no_working_day
  | already_off(Period)
  | already_asked(Period)
  | over_allowance(Charge)
  | short(Shortfall)

pub fn problems(applicant: Applicant, period: Period) -> List<Problem> {
  if date_problem(applicant, period) is some(problem) { return [problem] }
  conflicts(applicant, period)
}

// What's found of dates that someone has picked.
pub type Findings = unplannable(Problem) | trimmed(period: Period, problems: List<Problem>)

// Keeps the dates from their first working day to their last, and checks those. The days that are
// dropped may be in another request, so they're dropped first.
pub fn trim_and_check(applicant: Applicant, dates: Period) -> Findings {
  if date_problem(applicant, dates) is some(problem) { return :unplannable(problem) }
  period =
    applicant.calendar.trimmed(dates) else panic("dates with no working day have been refused")
  :trimmed(period, problems(applicant, period))
}

// Approved leave may have no working day left, so that doesn't stop it from being put back.
pub fn problems_putting_back(applicant: Applicant, period: Period) -> List<Problem> {
  if period.first < applicant.today { return [:in_the_past] }
  conflicts(applicant, period)
}

fn conflicts(applicant: Applicant, period: Period) -> List<Problem> {
  short = cover.shortfalls(applicant.teams, applicant.id, applicant.calendar.working_days(period))
    .map(shortfall => Problem.short(shortfall))
  own_problems(applicant, period) + short
}

// This comes before any other check, since the rest go through the days one by one.
pub fn date_problem(applicant: Applicant, period: Period) -> Problem? {
  if period.first < applicant.today { return :in_the_past }
  last_day = periods.plannable(applicant.today).last
  if period.last > last_day { return :too_far_ahead(last_day.year) }
  if period.weekdays().is_empty() { return :no_weekdays }
  if applicant.calendar.cost(period) == 0 { return :no_working_day }
  none
}

// The problems that have nothing to do with anyone else's leave.
pub fn own_problems(applicant: Applicant, period: Period) -> List<Problem> {
  spec is_new = every other in applicant.approved.periods { not other.overlaps(period) }
  spec is_unasked = every other in applicant.waiting { not other.overlaps(period) }
  spec fits = every year in period.years() {
    applicant.approved.cost_in(applicant.calendar, year) + applicant.calendar.cost_in(period, year)
      <= applicant.allowance.days_in(year)
  }

  claim result.is_empty() == (is_new and is_unasked and fits)

  if applicant.approved.periods.first_where(other => other.overlaps(period)) is some(other) {
    return [:already_off(other)]
  }

  if applicant.waiting.first_where(other => other.overlaps(period)) is some(other) {
    return [:already_asked(other)]
  }

  charges(applicant, period)
    .filter(charge => charge.cost > charge.left)
    .map(charge => Problem.over_allowance(charge))
}

pub fn charges(applicant: Applicant, period: Period) -> List<Charge> {
  period.years().map(year => Charge {
    year,
    cost: applicant.calendar.cost_in(period, year),
    left: applicant.allowance.days_in(year) - applicant.approved.cost_in(applicant.calendar, year),
  })
}

pub fn refuse_any(found: [Problem]) {
  if not found.is_empty() {
    fail calls.invalid(found.map(problem => problem.sentence()).join(" "))
  }
}

// Both the employee and the manager read these, so they don't say "you".
pub fn Problem.sentence(self) -> Text {
  match self {
    :in_the_past => "The first day has already passed."
    :too_far_ahead(year) => "Leave can be planned up to the end of {year}."
    :no_weekdays => "That's a weekend, which needs no leave."
    :no_working_day => "There's no working day in those dates, so they need no leave."
    :already_off(other) => "That overlaps the leave approved for {wording.period(other)}."
    :already_asked(other) => "That overlaps the request for {wording.period(other)}."
    :over_allowance(Charge { year, cost, left }) =>
      "That takes {wording.days(cost)} from the {year} allowance, which has {left} left."
    :short(Shortfall { team, minimum, days, fewest }) => {
      when = wording.list(periods.runs(days).map(wording.without_year))
      "{team} would be short on {when}. It needs {minimum}, and would be down to {fewest}."
    }
  }
}
