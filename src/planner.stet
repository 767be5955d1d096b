// What someone is told while they choose dates, before they ask.
import time { Date }
import server/backend { Now, User }
import ../share/periods { Period }
import ./access
import ./calendar { Calendar, Closure }
import ./checks { Applicant, Charge }
import ./cover
import ./state { State }
import ./suggestions

// The dates pass if there are no `problems`. They can be asked for if the only ones are with cover.
pub data Verdict {
  charges: List<Charge>,
  problems: List<Text>,
  may_ask: Bool,
  suggestions: List<Period>?,  // none if they weren't looked for
}

export query try_dates(user: User, now: Now, db: State, dates: Period) -> Verdict {
  verdict(access.applicant(db, user, user.id, db.today(now)), dates)
}

pub fn verdict(applicant: Applicant, dates: Period) -> Verdict {
  match checks.trim_and_check(applicant, dates) {
    :unplannable(problem) => Verdict {
      charges: [],
      problems: [problem.sentence()],
      may_ask: false,
      suggestions: none,
    }
    :trimmed(period, problems) => Verdict {
      charges: checks.charges(applicant, period),
      problems: problems.map(problem => problem.sentence()),
      may_ask: problems.all(problem => problem is :short(_)),
      suggestions: if problems.is_empty() { none } else { suggestions.nearest(applicant, period) },
    }
  }
}

// Why a day isn't free to ask for. `needed` names the teams that can't spare the person.
pub type Mark = closed(Closure) | not_worked | away | waiting | needed(teams: List<Text>)

pub data MarkedDay { day: Date, mark: Mark }

export query marked_days(user: User, now: Now, db: State, shown: Period) -> List<MarkedDay> {
  applicant = access.applicant(db, user, user.id, db.today(now))
  periods.plannable(applicant.today)
    .weekdays()
    .filter(day => shown.has(day))
    .filter_map(day => MarkedDay { day, mark: try mark_for(applicant, day) })
}

fn mark_for(applicant: Applicant, day: Date) -> Mark? {
  Calendar { closures, schedule } = applicant.calendar
  if closures.first_where(it => it.period.has(day)) is some(closure) { return :closed(closure) }
  if not schedule.works_on(day) { return :not_worked }
  if applicant.approved.has(day) { return :away }
  if applicant.waiting.any(period => period.has(day)) { return :waiting }
  short = cover.shortfalls(applicant.teams, applicant.id, [day])
  if short.is_empty() { none } else { :needed(short.map(shortfall => shortfall.team)) }
}
