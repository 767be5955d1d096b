// What someone is told while they choose dates, before they ask.
import server/backend { Now, User }
import ../share/periods { Period }
import ./access
import ./checks { Applicant, Charge }
import ./state { State }
import ./suggestions

// The dates pass if there are no `problems`. They can be asked for if the only ones are with cover.
pub data Verdict {
  charges: List<Charge>,
  problems: List<Text>,
  may_ask: Bool,
  suggestions: List<Period>?,  // none if they weren't looked for
}

export query try_dates(user: User, now: Now, db: State, dates: Period) -> Verdict {
  verdict(db, access.applicant(db, user, user.id, db.today(now)), dates)
}

pub fn verdict(db: State, applicant: Applicant, dates: Period) -> Verdict {
  if checks.date_problem(applicant.today, dates) is some(problem) {
    return Verdict {
      charges: [],
      problems: [problem.sentence()],
      may_ask: false,
      suggestions: none,
    }
  }

  period = dates.trimmed() else panic("dates with no weekday have been refused")
  problems = checks.problems(db, applicant, period)
  Verdict {
    charges: checks.charges(db, applicant, period),
    problems: problems.map(problem => problem.sentence()),
    may_ask: problems.all(problem => problem is :short(_)),
    suggestions: if problems.is_empty() {
      none
    } else {
      suggestions.nearest(db, applicant, period)
    },
  }
}
