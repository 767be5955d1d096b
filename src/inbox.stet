// What needs a manager's attention, and the record of every request.
import fields
import time { Date }
import server/backend { Now, Staff, User }
import ../share/periods
import ../share/wording
import ./access
import ./cover { Roster }
import ./review { Rival }
import ./state { State }
import ./summaries { Stage, Summary }

pub data Item { summary: Summary, rivals: List<Rival> }

export query count(_: Staff, now: Now, db: State) -> Int {
  db.requests.all_by(it => it.waiting).from(db.today(now)).count()
}

export query waiting(staff: Staff, now: Now, db: State) -> List<Item> {
  // Reading requests again for each one that waits would take seconds in a large workplace.
  claim access.open_requests.calls.size <= 1
  claim never uses access.requests_of

  (user, today) = (User.of_staff(staff), db.today(now))
  access.open_requests(db, user, today).map(opened => {
    summary = summaries.summarize(db, user, opened, today)
    rivals = if summary.problems.is_empty() { review.rivals(db, user, opened, today) } else { [] }
    Item { summary, rivals }
  })
}

// Gives a sentence for each team that's short already.
export query gaps(staff: Staff, now: Now, db: State) -> List<Text> {
  today = db.today(now)
  access.visible_teams(db, User.of_staff(staff), today).filter_map(team => gap(team, today))
}

// No approval leaves a team short, but a higher minimum or a lost member can.
fn gap(team: Roster, today: Date) -> Text? {
  if team.members.size < team.minimum {
    return "{team.name} is short every day. It needs {team.minimum}, and has only {team.members.size}."
  }

  days = periods.plannable(today).weekdays().filter(day => cover.is_short(team, day))
  if days.is_empty() { return none }
  "{team.name} is short on {wording.list(periods.runs(days).map(wording.period))}."
}

pub data Entry {
  id: Text,
  name: Text,
  first: Date,
  last: Date,
  cost: Int,
  stage: Stage,
  note: Text,
}

pub Entry is fields.Fields

pub data Record { year: Int, entries: List<Entry> }

// Every request that has a day in the year, which is the current one if none is given.
export query record(staff: Staff, now: Now, db: State, year: time.Year?) -> Record {
  (user, today) = (User.of_staff(staff), db.today(now))
  shown_year: Int = year else today.year
  entries = db.requests.all_with_key(it => it.year, shown_year).keys().map(id => {
    opened = access.any_request(db, user, id)
    saved = opened.request
    Entry {
      id,
      name: db.name_of(opened.owner),
      first: saved.period.first,
      last: saved.period.last,
      cost: saved.period.cost_in(shown_year),
      stage: summaries.stage_of(saved, today),
      note: saved.latest_note(),
    }
  })

  Record { year: shown_year, entries }
}
