// What needs a manager's attention, and the record of every request.
import fields
import time { Date }
import server/backend { Now, Request, Staff, User }
import ../share/periods
import ../share/wording
import ./access { Opened }
import ./calendar
import ./cover { Reliance, Roster }
import ./directory { Directory }
import ./review { Rival }
import ./state { State }
import ./summaries { Stage, Summary }
import ./warnings

// Everyone who wants a week's last place is everyone else's rival, so the inbox names only the
// first few. A request's own screen has them all.
const rivals_named = 3

pub data Item {
  summary: Summary,
  email: Text,
  reliances: List<Reliance> = [],
  rivals: List<Rival> = [],
  more_rivals: Int = 0,
}

export query count(_: Staff, now: Now, db: State) -> Int {
  db.request_rows().all_by(it => it.waiting).from(db.today(now)).count()
}

export query waiting(staff: Staff, now: Now, call: Request) -> List<Item> {
  directory.read_with_rows(
    call,
    (db, people) => items(db, people, User.of_staff(staff), db.today(now)),
  )
}

fn items(db: State, people: Directory, user: User, today: Date) -> List<Item> {
  claim if succeeds {
    every shown in result {
      warnings.are_right(db, people, shown.summary, shown.reliances)
    }
  }

  // Reading requests again for each one that waits would take seconds in a large workplace.
  claim access.open_requests.calls.size <= 1
  claim never uses access.requests_of

  all = access.open_requests(db, user, today)
  covered = all.filter(opened => review.has_cover(db, user, opened, today))
  var by_owner = Map<Text, List<Opened>>()
  for opened in all { by_owner.get_or_insert(opened.owner, []).push(opened) }

  all.map(
    opened => item(db, people, user, today, opened, by_owner.get(opened.owner) else never, covered)
  )
}

// `theirs` are the owner's waiting requests, and `covered` are everyone's that have cover.
fn item(
  db: State,
  people: Directory,
  user: User,
  today: Date,
  opened: Opened,
  theirs: [Opened],
  covered: [Opened],
) -> Item {
  claim if succeeds
      and opened.is_in(db.request_rows().row(opened.id))
      and opened.request.is_open(today) {
    warnings.are_right(db, people, result.summary, result.reliances)
  }

  person = access.standing(db, user, opened.owner, today)
  summary = summaries.summary_of(opened, db.name_of(opened.owner), person, theirs)
  email = people.email_of(opened.owner)
  if not summary.is_ready_to_approve() { return Item { summary, email } }

  reliances = review.reliances(people, person, summary)
  proof warnings.name_each_team(db, people, user, today, opened.owner, opened.request.period)
  clashing = review.clashing(opened, person, covered)
  rivals = clashing[..min(clashing.size, rivals_named)].map(other => Rival(db, other))
  Item { summary, email, reliances, rivals, more_rivals: clashing.size - rivals.size }
}

// Gives a sentence for each team that's short already.
export query gaps(staff: Staff, now: Now, db: State) -> List<Text> {
  today = db.today(now)
  open_days = calendar.open_days(db.all_closures(), periods.plannable(today))
  access.visible_teams(db, User.of_staff(staff), today).filter_map(team => gap(team, open_days))
}

// A team that nobody covers on Fridays is short a hundred times, so only the first few are named.
const stretches_named = 5

// No approval leaves a team short, but a change to it, to a week or to a closure can.
fn gap(team: Roster, open_days: [Date]) -> Text? {
  if team.members.size < team.minimum {
    return "{team.name} is short every day. It needs {team.minimum}, and has only {team.members.size}."
  }

  days = open_days.filter(day => cover.is_short(team, day))
  if days.is_empty() { return none }
  stretches = periods.runs(days)
  named = stretches[..min(stretches.size, stretches_named)].map(wording.period)
  sentence: Text = "{team.name} is short on {wording.list(named)}."
  more = stretches.size - named.size
  if more == 0 { return sentence }
  "{sentence} The same goes for {more.with_noun("more stretch", "more stretches")}."
}

pub data Entry {
  id: Text,
  name: Text,
  email: Text,
  first: Date,
  last: Date,
  cost: Int,
  stage: Stage,
  note: Text,
}

pub Entry is fields.Fields

pub data Record { year: Int, entries: List<Entry> }

// Every request that has a day in the year, which is the current one if none is given.
export query record(staff: Staff, now: Now, call: Request, year: time.Year?) -> Record {
  directory.read_with_rows(
    call,
    (db, people) => record_of(db, people, User.of_staff(staff), db.today(now), year),
  )
}

fn record_of(db: State, people: Directory, user: User, today: Date, year: time.Year?) -> Record {
  shown_year: Int = year else today.year
  entries = db.request_rows().all_with_key(it => it.year, shown_year).keys().map(id => {
    opened = access.any_request(db, user, id)
    saved = opened.request
    Entry {
      id,
      name: db.name_of(opened.owner),
      email: people.email_of(opened.owner),
      first: saved.period.first,
      last: saved.period.last,
      cost: access.whole_calendar(db, user, opened.owner).cost_in(saved.period, shown_year),
      stage: summaries.stage_of(saved, today),
      note: saved.latest_note(),
    }
  })

  Record { year: shown_year, entries }
}
