// The wall chart: who is away on each weekday, and how many that leaves in each team.
import time { Date }
import unicode
import server/backend { Now, User }
import ../share/periods { Period }
import ./access { Opened }
import ./calendar { Closure }
import ./cover { Roster, Worker }
import ./state { State }

// `proposed` is the request that's being reviewed. It counts as away, and one that's waiting
// doesn't. Nobody is on leave on a day that's `closed`, or that's `not_worked` in their week.
pub type Presence = present | away | waiting | proposed | not_worked | closed

// A row's `days` and a group's `present` have an item for each of the chart's days.
pub data Row { name: Text, days: List<Presence> }
pub data Group { name: Text, minimum: Int?, present: List<Int?>, rows: List<Row> }

// Only today's teams are known, so a count for an earlier day could be one that never happened.
pub data Chart { today: Date, days: List<Date>, closures: List<Closure>, groups: List<Group> }
  where groups.all(group => group.present.map(it => it is none) == days.map(day => day < today))

// `earlier` and `later` are where the neighboring charts start, if the user may see them.
pub data Weeks { shown: Period, chart: Chart, earlier: Date?, later: Date? }

const weeks_shown = 4
const days_shown = weeks_shown * 7

export query weeks(user: User, now: Now, db: State, start: Date?) -> Weeks {
  today = db.today(now)
  visible = access.visible_days(user, today)
  monday = min(max(start else today, visible.first), visible.last).monday()
  shown = working_weeks(monday, weeks_shown)

  plan = Plan {
    today,
    days: shown.weekdays(),
    closures: closures_in(db, shown),
    waiting: access.open_requests(db, user, today),
  }

  var groups = access.visible_teams(db, user, today).map(team => plan.team_group(team))
  others = access.visible_people_without_team(db, user, today)
  if not others.is_empty() { groups.push(plan.group("In no team", none, others)) }

  Weeks {
    shown,
    chart: Chart { today, days: plan.days, closures: plan.closures, groups },
    earlier: if monday > visible.first { monday.plus_days(-days_shown) } else { none },
    later: if monday.plus_days(days_shown) is some(next) and visible.has(next) {
      next
    } else {
      none
    },
  }
}

// The `teams` of a request's owner, over the whole weeks that it touches, and three at the least.
pub fn around(db: State, user: User, opened: Opened, teams: [Roster], today: Date) -> Chart {
  Period { first, last } = opened.request.period
  weeks_touched = time.days_between(first.monday(), last) / 7 + 1
  shown = working_weeks(first.monday(), max(weeks_touched, 3))
  plan = Plan {
    today,
    days: shown.weekdays(),
    closures: closures_in(db, shown),
    waiting: access.open_requests(db, user, today),
    proposed_id: opened.id,
  }

  groups = teams.map(team => plan.team_group(team))
  Chart { today, days: plan.days, closures: plan.closures, groups }
}

// Runs from a Monday to a Friday.
fn working_weeks(monday: Date, count: Int) -> Period {
  Period.between(monday, monday.plus_days(count * 7 - 3) else monday)
}

fn closures_in(db: State, shown: Period) -> List<Closure> {
  db.all_closures()
    .filter(closure => closure.period.overlaps(shown))
    .sorted_by(closure => closure.period.first)
}

// What to draw. `proposed_id` is one of the `waiting` requests, or "".
data Plan {
  today: Date,
  days: List<Date>,
  closures: List<Closure>,
  waiting: List<Opened>,
  proposed_id: Text = "",
}

fn Plan.team_group(self, team: Roster) -> Group { @group(team.name, team.minimum, team.members) }

fn Plan.group(self, name: Str, minimum: Int?, members: [Worker]) -> Group {
  rows = members.map(member => @row(member)).sorted_by(row => unicode.name_key(row.name))
  present = List.filled_by(@days.size, i => {
    if @days[i] < @today { return none }
    some(Int(rows.count(row => row.days[i] is :present | :waiting)))
  })

  Group { name, minimum, present, rows }
}

fn Plan.row(self, member: Worker) -> Row {
  asked = @waiting.filter(opened => opened.owner == member.id)
  days = @days.map(day => {
    if calendar.is_closed(@closures, day) { return Presence.closed }
    if not member.schedule.works_on(day) { return Presence.not_worked }
    if member.away.has(day) { return Presence.away }
    found = asked.first_where(opened => opened.request.period.has(day)) else return Presence.present
    if found.id == @proposed_id { Presence.proposed } else { Presence.waiting }
  })

  Row { name: member.name, days }
}
