// These tests break each rule on purpose. The mutations never do, so nothing else would notice if
// one were weakened or removed.
import ../share/periods { Period, march, new_year, on }
import ../share/weeks { schedule_of, week_of }
import ./request { Status, Step }

const five_days = Allowance { year: 2027, days: 5, later_days: 2 }

fn shut(period: Period) -> Closure { Closure { name: "Shut", period } }

pub fn empty_state() -> State { State {} }

// It's March 2, and the desk needs Ann or Bo. Ann's leave began today, and she has more to come.
// Cy is in no team, and his leave fits his allowance only because April 9 is closed. Di's
// fits because she works only on Mondays.
fn sample() -> State {
  var db = State {}
  for id in ["ann", "bo", "cy", "di"] {
    db.people.put(id, Person { name: "Someone" })
    db.allowances.put(id, Private(id, five_days))
  }

  db.teams.put("desk", Team { name: "Desk", minimum: 1, members: ["ann", "bo"] })
  db.closures.put("past", shut(march(1, 1)))
  db.closures.put("april", shut(Period.between(on(4, 9), on(4, 9))))
  force(edit db, "spans", "cy", Period.between(on(4, 5), on(4, 12)), :approved)
  db.set_schedule("di", schedule_of([(1, "1")]))
  force(edit db, "mondays", "di", march(8, 17), :approved)
  force(edit db, "begun", "ann", march(2, 2), :approved)
  force(edit db, "future", "ann", march(8, 9), :approved)
  force(edit db, "fits", "bo", march(15, 19), :waiting)
  force(edit db, "clashes", "bo", march(9, 10), :waiting)
  force(edit db, "too long", "bo", march(22, 29), :waiting)
  force(edit db, "too long next year", "bo", new_year, :waiting)
  force(edit db, "expired", "bo", march(1, 1), :waiting)
  force(edit db, "repeats", "ann", march(9, 10), :waiting)
  add_canceled(edit db, "by di", march(2, 3), ["manager", "di"])
  add_canceled(edit db, "by a manager", march(4, 5), ["di", "manager"])
  add_canceled(edit db, "by ann", march(4, 5), ["ann"])
  add_canceled(edit db, "too late", march(2, 3), ["di"], ago: 168h)
  add_canceled(edit db, "passed", march(1, 3), ["di"])
  db
}

// Saves a request of Di's that each of these people has canceled in turn.
fn add_canceled(edit db: State, id: Str, period: Period, by: [Str], ago: Duration = 167h) {
  at = on(3, 2).start_of_day() - ago
  steps = by.map(name => Step { status: :canceled, by: name, at, note: "" })
  db.requests.put(id, Private("di", Request { period, status: :canceled, steps }))
}

// Saves a request, and the leave that goes with it, with none of the mutations' checks.
fn force(edit db: State, id: Str, owner: Str, period: Period, status: Status) {
  db.requests.put(id, Private(owner, Request { period, status }))
  var approved = db.leave_of(owner)
  if status is :approved { approved.add(period) }
  if status is :canceled { approved.remove(period) }
  db.leave.put(owner, approved)
}

// Returns the name of the rule that this edit breaks, or "".
fn broken_by(user_id: Str, make_edit: fn(edit State)) -> Text {
  broken_from(sample(), user_id, make_edit)
}

fn broken_from(before: State, user_id: Str, make_edit: fn(edit State)) -> Text {
  role = if user_id == "manager" { Role.manager } else { Role.employee }
  var after = copy before, tx = saved_state.fake_tx(user_id, on(3, 2).start_of_day(), role.rank())
  make_edit(edit after)
  saved_state.run_rules(before, after, edit tx)
  if tx.broken_rule is some(broken) { "{broken.text()}" } else { "" }
}

fn broken_by_step(user_id: Str, id: Str, status: Status) -> Text {
  stored = sample().requests.get(id) else never
  saved = stored.read(private_rows.read_as(stored.owner)) else never
  broken_by(user_id, db => force(edit db, id, stored.owner, saved.period, status))
}

const wrong_step = "a request takes only the steps"

test "an employee changes nothing of the setup but their own name" {
  expect broken_by("cy", db => db.people.put("cy", Person { name: "Cy" })) == ""
  part = each("name", "leaving", "team", "allowance", "closure", "week", "zone")
  user_id = each("cy", "manager")
  broken = broken_by(user_id, db => match part {
    "name" => db.people.put("bo", Person { name: "Bo" })
    "leaving" => db.people.put("cy", Person { name: "Cy", has_left: true })
    "team" => db.teams.remove("desk")
    "allowance" => db.allowances.put("cy", Private("cy", Allowance { ..five_days, days: 99 }))
    "closure" => db.closures.put("new", shut(march(4, 4)))
    "week" => db.set_schedule("cy", schedule_of([(4, "123")]))
    else => { db.time_zone = "Asia/Tokyo" }
  })

  expect if user_id == "manager" { broken == "" } else { broken.contains("only a manager") }
}

test "no allowance is cut below what's been approved" {
  cut = Private("ann", Allowance { ..five_days, year: each(2027, 2028), days: 2 })
  expect broken_by("manager", db => db.allowances.put("ann", cut)).contains("no allowance is cut")
  expect broken_by("manager", db => db.allowances.remove("ann")).contains("no allowance is cut")
  expect broken_by("manager", db => db.allowances.remove("bo")) == ""
}

test "no closure is added, moved or removed once its first day has passed" {
  (id, first) = each(("new", 1), ("april", 1), ("past", 2))
  expect broken_by("manager", db => db.closures.put(id, shut(march(first, 3))))
    .contains("has passed")
  expect broken_by("manager", db => db.closures.remove("past")).contains("has passed")
  expect broken_by("manager", db => db.closures.put("new", shut(march(2, 3)))) == ""
}

test "a closure that has begun only ends sooner, and keeps its name and the days that have passed" {
  var before = sample()
  before.closures.put("past", shut(Period.between(on(2, 25), on(3, 5))))
  (name, first, last, is_allowed) = each(
    ("Shut", on(2, 25), on(3, 1), true),
    ("Shut", on(2, 25), on(2, 28), false),
    ("Shut", on(2, 25), on(3, 8), false),
    ("Shut", on(2, 26), on(3, 1), false),
    ("Snow", on(2, 25), on(3, 1), false),
  )
  changed = Closure { name, period: Period { first, last } }
  broken = broken_from(before, "manager", db => db.closures.put("past", changed))
  expect if is_allowed { broken == "" } else { broken.contains("has passed") }
}

test "no closure is removed or moved if that takes someone over their allowance" {
  expect broken_by("manager", db => db.closures.remove("april")).contains("over their allowance")
  expect broken_by("manager", db => db.closures.put("april", shut(march(4, 4))))
    .contains("over their allowance")
}

test "no week is changed for a day that has passed" {
  backdated = each(schedule_of([(1, "123")]), Schedule { initial: week_of("123") })
  expect broken_by("manager", db => db.set_schedule("bo", backdated)).contains("has passed")
  expect broken_by("manager", db => db.remove_schedule("di")).contains("has passed")
  expect broken_by("manager", db => db.set_schedule("bo", schedule_of([(2, "123")]))) == ""
}

test "no week takes someone over their allowance" {
  expect broken_by("manager", db => db.set_schedule("di", schedule_of([(1, "1"), (9, "123")])))
    .contains("over their allowance")
  expect broken_by("manager", db => db.set_schedule("di", schedule_of([(1, "1"), (9, "125")])))
    == ""
}

test "someone who doesn't work on a day isn't cover for it, and needs none" {
  expect broken_by("manager", db => {
    db.set_schedule("ann", schedule_of([(2, "1345")]))
    force(edit db, "fits", "bo", march(15, 19), :approved)
  }).contains("below its minimum")

  expect broken_by("manager", db => {
    db.set_schedule("bo", schedule_of([(2, "1345")]))
    force(edit db, "clashes", "bo", march(9, 10), :approved)
  }) == ""
}

test "a manager approves only leave that has cover, is affordable and isn't charged already" {
  expect broken_by_step("manager", "fits", :approved) == ""
  expect broken_by_step("manager", "clashes", :approved).contains("below its minimum")
  expect broken_by_step("manager", each("too long", "too long next year"), :approved)
    .contains("more leave than")
  expect broken_by_step("manager", "repeats", :approved).contains("charged twice")
}

test "only a manager approves or declines, and only the owner withdraws" {
  expect broken_by_step("bo", "fits", each(:approved, :declined)).contains(wrong_step)
  expect broken_by_step(each("ann", "manager"), "fits", :withdrawn).contains(wrong_step)
  expect broken_by_step("bo", "fits", :withdrawn) == ""
}

test "nobody makes or moves a request in someone else's name" {
  id = each("new", "fits")
  expect broken_by("bo", db => force(edit db, id, "bo", march(4, 4), :waiting)) == ""
  expect broken_by("manager", db => force(edit db, id, "bo", march(4, 4), :waiting))
    .contains(wrong_step)
  expect broken_by("ann", db => force(edit db, "fits", "ann", march(4, 4), :waiting))
    .contains(wrong_step)
}

test "a request isn't removed, or approved for other dates than it asked for" {
  expect broken_by("bo", db => db.requests.remove("fits")).contains(wrong_step)
  expect broken_by("manager", db => force(edit db, "fits", "bo", march(4, 4), :approved))
    .contains(wrong_step)
}

test "the past stays as it was, and only its owner or a manager cancels future leave" {
  expect broken_by_step("manager", "expired", :approved).contains(wrong_step)
  expect broken_by_step("manager", "begun", :canceled).contains(wrong_step)
  expect broken_by_step("bo", "future", :canceled).contains(wrong_step)
  expect broken_by_step(each("ann", "manager"), "future", :canceled) == ""
}

test "leave is put back only by a manager, or by its owner if they were the last to cancel it" {
  expect broken_by_step(each("di", "manager"), "by di", :approved) == ""
  expect broken_by_step("manager", "by a manager", :approved) == ""
  expect broken_by_step("di", "by a manager", :approved).contains(wrong_step)
  expect broken_by_step("ann", each("by di", "by ann"), :approved).contains(wrong_step)
}

test "leave is put back only in time, and with the dates that it had" {
  user_id = each("di", "manager")
  expect broken_by_step(user_id, each("too late", "passed"), :approved).contains(wrong_step)
  expect broken_by(user_id, db => force(edit db, "by di", "di", march(2, 4), :approved))
    .contains(wrong_step)
  expect broken_by_step(user_id, "by di", :waiting).contains(wrong_step)
}

// Returns the rule that's broken if this user puts back Di's March 2–3, which she canceled 167
// hours ago, when another request has taken this step.
fn broken_after(user_id: Str, owner: Str, period: Period, step: Step) -> Text {
  var before = sample()
  before.requests.put("other", Private(owner, Request {
    period,
    status: step.status,
    steps: [step],
  }))

  broken_from(before, user_id, db => force(edit db, "by di", "di", march(2, 3), :approved))
}

test "only a manager puts back dates that a manager has declined or canceled since" {
  at = on(3, 2).start_of_day() - 167h + each(0s, 1h)
  no = Step { status: each(:declined, :canceled), by: "manager", at, note: "" }
  expect broken_after("di", "di", march(3, 4), no).contains("since turned down")
  expect broken_after("manager", "di", march(3, 4), no) == ""
  expect broken_after("di", "di", march(4, 4), no) == ""
  expect broken_after("di", "bo", march(3, 4), no) == ""
  expect broken_after("di", "di", march(3, 4), Step { ..no, at: at - 2h }) == ""
  expect broken_after("di", "di", march(3, 4), Step { ..no, status: :canceled, by: "di" }) == ""
}

test "a team doesn't count someone who has left, was removed or never existed" {
  way = each("left", "removed", "unknown")
  broken = broken_by("manager", db => match way {
    "left" => db.people.put("bo", Person { name: "Bo", has_left: true })
    "removed" => db.people.remove("bo")
    else => db.teams.put("keys", Team { name: "Keys", minimum: 1, members: ["bo", "ghost"] })
  })

  expect broken.contains("every member of a team works here")
}

test "the date isn't turned back" {
  expect broken_by("manager", db => { db.time_zone = "America/Denver" }).contains("turned back")
}

test "someone is away on just the days of their approved requests" {
  unasked = Leave { periods: [march(4, 4)] }
  expect broken_by("bo", db => db.leave.put("bo", unasked)).contains("just the days")
  expect broken_by("ann", db => db.leave.remove("ann")).contains("just the days")

  unrefunded = Private("ann", Request { period: march(8, 9), status: :canceled })
  expect broken_by("ann", db => db.requests.put("future", unrefunded)).contains("just the days")
}

test "the same leave doesn't stand for two approved requests" {
  twin = Private("ann", Request { period: march(8, 9), status: :approved })
  before = sample()
  var after = copy before
  after.requests.put("twin", twin)
  expect rules.are_all_valid(before) and not rules.are_all_valid(after)
  expect not rules.leave_matches_requests(before, after)
}

test "today is the date at the workplace" {
  expect "{State {}.today(Moment.epoch())}" == "1970-01-01"
  expect "{State { time_zone: "America/Denver" }.today(Moment.epoch())}" == "1969-12-31"
}
