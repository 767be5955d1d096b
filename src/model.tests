// Compares the server with a plain model of NOTES.md, over New Year. The model shares no code with
// it, and counts days by number. Day 0 is Monday, December 20, 2027.
import calls { Edit, ExportCall, Seen }
import time { Date }
import server/scenarios { TestClient, day, move_clock }
import ../share/periods { Period, on }
import ../share/weeks { Week, week_of }
import ./balances { Grant }
import ./chart
import ./closures
import ./decisions
import ./inbox
import ./main { play }
import ./office {
  Colleague, Office, add_team, approval, canceling, newcomer, office, outlook_of, putting_back,
  signed_in,
}
import ./request { Status }
import ./requests { Terms }
import ./review
import ./schedules
import ./summaries

type Who = ann | bo | cy | di
type Start = Int where 0 <= it <= 14
type Few = Int where 0 <= it <= 7

// A start is a number of days from today, and a request or a closure is chosen by counting back
// from the latest.
type Action =
  | ask(who: Who, start: Start, more_days: Few)
  | book(who: Who, start: Start, more_days: Few)
  | approve(Few)
  | decline(Few)
  | cancel(Few)
  | book_and_cancel(who: Who, start: Start, more_days: Few)
  | put_back(back: Few, is_by_owner: Bool)
  | allow(who: Who, days: Few, later_days: Few)
  | close(start: Start, more_days: Few)
  | reopen(Few)
  | end_early(back: Few, days_kept: Few)
  | work(who: Who, start: Start, week: Week)
  | wait(Few)

type Actions = List<Action> where it.size <= 24

// No run of actions reaches this day.
const horizon = 200

// `days` has all of a request's dates, whether or not they're working days.
data Asked { who: Who, days: List<Int>, status: Status, terms: Terms, canceled: Canceled? = none }

data Canceled { day: Int, is_by_owner: Bool, is_turned_down: Bool = false }

data Shut { id: Text, days: List<Int> }

data Model {
  today: Int = 0,
  asked: List<Asked> = [],
  allowances: Map<(Who, Int), Int> = Map(),  // by person and year, if it's been changed
  closures: List<Shut> = [],
  is_in_week: Map<(Who, Int), Bool> = Map(),  // by person and day, if their week has been set
}

fn year_of(number: Int) -> Int {
  if number < 12 { 2027 } else { 2028 }
}

fn date_of(number: Int) -> Date { on(12, 20).plus_days(number) else never }

fn Model.is_closed(self, number: Int) -> Bool { @closures.any(it => it.days.has(number)) }

fn Model.works(self, who: Who, number: Int) -> Bool {
  number % 7 < 5 and not @is_closed(number) and (@is_in_week.get((who, number)) else true)
}

fn Model.cost(self, who: Who, days: [Int], year: Int) -> Int {
  days.count(it => @works(who, it) and year_of(it) == year)
}

fn Model.days_off(self, who: Who) -> List<Int> {
  @asked.filter(it => it.who == who and it.status is :approved).flat_map(it => it.days)
}

fn Model.held_days(self, who: Who) -> List<Int> {
  open = @asked.filter(it => it.who == who and it.status is :waiting and it.days[0] >= @today)
  @days_off(who) + open.flat_map(it => it.days)
}

fn Model.allowance(self, who: Who, year: Int) -> Int {
  @allowances.get((who, year)) else if year == 2027 { 20 } else { 25 }
}

fn Model.can_pay(self, who: Who, days: [Int]) -> Bool {
  [2027, 2028].all(year => {
    @cost(who, days, year) == 0 or @cost(who, @days_off(who) + days, year) <= @allowance(who, year)
  })
}

fn Model.is_paid_for(self) -> Bool {
  Who.all.all(
    who => [2027, 2028].all(year => @cost(who, @days_off(who), year) <= @allowance(who, year))
  )
}

// Whether any of a team would be missing too, on a day that this person would have worked.
fn Model.lacks_another(self, team: [Who], who: Who, days: [Int]) -> Bool {
  team.has(who) and days.any(number => {
    @works(who, number)
      and team.any(mate => not @works(mate, number) or @days_off(mate).has(number))
  })
}

fn Model.passes(self, who: Who, days: [Int]) -> Bool {
  days.any(it => @works(who, it)) and @fits(who, days)
}

// Each of the office's teams can spare one person.
fn Model.fits(self, who: Who, days: [Int]) -> Bool {
  @can_pay(who, days)
    and not @lacks_another([:ann, :bo, :cy], who, days)
    and not @lacks_another([:ann, :di], who, days)
}

// The key holders need one of Bo, Di and Nia, who never accepts her invitation or takes leave.
fn Model.rests_on_nia(self, who: Who, days: [Int]) -> Bool { @lacks_another([:bo, :di], who, days) }

fn Model.ask(edit self, client: TestClient, who: Who, start: Int, more_days: Few) {
  first = @today + start
  wanted = List.filled_by(more_days + 1, i => first + i)
  worked = wanted.filter(it => @works(who, it))
  days = wanted.filter(it => worked.any(a => a <= it) and worked.any(b => it <= b))
  held = @held_days(who)

  asking = Server.requests.ask(Period.between(date_of(first), date_of(first + more_days)), true, "")
  if days.is_empty() or days.any(it => held.has(it)) or not @can_pay(who, days) {
    expect client.send(asking) fails e and e.kind is :invalid
  } else {
    terms = client.send(asking)
    expect terms.period == Period.between(date_of(days[0]), date_of(days[days.size - 1]))
    @asked.push(Asked { who, days, status: :waiting, terms })
  }
}

fn Model.decide(
  edit self,
  client: TestClient,
  back: Int,
  status: Status,
  is_by_owner: Bool = false,
) {
  if @asked.is_empty() { return }
  position = @asked.size - 1 - back % @asked.size
  Asked { who, days, status: was, terms, .. } = copy @asked[position]
  (seen, is_open) = (Terms { ..terms, status: was }, was is :waiting and days[0] >= @today)
  (call, is_allowed) = match status {
    :approved => (approval(seen), is_open and @passes(who, days))
    :declined => (Server.decisions.decline(Seen.of(seen), ""), is_open)
    else => (canceling(seen), was is :approved and days[0] > @today)
  }

  expect_answer(client, call, is_allowed)
  if not is_allowed { return }
  @asked[position].status = status
  if status is not :approved and not is_by_owner { @turn_down(who, days) }
  if status is :canceled {
    @asked[position].canceled = Canceled { day: @today, is_by_owner }
  }
}

fn Model.turn_down(edit self, who: Who, days: [Int]) {
  for edit other in @asked {
    if other.who != who or not other.days.any(it => days.has(it)) { continue }
    if edit other.canceled is some(canceled) { canceled.is_turned_down = true }
  }
}

fn Model.put_back(
  edit self,
  manager: TestClient,
  staff: [Colleague],
  back: Int,
  is_by_owner: Bool,
) {
  if @asked.is_empty() { return }
  position = @asked.size - 1 - back % @asked.size
  Asked { who, days, status, terms, canceled } = copy @asked[position]
  (client, held) = (if is_by_owner { staff[Int(who)].client } else { manager }, @held_days(who))
  is_forbidden = is_by_owner and canceled?.is_by_owner == false
  is_offered = canceled is some(it) and @today - it.day < 7 and not is_forbidden
  shown = if is_by_owner {
    client.send(Server.review.show(terms.id)) else never
  } else {
    client.send(Server.review.show_to_manager(terms.id))
  }

  expect shown.may_put_back == is_offered
  call = putting_back(Terms { ..terms, status })
  if is_forbidden or (is_by_owner and is_offered and canceled?.is_turned_down == true) {
    expect client.send(call) fails e and e.kind is :forbidden
    return
  }

  is_allowed =
    is_offered and days[0] >= @today and not days.any(it => held.has(it)) and @fits(who, days)
  expect_answer(client, call, is_allowed)
  if is_allowed {
    restored = Terms { ..terms, times_put_back: terms.times_put_back + 1 }
    @asked[position] = Asked { who, days, status: :approved, terms: restored }
  }
}

fn Model.allow(edit self, manager: TestClient, who: Who, id: Str, days: Few, later_days: Few) {
  (year, taken) = (year_of(@today), @days_off(who))
  saved = Grant { year, days: @allowance(who, year), later_days: @allowance(who, year + 1) }
  change = Edit.of(saved, Grant { year, days, later_days })
  is_allowed = @cost(who, taken, year) <= days and @cost(who, taken, year + 1) <= later_days
  expect_answer(manager, Server.balances.set_allowance(id, change), is_allowed)
  if is_allowed {
    @allowances[(who, year)] = days
    for later in year + 1..=2029 { @allowances[(who, later)] = later_days }
  }
}

fn Model.close(edit self, manager: TestClient, start: Int, more_days: Few) {
  days = List.filled_by(more_days + 1, i => @today + start + i)
  closing = Server.closures.add("Shut", Period.between(date_of(days[0]), date_of(days[more_days])))
  if days.any(it => it % 7 < 5) and not days.any(it => @is_closed(it)) {
    @closures.push(Shut { id: manager.send(closing), days })
  } else {
    expect_answer(manager, closing, false)
  }
}

fn Model.reopen(edit self, manager: TestClient, back: Int) {
  if @closures.is_empty() { return }
  var changed = copy self
  Shut { id, days } = changed.closures.remove(@closures.size - 1 - back % @closures.size)
  is_allowed = days[0] >= @today and changed.is_paid_for()
  expect_answer(manager, Server.closures.remove(id), is_allowed)
  if is_allowed { @closures = changed.closures }
}

// The new last day is `days_kept` after the day before yesterday.
fn Model.end_early(edit self, manager: TestClient, back: Int, days_kept: Few) {
  if @closures.is_empty() { return }
  (position, last) = (@closures.size - 1 - back % @closures.size, @today - 2 + days_kept)
  Shut { id, days } = copy @closures[position]
  is_offered = days[0] < @today and days.has(@today)
  listed = manager.send(Server.closures.overview()).closures.first_where(it => it.id == id)
  expect listed?.may_end_early == is_offered

  var changed = copy self
  changed.closures[position].days.retain(it => it <= last)
  is_allowed = is_offered and last >= @today - 1 and days.has(last + 1) and changed.is_paid_for()
  expect_answer(manager, Server.closures.end_early(id, date_of(last)), is_allowed)
  if is_allowed { @closures = changed.closures }
}

fn Model.work(edit self, manager: TestClient, who: Who, id: Str, start: Int, week: Week) {
  ticks = [week.monday, week.tuesday, week.wednesday, week.thursday, week.friday, false, false]
  var changed = copy self
  for number in @today + start..horizon { changed.is_in_week[(who, number)] = ticks[number % 7] }
  seen = Seen.of(outlook_of(manager, id))
  expect_answer(
    manager,
    Server.schedules.set_week(seen, date_of(@today + start), week),
    changed.is_paid_for(),
  )
  if changed.is_paid_for() { @is_in_week = changed.is_in_week }
}

fn expect_answer<T: Owned>(client: TestClient, call: ExportCall<T>, is_allowed: Bool) {
  reply = client.post_call(call)
  expect if is_allowed { reply.status() == 200 } else { reply.text_at("kind") == "invalid" }
}

// Compares the balances that someone is shown, and their row of the manager's chart.
fn Model.compare(self, manager: TestClient, person: Colleague, who: Who) {
  (year, taken) = (year_of(@today), @days_off(who))
  expect person.client.send(Server.summaries.mine()).years.map(it => it.balance.left)
    == [year, year + 1].map(it => @allowance(who, it) - @cost(who, taken, it))

  shown = manager.send(Server.chart.weeks(none)).chart
  rows = shown.groups.flat_map(group => group.rows)
  row = rows.first_where(it => it.name.lower_ascii() == who.name) else panic("not on the chart")
  numbers = shown.days.map(date => time.days_between(date_of(0), date))
  expect row.days.map(it => it is :away) == numbers.map(it => taken.has(it) and @works(who, it))
  expect row.days.map(it => it is :closed) == numbers.map(it => @is_closed(it))
  expect row.days.map(it => it is :closed | :not_worked) == numbers.map(it => not @works(who, it))
}

fn Model.compare_warnings(self, manager: TestClient) {
  waiting = manager.send(Server.inbox.waiting())
  for Asked { who, days, status, terms, .. } in @asked {
    if status is not :waiting or days[0] < @today { continue }
    item = waiting.first_where(it => it.summary.id == terms.id) else panic("not in the inbox")
    expect item.summary.problems.is_empty() == @passes(who, days)
    expect item.summary.cost == days.count(it => @works(who, it))
    is_warned = @passes(who, days) and @rests_on_nia(who, days)
    expect item.reliances.map(it => "{it.team}: {it.names.join(", ")}")
      == if is_warned { ["Key holders: Nia"] } else { [] }
  }
}

fn act_out(actions: [Action]) {
  play(() => {
    move_clock(day * 294)
    Office { manager: first_session, ann, bo, cy, di } = office()
    _ = add_team(first_session, "Key holders", 1, [bo.id, di.id, newcomer("Nia")])
    var model = Model {}, manager = copy first_session, staff = [ann, bo, cy, di]
    for action in actions {
      match action {
        :ask(who, start, more) => model.ask(staff[Int(who)].client, who, start, more)
        :book(who, start, more) => {
          model.ask(staff[Int(who)].client, who, start, more)
          model.decide(manager, 0, :approved)
        }
        :approve(back) => model.decide(manager, back, :approved)
        :decline(back) => model.decide(manager, back, :declined)
        :cancel(back) => model.decide(manager, back, :canceled)
        :book_and_cancel(who, start, more) => {
          count = model.asked.size
          model.ask(staff[Int(who)].client, who, start, more)
          if model.asked.size > count {
            model.decide(manager, 0, :approved)
            model.decide(staff[Int(who)].client, 0, :canceled, is_by_owner: true)
          }
        }
        :put_back(back, is_by_owner) => model.put_back(manager, staff, back, is_by_owner)
        :allow(who, days, later) => model.allow(manager, who, staff[Int(who)].id, days, later)
        :close(start, more) => model.close(manager, start, more)
        :reopen(back) => model.reopen(manager, back)
        :end_early(back, days_kept) => model.end_early(manager, back, days_kept)
        :work(who, start, week) => model.work(manager, who, staff[Int(who)].id, start, week)
        :wait(days) => {
          move_clock(day * days)
          model.today += days

          // A session lasts only 30 days.
          manager = signed_in("manager")
          for who in Who.all { staff[Int(who)].client = signed_in(who.name) }
        }
      }

      for who in Who.all { model.compare(manager, staff[Int(who)], who) }
      model.compare_warnings(manager)
    }
  })
}

test "the server agrees with a plain model" (actions: Actions) with scenarios {
  set_time_limit(5m)
  act_out(actions)
}

test "the server agrees with the model at the limits of cover, allowance and time" with scenarios {
  act_out([
    :allow(:ann, 3, 2),
    :book(:ann, 9, 6),
    :ask(:ann, 2, 0),
    :book(:di, 14, 0),
    :allow(:ann, 3, 1),
    :wait(7),
    :cancel(1),
    :approve(0),
    :book(:bo, 4, 3),
    :wait(7),
    :cancel(0),
    :allow(:bo, 1, 0),
    :ask(:bo, 2, 0),
  ])
}

test "the server agrees with the model about when cover rests on a newcomer" with scenarios {
  act_out([:ask(:bo, 3, 4), :book(:di, 7, 0), :cancel(0), :book(:di, 4, 0), :allow(:bo, 1, 0)])
}

test "the server agrees with the model as closures and weeks change under approved leave"
    with scenarios {
  act_out([
    :close(11, 3),
    :work(:ann, 0, week_of("123")),
    :book(:ann, 3, 7),
    :book(:ann, 11, 5),
    :allow(:ann, 3, 2),
    :reopen(0),
    :work(:ann, 7, week_of("1234")),
    :work(:ann, 9, week_of("45")),
    :ask(:bo, 3, 1),
    :work(:di, 4, week_of("1")),
    :close(3, 0),
    :approve(0),
    :wait(7),
    :reopen(0),
    :cancel(1),
    :reopen(1),
    :work(:ann, 0, week_of("12345")),
  ])
}

test "the server agrees with the model about what can be put back" with scenarios {
  act_out([
    :book_and_cancel(:ann, 9, 6),
    :book(:di, 14, 0),
    :put_back(1, true),
    :cancel(0),
    :put_back(0, true),
    :allow(:ann, 3, 1),
    :put_back(1, false),
    :close(14, 0),
    :wait(6),
    :put_back(1, true),
    :wait(1),
    :put_back(0, false),
    :book_and_cancel(:bo, 1, 0),
    :ask(:bo, 1, 0),
    :put_back(1, true),
    :decline(0),
    :wait(2),
    :put_back(1, true),
    :put_back(1, false),
  ])
}

test "the server agrees with the model about a manager's no" with scenarios {
  act_out([
    :book_and_cancel(:ann, 7, 4),
    :book_and_cancel(:ann, 8, 0),
    :book(:ann, 11, 3),
    :cancel(0),
    :put_back(0, false),
    :cancel(0),
    :put_back(2, true),
    :put_back(1, true),
  ])
}

test "the server agrees with the model about ending a closure early" with scenarios {
  act_out([
    :book(:ann, 8, 7),
    :close(7, 7),
    :allow(:ann, 1, 2),
    :end_early(0, 7),
    :wait(7),
    :end_early(0, 3),
    :wait(2),
    :end_early(0, 7),
    :end_early(0, 2),
    :end_early(0, 3),
    :allow(:ann, 3, 2),
    :end_early(0, 0),
    :end_early(0, 1),
    :end_early(0, 1),
  ])
}
