// Compares the server with a plain model of NOTES.md, over New Year. The model shares no code with
// it, and counts days by number. Day 0 is Monday, December 20, 2027.
import calls { Edit, ExportCall, Seen }
import time { Date }
import server/scenarios { TestClient, day, move_clock }
import ../share/periods { Period, on }
import ./account { signed_in }
import ./balances { Grant }
import ./chart
import ./decisions
import ./inbox
import ./main { play }
import ./office { Office, approval, canceling, office }
import ./people { Colleague, newcomer }
import ./request { Status }
import ./requests { Terms }
import ./summaries
import ./teams { add_team }

type Who = ann | bo | cy | di
type Start = Int where 0 <= it <= 14
type Few = Int where 0 <= it <= 7

// A start is a number of days from today, and a request is chosen by counting back from the latest.
type Action =
  | ask(who: Who, start: Start, more_days: Few)
  | book(who: Who, start: Start, more_days: Few)
  | approve(Few)
  | decline(Few)
  | cancel(Few)
  | allow(who: Who, days: Few, later_days: Few)
  | wait(Few)

type Actions = List<Action> where it.size <= 24

data Asked { who: Who, days: List<Int>, status: Status, terms: Terms }

data Model {
  today: Int = 0,
  asked: List<Asked> = [],
  allowances: Map<(Who, Int), Int> = Map(),  // by person and year, if it's been changed
}

fn year_of(number: Int) -> Int {
  if number < 12 { 2027 } else { 2028 }
}

fn date_of(number: Int) -> Date { on(12, 20).plus_days(number) else never }

fn cost(days: [Int], year: Int) -> Int { days.count(it => it % 7 < 5 and year_of(it) == year) }

fn Model.days_off(self, who: Who) -> List<Int> {
  @asked.filter(it => it.who == who and it.status is :approved).flat_map(it => it.days)
}

fn Model.allowance(self, who: Who, year: Int) -> Int {
  @allowances.get((who, year)) else if year == 2027 { 20 } else { 25 }
}

fn Model.can_pay(self, who: Who, days: [Int]) -> Bool {
  [2027, 2028].all(year => {
    cost(days, year) == 0 or cost(@days_off(who) + days, year) <= @allowance(who, year)
  })
}

// Each of the office's teams can spare one person.
fn Model.has_cover(self, who: Who, days: [Int]) -> Bool {
  teams: List<List<Who>> = [[:ann, :bo, :cy], [:ann, :di]]
  mates = teams.filter(team => team.has(who)).flat_map(team => team)
  not mates.any(mate => @days_off(mate).any(it => days.has(it)))
}

// The key holders need one of Bo, Di and Nia, who never accepts her invitation or takes leave.
fn Model.rests_on_nia(self, who: Who, days: [Int]) -> Bool {
  match who {
    :bo => @days_off(:di).any(it => days.has(it))
    :di => @days_off(:bo).any(it => days.has(it))
    else => false
  }
}

fn Model.ask(edit self, client: TestClient, who: Who, start: Int, more_days: Few) {
  first = @today + start
  days = List.filled_by(more_days + 1, i => first + i).filter(it => it % 7 < 5)
  open = @asked.filter(it => it.who == who and it.status is :waiting and it.days[0] >= @today)
  held = @days_off(who) + open.flat_map(it => it.days)

  asking = Server.requests.ask(Period.between(date_of(first), date_of(first + more_days)), true, "")
  if days.is_empty() or days.any(it => held.has(it)) or not @can_pay(who, days) {
    expect client.send(asking) fails e and e.kind is :invalid
  } else {
    @asked.push(Asked { who, days, status: :waiting, terms: client.send(asking) })
  }
}

fn Model.decide(edit self, manager: TestClient, back: Int, status: Status) {
  if @asked.is_empty() { return }
  position = @asked.size - 1 - back % @asked.size
  Asked { who, days, status: was, terms } = copy @asked[position]
  (seen, is_open) = (Terms { ..terms, status: was }, was is :waiting and days[0] >= @today)
  (call, is_allowed) = match status {
    :approved => (approval(seen), is_open and @can_pay(who, days) and @has_cover(who, days))
    :declined => (Server.decisions.decline(Seen.of(seen), ""), is_open)
    else => (canceling(seen), was is :approved and days[0] > @today)
  }

  expect_answer(manager, call, is_allowed)
  if is_allowed { @asked[position].status = status }
}

fn Model.allow(edit self, manager: TestClient, who: Who, id: Str, days: Few, later_days: Few) {
  (year, taken) = (year_of(@today), @days_off(who))
  saved = Grant { year, days: @allowance(who, year), later_days: @allowance(who, year + 1) }
  change = Edit.of(saved, Grant { year, days, later_days })
  is_allowed = cost(taken, year) <= days and cost(taken, year + 1) <= later_days
  expect_answer(manager, Server.balances.set_allowance(id, change), is_allowed)
  if is_allowed {
    @allowances[(who, year)] = days
    for later in year + 1..=2029 { @allowances[(who, later)] = later_days }
  }
}

fn expect_answer<T: Owned>(client: TestClient, call: ExportCall<T>, is_allowed: Bool) {
  reply = client.post_call(call)
  expect if is_allowed { reply.status() == 200 } else { reply.text_at("kind") == "invalid" }
}

// Compares the balances that someone is shown, and their row of the manager's chart.
fn Model.compare(self, manager: TestClient, person: Colleague, who: Who) {
  (year, taken) = (year_of(@today), @days_off(who))
  expect person.client.send(Server.summaries.mine()).years.map(it => it.balance.left)
    == [year, year + 1].map(it => @allowance(who, it) - cost(taken, it))

  shown = manager.send(Server.chart.weeks(none)).chart
  rows = shown.groups.flat_map(group => group.rows)
  row = rows.first_where(it => it.name.lower_ascii() == who.name) else panic("not on the chart")
  expect row.days.map(it => it is :away) == shown.days.map(date => taken.map(date_of).has(date))
}

fn Model.compare_warnings(self, manager: TestClient) {
  waiting = manager.send(Server.inbox.waiting())
  for Asked { who, days, status, terms } in @asked {
    if status is not :waiting or days[0] < @today { continue }
    item = waiting.first_where(it => it.summary.id == terms.id) else panic("not in the inbox")
    is_warned = @can_pay(who, days) and @has_cover(who, days) and @rests_on_nia(who, days)
    expect item.reliances.map(it => "{it.team}: {it.names.join(", ")}")
      == if is_warned { ["Key holders: Nia"] } else { [] }
  }
}

fn act_out(actions: [Action]) {
  play(() => {
    move_clock(day * 294)
    Office { manager: first_session, ann, bo, cy, di } = office()
    _ = add_team(first_session, "Key holders", 1, [bo.id, di.id, newcomer("Nia")])
    var model = Model {}, manager = copy first_session, staff = [ann, bo, cy, di]
    for action in actions {
      match action {
        :ask(who, start, more) => model.ask(staff[Int(who)].client, who, start, more)
        :book(who, start, more) => {
          model.ask(staff[Int(who)].client, who, start, more)
          model.decide(manager, 0, :approved)
        }
        :approve(back) => model.decide(manager, back, :approved)
        :decline(back) => model.decide(manager, back, :declined)
        :cancel(back) => model.decide(manager, back, :canceled)
        :allow(who, days, later) => model.allow(manager, who, staff[Int(who)].id, days, later)
        :wait(days) => {
          move_clock(day * days)
          model.today += days

          // A session lasts only 30 days.
          manager = signed_in("manager")
          for who in Who.all { staff[Int(who)].client = signed_in(who.name) }
        }
      }

      for who in Who.all { model.compare(manager, staff[Int(who)], who) }
      model.compare_warnings(manager)
    }
  })
}

test "the server agrees with a plain model" (actions: Actions) with scenarios {
  set_time_limit(5m)
  act_out(actions)
}

test "the server agrees with the model at the limits of cover, allowance and time" with scenarios {
  act_out([
    :allow(:ann, 3, 2),
    :book(:ann, 9, 6),
    :ask(:ann, 2, 0),
    :book(:di, 14, 0),
    :allow(:ann, 3, 1),
    :wait(7),
    :cancel(1),
    :approve(0),
    :book(:bo, 4, 3),
    :wait(7),
    :cancel(0),
    :allow(:bo, 1, 0),
    :ask(:bo, 2, 0),
  ])
}

test "the server agrees with the model about when cover rests on a newcomer" with scenarios {
  act_out([:ask(:bo, 3, 4), :book(:di, 7, 0), :cancel(0), :book(:di, 4, 0), :allow(:bo, 1, 0)])
}
