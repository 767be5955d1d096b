// What the server saves, and the rules that it follows. Rows are held in memory, and each change is
// synced to a log on disk before the reply is sent.
import json { Json }
import time { Date }
import tzdata
import unicode
import zone { Zone }
import server/members
import server/private_rows { Private }
import server/saved_state
import server/store
import ../share/weeks { Schedule }
import ./calendar { Calendar, Closure }
import ./leave { Allowance, Leave }
import ./request { Request, RequestIndexes }
import ./roles { Role }
import ./rules
import ./valid
import ./working_days

// A form shows the message that follows each `where`.
pub type UserName = Text
  where not it.is_blank() and it.char_count() <= 100, "Enter a name of up to 100 characters."

pub data Person { name: UserName, has_left: Bool = false }

pub type TeamName = Text
  where not it.is_blank() and it.char_count() <= 60, "Enter a name of up to 60 characters."

pub type Minimum = Int where it >= 1, "At least one person has to be present."

// Someone who was listed twice would count as two people present.
pub type MemberIds = List<Text> where Set.of(it).size == it.size, "List each member only once."

// `minimum` of the `members` have to be present on each weekday that isn't closed.
pub data Team { name: TeamName, minimum: Minimum, members: MemberIds }

// What an email says about a request.
pub data Notice { request_id: Text, sentence: Text }

pub Notice is Json

pub type State {
  pub people: store.Table<Text, Person> = store.Table(),                  // by account id
  pub teams: store.Table<Text, Team> = store.Table(),                     // by id
  pub allowances: store.Table<Text, Private<Allowance>> = store.Table(),  // by account id

  // By id. Even a count of these tells of someone's requests, so other modules read them through
  // `request_rows`, and main.stet says which of them may.
  requests: store.Table<Text, Private<Request>, store.InMemory, RequestIndexes> = store.Table(),

  // By account id. Other modules read this through `leave_of`, and main.stet says which of them
  // may.
  leave: store.Table<Text, Leave> = store.Table(),
  pub time_zone: Text = "UTC",
  pub closures: store.Table<Text, Closure> = store.Table(),  // by id

  // By account id, for those whose week has been set. Other modules read this through
  // `schedule_of`, and main.stet says which of them may.
  schedules: store.Table<Text, Schedule> = store.Table(),

  // Mail that's waiting its turn, by its reader's id and its place in their line. It tells of
  // requests, so main.stet says who may call `take_oldest_notice`.
  held_notices: store.Table<(Text, Int), Notice> = store.Table(),
}

pub State is store.Tables

fn State.zone(self) -> Zone {
  tzdata.load(@time_zone) else panic("only a known zone is saved")
}

// The date at the workplace.
pub fn State.today(self, now: Moment) -> Date { @zone().to_local(now).date }

pub fn State.utc_offset(self, now: Moment) -> Duration { 1s * @zone().offset_at(now).seconds }

pub fn State.name_of(self, person_id: Str) -> Text { @people.get(person_id)?.name else "" }

pub fn State.request_rows(
  self,
) -> read store.Table<Text, Private<Request>, store.InMemory, RequestIndexes> {
  @requests
}

pub fn State.add_request(edit self, id: Str, take row: Private<Request>) {
  @requests.insert(id, row)
}

pub fn State.put_request(edit self, id: Str, take row: Private<Request>) { @requests.put(id, row) }

pub fn State.request_ids_of(self, person_id: Str) -> List<Text> {
  claim every id: Text { result.has(id) == (@requests.row(id)?.owner == person_id) }
  claim result.strictly_sorted((a, b) => a < b)

  @request_rows().all_with_key(it => it.owner, person_id).keys()
}

// The requests that await an answer, with the soonest first.
pub fn State.waiting_ids(self, today: Date) -> List<Text> {
  @request_rows().all_by(it => it.waiting).from(today).keys()
}

pub fn State.leave_of(self, person_id: Str) -> Leave { @leave.get(person_id) else Leave {} }

pub fn State.set_leave(edit self, person_id: Str, approved: Leave) {
  claim identical(@leave_of(person_id), approved)
  claim @has_same_leave_but_for(old self, person_id)

  @leave.put(person_id, approved)
}

pub spec fn State.has_same_leave_but_for(self, before: State, person_id: Str) -> Bool {
  @leave.differs_only_at(before.leave, person_id) and every id: Text {
    id == person_id or identical(@leave_of(id), before.leave_of(id))
  }
}

pub fn State.people_with_leave(self) -> List<Text> { @leave.all().keys() }

// Tests the id of each person whose leave has changed since `before`.
pub fn State.all_leave_changes(self, before: State, rule: fn(Text) -> Bool) -> Bool {
  @leave.all_changes(before.leave, (id, _, _) => rule(id))
}

pub fn State.all_closures(self) -> List<Closure> {
  // The checks and the rules both call this, so only these claims would notice a slip.
  claim every id: Text {
    if @closures.row(id) is some(closure) { result.has(closure) }
  }

  claim every closure in result {
    any id: Text { @closures.row(id) == closure }
  }

  @closures.all().values()
}

pub fn State.schedule_of(self, person_id: Str) -> Schedule {
  @schedules.get(person_id) else Schedule {}
}

pub fn State.set_schedule(edit self, person_id: Str, schedule: Schedule) {
  claim every id: Text {
    identical(@schedule_of(id), if id == person_id { schedule } else { (old self).schedule_of(id) })
  }

  claim @schedules.differs_only_at((old self).schedules, person_id)

  @schedules.put(person_id, schedule)
}

pub fn State.remove_schedule(edit self, person_id: Str) { @schedules.remove(person_id) }

// Tests the id of each person whose weeks have changed since `before`.
pub fn State.all_schedule_changes(self, before: State, rule: fn(Text) -> Bool) -> Bool {
  @schedules.all_changes(before.schedules, (id, _, _) => rule(id))
}

pub fn State.hold_notice(edit self, to_id: Str, take notice: Notice) {
  newest = @held_notices.all().under(to_id).reversed().limit(1).keys()
  place = if newest is [(_, last_place)] { last_place + 1 } else { 0 }
  @held_notices.insert((to_id, place), notice)
}

pub fn State.take_oldest_notice(edit self, to_id: Str) -> Notice? {
  [key] = @held_notices.all().under(to_id).limit(1).keys() else return none
  notice = @held_notices.get(key)
  @held_notices.remove(key)
  notice
}

pub fn State.calendar_of(self, person_id: Str) -> Calendar {
  Calendar { closures: @all_closures(), schedule: @schedule_of(person_id) }
}

pub spec fn State.has_same_calendars(self, before: State) -> Bool {
  identical(@closures, before.closures) and identical(@schedules, before.schedules)
}

pub fn State.teams_of(self, person_id: Str) -> List<Team> {
  // The check and the rule both call this, so only this claim would notice a team left out.
  claim every id: Text {
    if @teams.row(id) is some(team) and team.members.has(person_id) { result.has(team) }
  }

  claim every team in result { team.members.has(person_id) }

  @teams.all().values().filter(team => team.members.has(person_id))
}

pub fn State.works_here(self, person_id: Str) -> Bool { @people.get(person_id)?.has_left == false }

// The ids of everyone who hasn't left, in the order of their names.
pub fn State.current_people(self) -> List<Text> {
  @people.all().keys().filter(id => @works_here(id)).sorted_by(id => unicode.name_key(@name_of(id)))
}

pub fn State.people_without_team(self) -> List<Text> {
  @current_people().filter(id => @teams_of(id).is_empty())
}

pub const database = saved_state.Database<State>.new()

// Users sign in with an email address that they've shown is theirs. Their session is in a cookie.
pub const store_options: saved_state.Options = saved_state.Options {
  members: members.Options {
    token_transport: :cookie,
    names: :confirmed_emails,
    // This lets one manager remove another who has left.
    top_role: Role.manager.rank(),
  },
}

pub State is saved_state.Stored {
  keeps_members = true
  keeps_jobs = true
  staff_role = Role.manager.rank()  // The lowest rank for an export that takes `Staff`.

  // This runs after every change, whichever mutation made it. If a rule is broken, nothing is
  // saved.
  fn rules(before: State, after: State, edit tx: saved_state.Tx) {
    // A new table won't compile until it's listed here, as a reminder to give it a rule.
    State {
      people: _,
      teams: _,
      allowances: _,
      requests: _,
      leave: _,
      time_zone: _,
      closures: _,
      schedules: _,
      held_notices: _,
    } = after

    is_manager = tx.role >= Role.manager.rank()
    actor = rules.Actor { id: tx.user_id, is_manager, now: tx.now, today: before.today(tx.now) }

    kept_setup = tx.keeps_rule(
      "only a manager changes teams, allowances, closures, weeks, other people or the time zone",
      is_manager or rules.is_same_setup(before, after, tx.user_id),
    )
    proved require kept_setup

    kept_paid_for = tx.keeps_rule(
      "no allowance is cut below what's been approved",
      rules.allowances_pay_for_leave(before, after, actor.today),
    )
    proved require kept_paid_for

    kept_past = tx.keeps_rule(
      "no closure or week changes a day that has passed",
      rules.keeps_past_days(before, after, actor.today),
    )
    proved require kept_past

    kept_balances = tx.keeps_rule(
      "no closure or week takes anyone over their allowance",
      rules.calendars_are_paid_for(before, after),
    )
    proved require kept_balances

    kept_steps = tx.keeps_rule(
      "a request takes only the steps that are allowed, each by the right person and in time",
      after.requests.all_changes(
        before.requests,
        (_, was, now) => rules.is_allowed_step(was, now, actor),
      ),
    )
    proved require kept_steps

    kept_refusals = tx.keeps_rule(
      "an employee doesn't get back dates that a manager has since turned down",
      is_manager or rules.keeps_refusals(before, after),
    )
    proved require kept_refusals

    kept_date = tx.keeps_rule(
      "once anyone has asked for leave, the date isn't turned back",
      after.time_zone == before.time_zone
        or before.requests.size() == 0
        or after.today(tx.now) >= actor.today,
    )
    proved require kept_date

    kept_cover = tx.keeps_rule(
      "new leave never takes a team below its minimum",
      rules.keeps_cover(before, after),
    )
    proved require kept_cover

    kept_affordable = tx.keeps_rule(
      "nobody is given more leave than their allowance",
      rules.is_affordable(before, after),
    )
    proved require kept_affordable

    // Only the tests that break a rule on purpose skip its proof.
    if not tx.skips_proof {
      proved require if valid.members_work_here(before) { valid.members_work_here(after) }
      proof valid.kept_by_other_changes(before, after)
      proved require if valid.leave_is_as_approved(before) { valid.leave_is_as_approved(after) }

      // The two rules about closures and weeks look only at the rows that changed. These say what
      // they're for, of everyone and every day.
      proved require working_days.have_same_past(before, after, actor.today)
      proof working_days.paid_for_by_other_changes(before, after)
      proved require every id: Text { working_days.stays_paid_for(before, after, id) }
    }
  }

  // These hold of all the rows, and a new release tests them on the rows that it starts with.
  fn invariants(before: State, after: State, edit checks: saved_state.Checks) {
    checks.guard_rule(
      "someone is away on just the days of their approved requests",
      rules.leave_matches_requests(before, after),
    )
    checks.guard_rule("nobody is charged twice for a day", rules.has_no_overlaps(before, after))
    checks.guard_rule("every member of a team works here", rules.members_work_here(before, after))

    // The proofs in `rules` go from valid rows to valid rows. This gives them their first, at a
    // start, which has no rows `before`.
    checks.guard_rule(
      "the saved rows are valid",
      before.people.size() > 0 or rules.are_all_valid(after),
    )
  }
}

pub proof fn a_new_workplace_is_valid() { claim valid.is_valid(State {}) }
