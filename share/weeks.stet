// Which weekdays someone works, and how that changes over time.
import time { Date }

pub data Week { monday: Bool, tuesday: Bool, wednesday: Bool, thursday: Bool, friday: Bool }
  where monday or tuesday or wednesday or thursday or friday, "Choose at least one day."

pub const full_week = Week {
  monday: true,
  tuesday: true,
  wednesday: true,
  thursday: true,
  friday: true,
}

// Weekdays are numbered as a date's are, from 1 for Monday.
pub const weekdays: List<Int> = [1, 2, 3, 4, 5]

pub fn Week.has(self, weekday: Int) -> Bool {
  match weekday {
    1 => @monday
    2 => @tuesday
    3 => @wednesday
    4 => @thursday
    5 => @friday
    else => false
  }
}

pub data WeekChange { first: Date, week: Week }

// Someone works the `initial` week until the first of the `changes`, which are in order.
pub data Schedule { initial: Week = full_week, changes: List<WeekChange> = [] }

pub fn Schedule.week_on(self, day: Date) -> Week {
  @changes.last_where(change => change.first <= day)?.week else @initial
}

// This takes no account of closures.
pub fn Schedule.works_on(self, day: Date) -> Bool {
  claim if result { time.weekday_of(day) <= 5 }

  @week_on(day).has(day.weekday())
}

pub fn Schedule.changes_before(self, day: Date) -> List<WeekChange> {
  @changes.filter(change => change.first < day)
}

// Replaces whatever was planned from `first` on.
pub fn Schedule.set(edit self, first: Date, week: Week) {
  claim every day: Date {
    @week_on(day) == if day >= first { week } else { (old self).week_on(day) }
  }

  claim @initial == old @initial and every day: Date {
    if day <= first { @changes_before(day) == (old self).changes_before(day) }
  }

  @changes = @changes.filter(change => change.first < first)
  prove every day: Date {
    if day <= first { @changes_before(day) == (old self).changes_before(day) }
  } by {
    if day <= first { filter_twice((old self).changes, first, day) }
  }

  if @week_on(first) != week { @changes.push(WeekChange { first, week }) }
}

// The same weeks from `first` on, with no trace of those before.
pub fn Schedule.since(self, first: Date) -> Schedule {
  claim every day: Date { result.week_on(day) == @week_on(max(day, first)) }

  in_force = @changes.find_last_where(change => change.first <= first) else return self
  Schedule { initial: @changes[in_force].week, changes: @changes[in_force + 1..] }
}

proof fn filter_twice(changes: [WeekChange], later: Date, earlier: Date) {
  require earlier <= later
  claim changes.filter(it => it.first < later).filter(it => it.first < earlier)
    == changes.filter(it => it.first < earlier)

  if changes.size > 0 { filter_twice(changes[..changes.size - 1], later, earlier) }
}
