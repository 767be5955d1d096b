// These tests break each rule in `State.rules` on purpose. The mutations never do, so nothing else
// would notice if a rule were weakened or removed. The same works for a rule that you add.

// Returns whether the rules let `user_id` make this edit.
fn is_allowed(user_id: Str, role: Int = 0, make_edit: fn(edit State)) -> Bool {
  var before = State {}
  before.people.put("ann", Person { name: "Annie" })
  var after = copy before, tx = saved_state.fake_tx(user_id, Moment.epoch(), role)
  make_edit(edit after)
  saved_state.run_rules(before, after, edit tx)
  tx.broken_rule is none  // It's an Error, whose text() is the rule's message, or else its name.
}

test "only a manager can set someone else's name" {
  expect is_allowed("ann", current => current.people.put("ann", Person { name: "Ann" }))
  expect not is_allowed("bo", current => current.people.put("ann", Person { name: "Ann" }))
  expect is_allowed("bo", Role.manager.rank(), current => current.people.put("ann", Person {
    name: "Ann",
  }))
}

test "only a manager can change a team" {
  desk = Team { name: "Front desk", minimum: 1, members: ["ann"] }
  expect is_allowed("bo", Role.manager.rank(), current => current.teams.put("desk", desk))
  expect not is_allowed("ann", current => current.teams.put("desk", desk))
}

test "only a manager can set the time zone" {
  expect not is_allowed("ann", current => { current.time_zone = "Asia/Tokyo" })
}

test "today is the date at the workplace" {
  expect "{State {}.today(Moment.epoch())}" == "1970-01-01"
  expect "{State { time_zone: "America/Denver" }.today(Moment.epoch())}" == "1969-12-31"
}
