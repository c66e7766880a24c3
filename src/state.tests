// These tests break each rule in `State.rules` on purpose. The mutations never do, so nothing else
// would notice if a rule were weakened or removed.

// Returns whether the rules let `user_id` make this edit, starting from a State in which Ann has
// asked for a match, and Di is playing Ed.
fn is_allowed(user_id: Str, role: Int = 0, make_edit: fn(edit State)) -> Bool {
  var before = State {}
  before.waiting.insert("ann", Moment.epoch())
  before.matches.insert("1", match_of("di", "ed"))
  var after = copy before, tx = saved_state.fake_tx(user_id, Moment.epoch(), role)
  make_edit(edit after)
  saved_state.run_rules(before, after, edit tx)
  tx.broken_rule is none  // It's an Error, whose text() is the rule's message, or else its name.
}

fn match_of(one: Text, two: Text) -> Match {
  Match { one, two, pace: :quick, changed_at: Moment.epoch() }
}

test "only a host can set someone else's name" {
  expect is_allowed("ann", current => current.names.put("ann", "Ann"))
  expect not is_allowed("bo", current => current.names.put("ann", "Ann"))
  expect is_allowed("bo", Role.host.rank(), current => current.names.put("ann", "Ann"))
}

test "only I can ask for a match for myself" {
  expect is_allowed("bo", db => db.waiting.put("bo", Moment.epoch()))
  expect not is_allowed("cy", each(0, Role.host.rank()), db => db.waiting.put("bo", Moment.epoch()))
  expect not is_allowed("bo", db => db.waiting.remove("ann"))
  expect is_allowed("bo", Role.host.rank(), db => db.waiting.remove("ann"))
}

test "only a host starts a match, and its players and pace stay" {
  host = Role.host.rank()
  expect is_allowed("cy", host, db => db.matches.put("2", match_of("ann", "bo")))
  expect not is_allowed("ann", db => db.matches.put("2", match_of("ann", "bo")))
  expect not is_allowed("cy", host, db => db.matches.put("1", match_of("di", "cy")))
  expect not is_allowed("cy", host, db => db.matches.put("1", Match {
    ..match_of("di", "ed"),
    pace: :daily,
  }))

  expect not is_allowed("cy", host, db => db.matches.remove("1"))
}
