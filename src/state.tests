// These tests break each rule in `State.rules` on purpose. The mutations never do, so nothing else
// would notice if a rule were weakened or removed. The same works for a rule that you add.

// Returns whether the rules let `user_id` make this edit, starting from a State with one desk.
fn is_allowed(user_id: Str, role: Int = 0, make_edit: fn(edit State)) -> Bool {
  var before = State {}
  before.desks.insert("tax", Desk { name: "Tax" })
  var after = copy before, tx = saved_state.fake_tx(user_id, Moment.epoch(), role)
  make_edit(edit after)
  saved_state.run_rules(before, after, edit tx)
  tx.broken_rule is none  // It's an Error, whose text() is the rule's message, or else its name.
}

test "only a coordinator can set someone else's name" {
  expect is_allowed("ann", current => current.names.put("ann", "Ann"))
  expect not is_allowed("bo", current => current.names.put("ann", "Ann"))
  expect is_allowed("bo", Role.coordinator.rank(), current => current.names.put("ann", "Ann"))
}

test "only a coordinator can change the desks" {
  expect is_allowed("bo", Role.coordinator.rank(), current => current.desks.remove("tax"))
  expect not is_allowed("ann", current => current.desks.remove("tax"))
  expect not is_allowed("ann", current => current.desks.put(each("tax", "new"), Desk { name: "X" }))
}

test "only a coordinator gives a seat, in their own name, and not to themselves" {
  (rank, from_bo) = (Role.coordinator.rank(), Seat { given_by: "bo" })
  expect is_allowed("bo", rank, current => current.seats.put(("tax", "cy"), from_bo))
  expect not is_allowed("bo", current => current.seats.put(("tax", "cy"), from_bo))
  expect not is_allowed("bo", rank, current => current.seats.put(("tax", "bo"), from_bo))
  expect not is_allowed("di", rank, current => current.seats.put(("tax", "cy"), from_bo))
}
