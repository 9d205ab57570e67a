// These tests break each rule in `State.rules` on purpose. The routes never do, so nothing else
// would notice if a rule were weakened or removed.

// Ann and Al are in the red team, and Bo is in the blue one.
fn two_teams() -> State {
  var state = State {}
  for (engineer, team) in [("ann", "red"), ("al", "red"), ("bo", "blue")] {
    state.seats.insert(engineer, Seat { team })
  }

  state
}

fn is_allowed(user_id: Str, make_edit: fn(edit State)) -> Bool {
  before = two_teams()
  var after = copy before, tx = saved_state.fake_tx(user_id, Moment.epoch())
  make_edit(edit after)
  saved_state.run_rules(before, after, edit tx)
  tx.broken_rule is none
}

test "an engineer can change only their own seat" {
  expect is_allowed("ann", state => state.seats.remove("ann"))
  expect not is_allowed("bo", state => state.seats.remove("ann"))
}
