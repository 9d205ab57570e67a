// These tests break each rule in `State.rules` on purpose. The routes never do, so nothing else
// would notice if a rule were weakened or removed.

fn audit_of(team: Str, name: Str = "trace") -> Private<Audit> {
  upload = Upload { name, file: attachments.fake_file() }
  Private(team, Audit {
    uploaded_at: Moment.epoch(),
    trace: upload,
    priorities: upload,
    budgets: [],
    format: Format {},
  })
}

fn failure_of(team: Str) -> Private<Outcome> { Private(team, Outcome.failed) }

// Ann and Al are in the red team, and Bo is in the blue one. Red has a queued audit and one that
// has ended.
fn two_teams() -> State {
  var state = State {}
  for (engineer, team) in [("ann", "red"), ("al", "red"), ("bo", "blue")] {
    state.seats.insert(engineer, Seat { team })
  }

  state.audits.insert(("red", "0"), audit_of("red"))
  state.audits.insert(("red", "ended"), audit_of("red"))
  state.outcomes.insert(("red", "ended"), failure_of("red"))
  state
}

fn is_allowed(user_id: Str, make_edit: fn(edit State)) -> Bool {
  before = two_teams()
  var after = copy before, tx = saved_state.fake_tx(user_id, Moment.epoch())
  make_edit(edit after)
  saved_state.run_rules(before, after, edit tx)
  tx.broken_rule is none
}

test "only a teammate takes an engineer's seat away" {
  expect is_allowed(each("ann", "al"), state => state.seats.remove("ann"))
  expect not is_allowed("bo", state => state.seats.remove("ann"))
}

test "joining a team uses up one of its invitations" {
  expect is_allowed("cy", state => state.seats.insert("cy", Seat { team: "green" }))
  expect not is_allowed("cy", state => state.seats.insert("cy", Seat { team: "red" }))
  expect not is_allowed("bo", state => state.seats.put("bo", Seat { team: "red" }))
}

fn invite_to_red(edit state: State, count: Size) {
  invitation = Invitation { team: "red", expires: Moment.epoch() + 1h }
  for code in 0..count {
    state.invitations.insert(sha256.sha256("{code}"), invitation)
  }
}

test "only its engineers invite people to a team, and at most 100 at a time" {
  expect is_allowed("ann", state => invite_to_red(edit state, 100))
  expect not is_allowed("ann", state => invite_to_red(edit state, 101))
  expect not is_allowed("bo", state => invite_to_red(edit state, 1))
}

test "only its team changes a format" {
  expect is_allowed("al", state => state.formats.put("red", Private("red", Format {})))
  expect not is_allowed("bo", state => state.formats.put("red", Private("red", Format {})))
  expect not is_allowed("bo", state => state.formats.put("blue", Private("red", Format {})))
}

test "only its team adds or removes an audit, and nobody edits one" {
  expect is_allowed("al", state => state.audits.remove(("red", "0")))
  expect not is_allowed(each("bo", ""), state => state.audits.remove(("red", "0")))
  expect not is_allowed("bo", state => state.audits.insert(("red", "1"), audit_of("red")))
  expect not is_allowed("bo", state => state.audits.insert(("blue", "1"), audit_of("red")))
  expect not is_allowed("ann", state => state.audits.put(("red", "0"), audit_of("red", "other")))
}

test "only the queue sets an outcome, and it never changes" {
  expect is_allowed("", state => state.outcomes.insert(("red", "0"), failure_of("red")))
  expect not is_allowed("ann", state => state.outcomes.insert(("red", "0"), failure_of("red")))
  expect not is_allowed("", state => state.outcomes.insert(("red", "0"), failure_of("blue")))
  expect not is_allowed("", state => state.outcomes.insert(("red", "1"), failure_of("red")))
  expect not is_allowed(each("", "ann"), state => state.outcomes.remove(("red", "ended")))

  other = Private("red", Outcome.rejected(Rejection { source: :trace, reason: "" }))
  expect not is_allowed("", state => state.outcomes.put(("red", "ended"), other))
}

test "an outcome is deleted with its audit" {
  expect not is_allowed("ann", state => state.audits.remove(("red", "ended")))
}

fn add_audits(edit state: State, count: Size) {
  audit = audit_of("red")
  for id in 1..=count { state.audits.insert(("red", "{id}"), audit) }
}

test "a team keeps at most 1,000 audits" {
  expect is_allowed("ann", state => add_audits(edit state, 998))
  expect not is_allowed("ann", state => add_audits(edit state, 999))
}

fn remove_account(edit state: State, engineer: Str) {
  var tx = saved_state.fake_tx(engineer, Moment.epoch())
  state.remove_member(edit tx, engineer)
}

test "a team's audits go with its last engineer" {
  var state = two_teams()
  for engineer in ["bo", "ann"] { remove_account(edit state, engineer) }
  expect state.audits.size() == 2
  remove_account(edit state, "al")
  expect state.audits.size() == 0 and state.outcomes.size() == 0
}

test "however an engineer leaves, their own team's invitations are withdrawn" {
  var state = two_teams(), tx = saved_state.fake_tx("ann", Moment.epoch())
  invite_to_red(edit state, 2)
  leaver = each("al", "bo")
  if each(true, false) {
    state.start_team(edit tx, leaver)
  } else {
    remove_account(edit state, leaver)
  }

  expect state.invitations.size() == if leaver == "al" { 0 } else { 2 }
}
