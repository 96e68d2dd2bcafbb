// These tests break each rule in `State.rules` on purpose. The routes never do, so nothing else
// would notice if a rule were weakened or removed.

fn stamp(by: Str) -> Stamp { Stamp { by, name: by, at: Moment.epoch() } }

fn put_event(edit state: State, case: Str, id: Str) {
  state.events.put((case, id), Event { title: "An event", added: stamp("cal") })
}

// Case "c", in which Cal has added the events "letter" and "call".
fn sample() -> State {
  var state = State {}
  state.cases.put("c", Case { title: "A case", opened: stamp("cal") })
  for id in ["letter", "call"] { put_event(edit state, "c", id) }
  state
}

// Returns whether the rules let that member make this edit to the sample. Sue is a supervisor.
fn is_allowed(member: Str, make_edit: fn(edit State)) -> Bool {
  role: access.Role = if member == "sue" { :supervisor } else { :caseworker }
  before = sample()
  var after = copy before, tx = saved_state.fake_tx(member, Moment.epoch(), role.rank)
  make_edit(edit after)
  saved_state.run_rules(before, after, edit tx)
  tx.broken_rule is none
}

test "a case is never removed, and an event belongs to one" {
  expect not is_allowed("sue", state => state.cases.remove("c"))
  expect is_allowed("cal", state => put_event(edit state, "c", "visit"))
  expect not is_allowed("cal", state => put_event(edit state, "other", "visit"))
}

test "only its author or a supervisor changes an event" {
  member = each("cal", "sue", "dee")
  expect is_allowed(member, state => state.events.remove(("c", "call"))) == (member != "dee")
}

test "a case has at most 500 events" {
  expect is_allowed("cal", state => for i in 2..500 { put_event(edit state, "c", "{i}") })
  expect not is_allowed("cal", state => for i in 2..501 { put_event(edit state, "c", "{i}") })
}
