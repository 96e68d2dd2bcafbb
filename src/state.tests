// These tests break each rule in `State.rules` on purpose. The routes never do, so nothing else
// would notice if a rule were weakened or removed.
import time
import ./timing

fn stamp(by: Str) -> Stamp { Stamp { by, name: by, at: Moment.epoch() } }

fn put_event(edit state: State, case: Str, id: Str) {
  state.events.put((case, id), Event { title: "An event", added: stamp("cal") })
}

// Has Cal say that the event was in that year.
fn put_statement(edit state: State, id: Str, event: Str, year: time.Year, status: Status) {
  when: Timing = :during(timing.During { period: :year(year) })
  event_version = state.events.get(("c", event))?.version() else 0
  report = Report { event, when, source: "A letter", added: stamp("cal"), event_version }
  state.statements.put(("c", id), Statement { report, status })
}

// Case "c", in which Cal has added two events, and two statements about the letter that disagree.
// Cal has renamed the call, and Ada has invited Eve.
fn sample() -> State {
  var state = State {}
  state.code_holders.put("eve", "ada")
  state.cases.put("c", Case { title: "A case", opened: stamp("cal") })
  for id in ["letter", "call"] { put_event(edit state, "c", id) }
  rename(edit state, "call")
  put_statement(edit state, "first", "letter", 2026, :accepted)
  put_statement(edit state, "second", "letter", 2025, :set_aside)
  state
}

// Returns whether the rules let that member make this edit to the sample. Sue is a supervisor.
fn is_allowed(member: Str, make_edit: fn(edit State)) -> Bool {
  role: access.Role = if member == "sue" { :supervisor } else { :caseworker }
  before = sample()
  var after = copy before, tx = saved_state.fake_tx(member, Moment.epoch(), role.rank)
  make_edit(edit after)
  saved_state.run_rules(before, after, edit tx)
  tx.broken_rule is none
}

test "a code is held by the admin who asked for it, until it's used" {
  member = each("ada", "sue", "eve")
  expect is_allowed(member, state => state.code_holders.put("dee", "ada")) == (member == "ada")
  expect is_allowed(member, state => state.code_holders.remove("eve")) == (member == "eve")
}

test "a case is never removed, and an event belongs to one" {
  expect not is_allowed("sue", state => state.cases.remove("c"))
  expect is_allowed("cal", state => put_event(edit state, "c", "visit"))
  expect not is_allowed("cal", state => put_event(edit state, "other", "visit"))
}

test "only its author or a supervisor changes an event" {
  member = each("cal", "sue", "dee")
  expect is_allowed(member, state => state.events.remove(("c", "call"))) == (member != "dee")
}

fn edit_event(edit state: State, id: Str, make_edit: fn(edit Event)) {
  expect state.events.update(("c", id), make_edit)
}

fn rename(edit state: State, id: Str, by: Str = "cal") {
  edit_event(edit state, id, event => event = event.renamed("{event.title}, renamed", stamp(by)))
}

test "an event keeps its former titles, and who changed each" {
  id = each("letter", "call")
  expect is_allowed("cal", state => rename(edit state, id))
  expect not is_allowed("sue", state => rename(edit state, id, by: "cal"))
  expect not is_allowed("cal", state => edit_event(edit state, id, event => event.title = "Other"))
  expect not is_allowed("cal", state => {
    rename(edit state, id)
    edit_event(edit state, id, event => event.renamings[0].was = "Forged")
  })

  expect not is_allowed("cal", state => {
    rename(edit state, id)
    edit_event(edit state, id, event => event.added = stamp("dee"))
  })
}

test "a new statement calls its events by their present titles" {
  (id, other) = each(("letter", "call"), ("call", "letter"))
  (event_version, other_version) = (each(0, 1), each(0, 1))
  when: Timing = :within(timing.Near { event: other, days: 1 })
  report = Report {
    event: id,
    when,
    source: "A letter",
    added: stamp("cal"),
    event_version,
    other_version,
  }

  expect is_allowed("cal", state => state.statements.put(("c", "new"), Statement {
    report,
    status: :accepted,
  })) == ((event_version, other_version) == if id == "call" { (1, 0) } else { (0, 1) })
}

test "a case has at most 500 events" {
  expect is_allowed("cal", state => for i in 2..500 { put_event(edit state, "c", "{i}") })
  expect not is_allowed("cal", state => for i in 2..501 { put_event(edit state, "c", "{i}") })
}

test "a case has at most 10,000 statements" {
  count = each(10_000, 10_001)
  expect is_allowed(
    "cal",
    state => for i in 2..count { put_statement(edit state, "{i}", "letter", 2025, :set_aside) },
  ) == (count == 10_000)
}

test "a statement is signed by its author, and never reworded or removed" {
  expect is_allowed("cal", state => put_statement(edit state, "new", "call", 2026, :accepted))
  expect not is_allowed("sue", state => put_statement(edit state, "new", "call", 2026, :accepted))
  expect not is_allowed(
    "cal",
    state => put_statement(edit state, "first", "letter", 2024, :accepted),
  )
  expect not is_allowed("sue", state => state.statements.remove(("c", "second")))
}

test "a statement's events are in its case" {
  expect not is_allowed("cal", state => put_statement(edit state, "new", "visit", 2026, :accepted))
  expect not is_allowed("cal", state => state.events.remove(("c", "letter")))
}

test "the accepted statements don't contradict each other" {
  expect not is_allowed("cal", state => put_statement(edit state, "new", "letter", 2027, :accepted))
}

fn move(edit state: State, id: Str, status: Status) {
  state.decide("c", id, Decision { status, reason: "A reason", made: stamp("cal") })
}

test "only its author or a supervisor withdraws a statement" {
  (member, id) = (each("cal", "sue", "dee"), each("first", "second"))
  expect is_allowed(member, state => move(edit state, id, :withdrawn)) == (member != "dee")
  expect not is_allowed(member, state => move(edit state, "first", :set_aside))
}

test "only a supervisor settles a conflict" {
  member = each("cal", "sue")
  expect is_allowed(member, state => move(edit state, "second", :dismissed)) == (member == "sue")
  expect is_allowed(member, state => {
    move(edit state, "first", :withdrawn)
    move(edit state, "second", :accepted)
  }) == (member == "sue")

  expect not is_allowed("sue", state => move(edit state, "second", :accepted))
  expect not is_allowed("sue", state => move(edit state, "first", :dismissed))
}
