// These tests break each rule in `State.rules` on purpose. The routes never do, so nothing else
// would notice if a rule were weakened or removed.
import time
import server/members
import ./timing

// The stored data, and a stamp for each member of staff, by name.
type Office { state: State, stamps: Map<Text, Stamp> }

fn Office.stamp(self, name: Str) -> Stamp { @stamps.get(name) else panic("they're on the staff") }

fn Office.put_event(edit self, case: Str, id: Str) {
  @state.events.put((case, id), Event { title: "An event", added: @stamp("cal") })
}

fn Office.edit_event(edit self, id: Str, make_edit: fn(edit Event)) {
  expect @state.events.update(("c", id), make_edit)
}

fn Office.rename(edit self, id: Str, by: Str = "cal") {
  made = @stamp(by)
  @edit_event(id, event => event = event.renamed("Title {event.version() + 1}", made))
}

// Has Cal say that the event was in that year. It's set aside if there's a chain.
fn Office.say(edit self, id: Str, event: Str, year: time.Year, chain: List<Text> = []) {
  when: Timing = :during(timing.During { period: :year(year) })
  event_version = @state.events.get(("c", event))?.version() else 0
  report = Report { event, when, source: "A letter", added: @stamp("cal"), event_version }
  status: Status = if chain.is_empty() { :accepted } else { :set_aside }
  @state.statements.put(("c", id), Statement { report, status, contradicted: chain })
}

fn Office.edit_statement(edit self, id: Str, make_edit: fn(edit Statement)) {
  expect @state.statements.update(("c", id), make_edit)
}

fn Office.move(edit self, id: Str, status: Status, by: Str) {
  @state.decide("c", id, Decision { status, reason: "A reason", made: @stamp(by) })
}

// Has that member allow 30 days from one event to the other.
fn Office.put_deadline(edit self, id: Str, start: Str, end: Str, by: Str = "cal") {
  (term, added) = (Term { days: 30, count: :rolled }, @stamp(by))
  @state.deadlines.put(("c", id), Deadline {
    title: "Reply",
    source: "A law",
    start,
    end,
    term,
    added,
  })
}

fn Office.edit_deadline(edit self, id: Str, make_edit: fn(edit Deadline)) {
  expect @state.deadlines.update(("c", id), make_edit)
}

fn add_reply(edit office: Office) { office.put_deadline("reply", "letter", "call") }

fn Office.withdraw_reply(edit self, made: Stamp, reason: Remark = "A reason") {
  @edit_deadline("reply", it => it.withdrawal = Withdrawal { reason, made })
}

// In case "c", Cal has added two events and renamed the call. "first" and "second" disagree about
// the letter, and "first" won against "old". Ada, the admin, has invited Eve.
fn sample(edit tx: Tx) -> Office {
  var office = Office { state: State {}, stamps: Map() }
  for name in ["ada", "cal", "dee", "eve", "sue"] {
    member = members.add_account(edit tx, name, members.no_password(), database)
    office.stamps[name] = Stamp { by: member.id, name, at: tx.now }
  }

  members.set_role(
    edit tx,
    office.stamp("ada").by,
    access.Role.admin.rank,
    members.allowed_by_app(),
    database,
  )
  office.state.code_holders.put(office.stamp("eve").by, office.stamp("ada").by)
  office.state.cases.put("c", Case { title: "A case", opened: office.stamp("cal") })
  for id in ["letter", "call"] { office.put_event("c", id) }
  office.rename("call")
  office.say("old", "letter", 2020)
  office.say("first", "letter", 2026, ["old"])
  office.move("old", :withdrawn, "sue")
  office.move("first", :accepted, "sue")
  office.say("second", "letter", 2025, ["first"])
  office
}

// Returns the first rule that the member would break by making this edit to the sample, or "none".
// Sue is a supervisor, and "" is the caller of a public route.
fn broken(member: Str, make_edit: fn(edit Office)) -> Text {
  broken_after(_ => {}, member, make_edit)
}

// The same, once `prepare` has edited the sample with no rules.
fn broken_after(prepare: fn(edit Office), member: Str, make_edit: fn(edit Office)) -> Text {
  role: access.Role = if member == "sue" { :supervisor } else { :caseworker }
  var tx = saved_state.fake_tx("", Moment.epoch(), role.rank)
  var before = sample(edit tx)
  prepare(edit before)
  saved_state.act_as(edit tx, before.stamps.get(member)?.by else "")
  var after = copy before
  make_edit(edit after)
  saved_state.run_rules(before.state, after.state, edit tx)
  tx.broken_rule.map(rule => "{rule.text()}") else "none"
}

fn unless(is_allowed: Bool, rule: Str) -> Text {
  if is_allowed { "none" } else { rule }
}

type Forgery = honest | id | name | time

fn Stamp.forged(self, how: Forgery) -> Stamp {
  match how {
    :honest => self
    :id => Stamp { ..self, by: "" }
    :name => Stamp { ..self, name: "sue" }
    :time => Stamp { ..self, at: @at + 1s }
  }
}

test "a case has at most 10,000 statements" {
  count = each(10_000, 10_001)
  expect broken("cal", office => for i in 3..count { office.say("{i}", "letter", 2025, ["first"]) })
    == unless(count == 10_000, "A case can have at most 10,000 statements.")
}

const new_statement_rule = "a new statement is signed by its author, and has no decisions"

test "a new statement is signed by its author, and has no decisions" {
  (member, how) = (each("cal", "sue"), each(Forgery.all))
  expect broken(member, office => {
    office.say("new", "call", 2026)
    office.edit_statement("new", new => new.report.added = new.report.added.forged(how))
  }) == unless(member == "cal" and how is :honest, new_statement_rule)

  expect broken("cal", office => {
    office.say("new", "call", 2026)
    office.move("new", :accepted, "cal")
  }) == new_statement_rule
}

test "a new statement calls its events by their present titles" {
  (id, other) = each(("letter", "call"), ("call", "letter"))
  versions = (each(0, 1), each(0, 1))
  expect broken("cal", office => {
    office.say("new", id, 2026)
    office.edit_statement("new", new => {
      new.report.when = :within(timing.Near { event: other, days: 1 })
      new.report.event_version = versions.0
      new.report.other_version = versions.1
    })
  }) == unless(versions == if id == "call" { (1, 0) } else { (0, 1) }, new_statement_rule)
}

test "a statement is never reworded or removed" {
  rule = "a statement is never reworded or removed"
  id = each("old", "first", "second")
  expect broken("cal", office => office.edit_statement(id, it => it.report.source = "A call"))
    == rule
  expect broken("sue", office => office.state.statements.remove(("c", id))) == rule
}

test "a statement's events are in its case" {
  rule = "a statement's events are in its case"
  expect broken("cal", office => office.say("new", "visit", 2026)) == rule
  expect broken("cal", office => office.state.events.remove(("c", "letter"))) == rule
}

const consistency_rule = "the accepted statements don't contradict each other"

test "the accepted statements don't contradict each other" {
  expect broken("cal", office => office.say("new", "letter", 2027)) == consistency_rule
  expect broken("sue", office => office.move("second", :accepted, "sue")) == consistency_rule
}

test "a new statement is accepted, or set aside for a chain that contradicts it" {
  rule = "a new statement is accepted, or set aside for a chain that contradicts it"

  // Only "first" is accepted, and it says 2026.
  (year, link) = (each(2026, 2027), each("first", "second", "old", "nothing"))
  expect broken("cal", office => office.say("new", "letter", year, [link]))
    == unless(year == 2027 and link == "first", rule)
  expect broken("cal", office => office.say("new", "call", year, [link])) == rule
}

test "a new statement that fits starts as accepted, with no chain" {
  rule = "a new statement is accepted, or set aside for a chain that contradicts it"
  (status, has_chain) = (each(Status.all), each(true, false))
  expect broken("cal", office => {
    office.say("new", "letter", 2026, if has_chain { ["first"] } else { [] })
    office.edit_statement("new", new => new.status = status)
  }) == unless(status is :accepted and not has_chain, rule)
}

const status_rule = "a statement's status changes only as its changer may"

const ruling_rule = "only a supervisor changes a statement that a supervisor accepted"

test "only its author or a supervisor withdraws a statement, and that's final" {
  (member, id) = (each("cal", "sue", "dee"), each("first", "second"))
  expect broken(member, office => office.move(id, :withdrawn, member)) == match (member, id) {
    ("dee", _) => status_rule
    ("cal", "first") => ruling_rule
    else => "none"
  }

  expect broken(member, office => office.move("first", :set_aside, member)) == status_rule
  status: Status = each(:accepted, :set_aside, :dismissed)
  expect broken(member, office => office.move("old", status, member)) == status_rule
}

test "only a supervisor changes a statement that a supervisor accepted" {
  (member, id) = (each("cal", "sue"), each("first", "unopposed"))
  expect broken_after(
    office => office.say("unopposed", "call", 2026),
    member,
    office => office.move(id, :withdrawn, member),
  ) == unless(member == "sue" or id == "unopposed", ruling_rule)
}

test "only a supervisor settles a conflict" {
  member = each("cal", "sue")
  expect broken(member, office => office.move("second", :dismissed, member))
    == unless(member == "sue", status_rule)
  expect broken(member, office => {
    office.move("first", :withdrawn, member)
    office.move("second", :accepted, member)
  }) == unless(member == "sue", status_rule)

  expect broken("sue", office => office.move("first", :dismissed, "sue")) == status_rule
}

const history_rule = "each change of status is recorded, and no record is altered"

test "a decision is signed by whoever made it" {
  how = each(Forgery.all)
  expect broken("cal", office => {
    office.move("second", :withdrawn, "cal")
    office.edit_statement("second", it => it.decisions[0].made = it.decisions[0].made.forged(how))
  }) == unless(how is :honest, history_rule)

  expect broken("sue", office => office.move("second", :dismissed, "cal")) == history_rule
}

type Tampering = erase_first | erase_last | change_reason | change_status | erase_chain | repeat

test "no record of who settled what is erased or forged, with a withdrawal or without" {
  (tampering, withdraws) = (each(Tampering.all), each(true, false))
  expect broken("sue", office => {
    if withdraws { office.move("first", :withdrawn, "sue") }
    office.edit_statement("first", first => match tampering {
      :erase_first => _ = first.decisions.remove(0)
      :erase_last => _ = first.decisions.pop()
      :change_reason => first.decisions[0].reason = "Another reason"
      :change_status => first.decisions[first.decisions.size - 1].status = :dismissed
      :erase_chain => first.contradicted.clear()
      :repeat => first.decisions.push(first.decisions[0])
    })
  }) == history_rule
}
