// These tests break each rule in `State.rules` on purpose. The routes never do, so nothing else
// would notice if a rule were weakened or removed.
import time
import server/members
import ./timing

// The stored data, and a stamp for each member of staff, by name.
type Office { state: State, stamps: Map<Text, Stamp> }

fn Office.stamp(self, name: Str) -> Stamp { @stamps.get(name) else panic("they're on the staff") }

fn Office.put_event(edit self, case: Str, id: Str) {
  @state.events.put((case, id), Event { title: "An event", added: @stamp("cal") })
}

fn Office.edit_event(edit self, id: Str, make_edit: fn(edit Event)) {
  expect @state.events.update(("c", id), make_edit)
}

fn Office.rename(edit self, id: Str, by: Str = "cal") {
  made = @stamp(by)
  @edit_event(id, event => event = event.renamed("Title {event.version() + 1}", made))
}

// Has Cal say that the event was in that year. It's set aside if there's a chain.
fn Office.say(edit self, id: Str, event: Str, year: time.Year, chain: List<Text> = []) {
  when: Timing = :during(timing.During { period: :year(year) })
  event_version = @state.events.get(("c", event))?.version() else 0
  report = Report { event, when, source: "A letter", added: @stamp("cal"), event_version }
  status: Status = if chain.is_empty() { :accepted } else { :set_aside }
  @state.statements.put(("c", id), Statement { report, status, contradicted: chain })
}

fn Office.edit_statement(edit self, id: Str, make_edit: fn(edit Statement)) {
  expect @state.statements.update(("c", id), make_edit)
}

fn Office.move(edit self, id: Str, status: Status, by: Str) {
  @state.decide("c", id, Decision { status, reason: "A reason", made: @stamp(by) })
}

// Has that member allow 30 days from one event to the other.
fn Office.put_deadline(edit self, id: Str, start: Str, end: Str, by: Str = "cal") {
  (term, added) = (Term { days: 30, count: :rolled }, @stamp(by))
  @state.deadlines.put(("c", id), Deadline {
    title: "Reply",
    source: "A law",
    start,
    end,
    term,
    added,
  })
}

fn Office.edit_deadline(edit self, id: Str, make_edit: fn(edit Deadline)) {
  expect @state.deadlines.update(("c", id), make_edit)
}

fn add_reply(edit office: Office) { office.put_deadline("reply", "letter", "call") }

fn Office.withdraw_reply(edit self, made: Stamp, reason: Remark = "A reason") {
  @edit_deadline("reply", it => it.withdrawal = Withdrawal { reason, made })
}

// In case "c", Cal has added two events and renamed the call. "first" and "second" disagree about
// the letter, and "first" won against "old". Ada, the admin, has invited Eve.
fn sample(edit tx: Tx) -> Office {
  var office = Office { state: State {}, stamps: Map() }
  for name in ["ada", "cal", "dee", "eve", "sue"] {
    member = members.add_account(edit tx, name, members.no_password(), database)
    office.stamps[name] = Stamp { by: member.id, name, at: tx.now }
  }

  members.set_role(
    edit tx,
    office.stamp("ada").by,
    access.Role.admin.rank,
    members.allowed_by_app(),
    database,
  )
  office.state.code_holders.put(office.stamp("eve").by, office.stamp("ada").by)
  office.state.cases.put("c", Case { title: "A case", opened: office.stamp("cal") })
  for id in ["letter", "call"] { office.put_event("c", id) }
  office.rename("call")
  office.say("old", "letter", 2020)
  office.say("first", "letter", 2026, ["old"])
  office.move("old", :withdrawn, "sue")
  office.move("first", :accepted, "sue")
  office.say("second", "letter", 2025, ["first"])
  office
}

// Returns the first rule that the member would break by making this edit to the sample, or "none".
// Sue is a supervisor, and "" is the caller of a public route.
fn broken(member: Str, make_edit: fn(edit Office)) -> Text {
  broken_after(_ => {}, member, make_edit)
}

// The same, once `prepare` has edited the sample with no rules.
fn broken_after(prepare: fn(edit Office), member: Str, make_edit: fn(edit Office)) -> Text {
  role: access.Role = if member == "sue" { :supervisor } else { :caseworker }
  var tx = saved_state.fake_tx("", Moment.epoch(), role.rank)
  var before = sample(edit tx)
  prepare(edit before)
  saved_state.act_as(edit tx, before.stamps.get(member)?.by else "")
  var after = copy before
  make_edit(edit after)
  saved_state.run_rules(before.state, after.state, edit tx)
  tx.broken_rule.map(rule => "{rule.text()}") else "none"
}

fn unless(is_allowed: Bool, rule: Str) -> Text {
  if is_allowed { "none" } else { rule }
}

type Forgery = honest | id | name | time

fn Stamp.forged(self, how: Forgery) -> Stamp {
  match how {
    :honest => self
    :id => Stamp { ..self, by: "" }
    :name => Stamp { ..self, name: "sue" }
    :time => Stamp { ..self, at: @at + 1s }
  }
}
