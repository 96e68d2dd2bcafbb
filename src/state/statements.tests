// These break each rule in statements.stet, with the helpers in ../state.tests.

test "a case has at most 10,000 statements" {
  count = each(10_000, 10_001)
  expect broken("cal", office => for i in 3..count { office.say("{i}", "letter", 2025, ["first"]) })
    == unless(count == 10_000, "A case can have at most 10,000 statements.")
}

const new_statement_rule = "a new statement is signed by its author, and has no decisions"

test "a new statement is signed by its author, and has no decisions" {
  (member, how) = (each("cal", "sue"), each(Forgery.all))
  expect broken(member, office => {
    office.say("new", "call", 2026)
    office.edit_statement("new", new => new.report.added = new.report.added.forged(how))
  }) == unless(member == "cal" and how is :honest, new_statement_rule)

  expect broken("cal", office => {
    office.say("new", "call", 2026)
    office.move("new", :accepted, "cal")
  }) == new_statement_rule
}

test "a new statement calls its events by their present titles" {
  (id, other) = each(("letter", "call"), ("call", "letter"))
  versions = (each(0, 1), each(0, 1))
  expect broken("cal", office => {
    office.say("new", id, 2026)
    office.edit_statement("new", new => {
      new.report.when = :within(timing.Near { event: other, days: 1 })
      new.report.event_version = versions.0
      new.report.other_version = versions.1
    })
  }) == unless(versions == if id == "call" { (1, 0) } else { (0, 1) }, new_statement_rule)
}

test "a statement is never reworded or removed" {
  rule = "a statement is never reworded or removed"
  id = each("old", "first", "second")
  expect broken("cal", office => office.edit_statement(id, it => it.report.source = "A call"))
    == rule
  expect broken("sue", office => office.state.statements.remove(("c", id))) == rule
}

test "a statement's events are in its case" {
  rule = "a statement's events are in its case"
  expect broken("cal", office => office.say("new", "visit", 2026)) == rule
  expect broken("cal", office => office.state.events.remove(("c", "letter"))) == rule
}

const consistency_rule = "the accepted statements don't contradict each other"

test "the accepted statements don't contradict each other" {
  expect broken("cal", office => office.say("new", "letter", 2027)) == consistency_rule
  expect broken("sue", office => office.move("second", :accepted, "sue")) == consistency_rule
}

test "a new statement is accepted, or set aside for a chain that contradicts it" {
  rule = "a new statement is accepted, or set aside for a chain that contradicts it"

  // Only "first" is accepted, and it says 2026.
  (year, link) = (each(2026, 2027), each("first", "second", "old", "nothing"))
  expect broken("cal", office => office.say("new", "letter", year, [link]))
    == unless(year == 2027 and link == "first", rule)
  expect broken("cal", office => office.say("new", "call", year, [link])) == rule
}

test "a new statement that fits starts as accepted, with no chain" {
  rule = "a new statement is accepted, or set aside for a chain that contradicts it"
  (status, has_chain) = (each(Status.all), each(true, false))
  expect broken("cal", office => {
    office.say("new", "letter", 2026, if has_chain { ["first"] } else { [] })
    office.edit_statement("new", new => new.status = status)
  }) == unless(status is :accepted and not has_chain, rule)
}

const status_rule = "a statement's status changes only as its changer may"

const ruling_rule = "only a supervisor changes a statement that a supervisor accepted"

test "only its author or a supervisor withdraws a statement, and that's final" {
  (member, id) = (each("cal", "sue", "dee"), each("first", "second"))
  expect broken(member, office => office.move(id, :withdrawn, member)) == match (member, id) {
    ("dee", _) => status_rule
    ("cal", "first") => ruling_rule
    else => "none"
  }

  expect broken(member, office => office.move("first", :set_aside, member)) == status_rule
  status: Status = each(:accepted, :set_aside, :dismissed)
  expect broken(member, office => office.move("old", status, member)) == status_rule
}

test "only a supervisor changes a statement that a supervisor accepted" {
  (member, id) = (each("cal", "sue"), each("first", "unopposed"))
  expect broken_after(
    office => office.say("unopposed", "call", 2026),
    member,
    office => office.move(id, :withdrawn, member),
  ) == unless(member == "sue" or id == "unopposed", ruling_rule)
}

test "only a supervisor settles a conflict" {
  member = each("cal", "sue")
  expect broken(member, office => office.move("second", :dismissed, member))
    == unless(member == "sue", status_rule)
  expect broken(member, office => {
    office.move("first", :withdrawn, member)
    office.move("second", :accepted, member)
  }) == unless(member == "sue", status_rule)

  expect broken("sue", office => office.move("first", :dismissed, "sue")) == status_rule
}

const history_rule = "each change of status is recorded, and no record is altered"

test "a decision is signed by whoever made it" {
  how = each(Forgery.all)
  expect broken("cal", office => {
    office.move("second", :withdrawn, "cal")
    office.edit_statement("second", it => it.decisions[0].made = it.decisions[0].made.forged(how))
  }) == unless(how is :honest, history_rule)

  expect broken("sue", office => office.move("second", :dismissed, "cal")) == history_rule
}

type Tampering = erase_first | erase_last | change_reason | change_status | erase_chain | repeat

test "no record of who settled what is erased or forged, with a withdrawal or without" {
  (tampering, withdraws) = (each(Tampering.all), each(true, false))
  expect broken("sue", office => {
    if withdraws { office.move("first", :withdrawn, "sue") }
    office.edit_statement("first", first => match tampering {
      :erase_first => _ = first.decisions.remove(0)
      :erase_last => _ = first.decisions.pop()
      :change_reason => first.decisions[0].reason = "Another reason"
      :change_status => first.decisions[first.decisions.size - 1].status = :dismissed
      :erase_chain => first.contradicted.clear()
      :repeat => first.decisions.push(first.decisions[0])
    })
  }) == history_rule
}
