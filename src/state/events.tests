// These break each rule in events.stet, with the helpers in ../state.tests.

test "an event belongs to a case" {
  case = each("c", "other")
  expect broken("cal", office => office.put_event(case, "visit"))
    == unless(case == "c", "an event belongs to a case")
}

test "only its author or a supervisor changes an event" {
  member = each("cal", "sue", "dee")
  expect broken(member, office => office.state.events.remove(("c", "call")))
    == unless(member != "dee", "only its author or a supervisor changes an event")
}

test "an event keeps its author, its former titles and who changed each" {
  rule = "an event keeps its author, its former titles and who changed each"
  id = each("letter", "call")
  expect broken("cal", office => office.rename(id)) == "none"
  expect broken("sue", office => office.rename(id)) == rule
  expect broken("sue", office => office.put_event("c", "visit")) == rule
  expect broken("cal", office => office.edit_event(id, event => event.title = "Other")) == rule
  expect broken("cal", office => {
    office.put_event("c", "visit")
    office.rename("visit")
  }) == rule

  forges_title = each(true, false)
  expect broken("cal", office => {
    office.rename(id)
    office.edit_event(id, event => {
      if forges_title { event.renamings[0].was = "Forged" } else { event.added.name = "dee" }
    })
  }) == rule
}

const sharing_rule =
  "only a supervisor renames an event that someone else's statement or deadline names"

test "only a supervisor renames an event that someone else's statement names" {
  (member, speaker, status) = (each("cal", "sue"), each("cal", "dee", "sue"), each(Status.all))
  events: List<Text> = each(["letter"], ["letter", "call"], ["call", "letter"], ["call"])
  expect broken_after(
    office => {
      office.say("new", events[0], 2026)
      added = office.stamp(speaker)
      office.edit_statement("new", new => {
        new.report.added = added
        new.status = status
        if events is [_, event] { new.report.when = :within(timing.Near { event, days: 1 }) }
      })
    },
    member,
    office => office.rename("letter", member),
  ) == unless(member == "sue" or speaker == "cal" or not events.has("letter"), sharing_rule)
}

test "only a supervisor renames an event that someone else's deadline names" {
  (member, author) = (each("cal", "sue"), each("cal", "dee", "sue"))
  (start, end) = each(("letter", "call"), ("call", "letter"), ("call", "visit"))
  expect broken_after(
    office => office.put_deadline("new", start, end, author),
    member,
    office => office.rename("letter", member),
  ) == unless(member == "sue" or author == "cal" or end == "visit", sharing_rule)
}

test "an event is renamed at most 50 times" {
  count = each(50, 51)
  expect broken_after(
    office => for _ in 1..count { office.rename("letter") },
    "cal",
    office => office.rename("letter"),
  ) == unless(count == 50, "an event is renamed at most 50 times")
}

test "a case has at most 500 events" {
  count = each(500, 501)
  expect broken("cal", office => for i in 2..count { office.put_event("c", "{i}") })
    == unless(count == 500, "A case can have at most 500 events.")
}
