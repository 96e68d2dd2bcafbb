// These break each rule in deadlines.stet, with the helpers in ../state.tests.

import time

test "a case has at most 200 deadlines" {
  count = each(200, 201)
  expect broken("cal", office => for i in 0..count { office.put_deadline("{i}", "letter", "call") })
    == unless(count == 200, "A case can have at most 200 deadlines.")
}

const deadline_rule = "a deadline is signed by its author, and never reworded or removed"

test "a new deadline is signed by its author" {
  (member, how) = (each("cal", "sue"), each(Forgery.all))
  expect broken(member, office => {
    office.put_deadline("new", "letter", "call")
    office.edit_deadline("new", new => new.added = new.added.forged(how))
  }) == unless(member == "cal" and how is :honest, deadline_rule)
}

type Rewording = title | source | events | days | count | holidays | author

fn Deadline.reword(edit self, how: Rewording) {
  match how {
    :title => @title = "Appeal"
    :source => @source = "Another law"
    :events => swap(edit @start, edit @end)
    :days => @term = Term { ..@term, days: 31 }
    :count => @term = Term { ..@term, count: :business }
    :holidays => @term = Term { ..@term, holidays: [time.Date.from_day_number(0)] }
    :author => @added.name = "dee"
  }
}

test "a deadline is never reworded or removed, with a withdrawal or without" {
  (member, how, withdraws) = (each("cal", "sue"), each(Rewording.all), each(true, false))
  expect broken_after(add_reply, member, office => {
    if withdraws { office.withdraw_reply(office.stamp(member)) }
    office.edit_deadline("reply", it => it.reword(how))
  }) == deadline_rule

  expect broken_after(add_reply, member, office => office.state.deadlines.remove(("c", "reply")))
    == deadline_rule
}

test "only its author or a supervisor withdraws a deadline, which is signed and final" {
  rule = "only its author or a supervisor withdraws a deadline, which is signed and final"
  (member, how) = (each("cal", "sue", "dee"), each(Forgery.all))
  expect broken_after(
    add_reply,
    member,
    office => office.withdraw_reply(office.stamp(member).forged(how)),
  ) == unless(member != "dee" and (how is :honest or (member == "sue" and how is :name)), rule)

  restores = each(true, false)
  expect broken_after(
    office => {
      add_reply(edit office)
      office.withdraw_reply(office.stamp("cal"))
    },
    member,
    office => if restores {
      office.edit_deadline("reply", it => it.withdrawal = none)
    } else {
      office.withdraw_reply(office.stamp(member), "Another reason")
    },
  ) == rule

  expect broken("cal", office => {
    add_reply(edit office)
    office.withdraw_reply(office.stamp("cal"))
  }) == deadline_rule
}

test "a deadline names two events of its case" {
  rule = "a deadline names two events of its case"
  (start, end) = each(("call", "call"), ("call", "visit"), ("visit", "call"))
  expect broken("cal", office => office.put_deadline("new", start, end)) == rule
  expect broken_after(
    office => {
      office.put_event("c", "visit")
      office.put_deadline("new", start, end)
    },
    "cal",
    office => office.state.events.remove(("c", "visit")),
  ) == unless(start == end, rule)
}
