// Adding, showing and withdrawing statements.
import json
import tasks
import server/scenarios { wait }
import ../main { with_server }
import ./helpers/casework { add_event, after, during, open_case, ranges, said, say, withdraw }
import ./helpers/common { in_any_order, object, outcome }
import ./helpers/office { hire, log_in }

with scenarios

test "a statement has to name different events of its own case" {
  with_server(() => {
    ada = log_in("ada")
    case = open_case(ada)
    (letter, foreign) = (add_event(ada, case, "Letter"), add_event(ada, open_case(ada), "Call"))
    expect outcome(say(ada, case, foreign, during("2026"))) == "400 no_such_event"
    expect outcome(say(ada, case, letter, after(foreign, 1))) == "400 no_such_event"
    expect outcome(say(ada, case, letter, after(letter, 0))) == "400 same_event"
    expect say(ada, case, letter, during("2026-02-30")).text_at("field") == "when.period"
    expect say(ada, "/cases/nothing", letter, during("2026")).status() == 404
  })
}

test "a statement is shown with its source, its author and its meaning" {
  with_server(() => {
    ada = log_in("ada")
    (cal, case) = (hire(ada, "cal").0, open_case(ada))
    (letter, call) = (add_event(ada, case, "Letter"), add_event(ada, case, "Call"))
    _ = said(ada, case, letter, during("2026-03"))
    id = said(cal, case, call, after(letter, 10))

    shown = ada.get("{case}/statements/{id}")
    expect shown.text_at("text") == "“Call” was at least 10 days after “Letter”."
    expect shown.text_at("source") == "A letter" and shown.text_at("added.by") == "cal"
    expect ada.get("{open_case(ada)}/statements/{id}").status() == 404

    first = ada.get("{case}/statements?limit=1")
    expect first.text_at("statements.0.text") == "“Letter” was in 2026-03."
    expect ada.get("{case}/statements?from={first.text_at("next")}").text_at("statements.0.id")
      == id
  })
}

test "a statement is shown as it was given, with who decided what, when and why" {
  with_server(() => {
    ada = log_in("ada")
    (sue, cal, case) = (hire(ada, "sue", "supervisor").0, hire(ada, "cal").0, open_case(ada))
    (letter, call) = (add_event(cal, case, "Letter"), add_event(cal, case, "Call"))
    same_day = said(ada, case, call, after(letter, 0, 0))
    when = `{"type":"before","event":"ID","min_days":2,"max_days":5}`.replace("ID", letter)
    statement = "{case}/statements/{say(cal, case, call, when, "The call log").text_at("id")}"

    wait(1h)
    (action, status) =
      each(("accept", "accepted"), ("dismiss", "dismissed"), ("withdraw", "withdrawn"))
    expect withdraw(ada, case, same_day).status() == 200
    expect sue.post("{statement}/{action}", object("reason", "The postmark")).status() == 200

    wait(1h)
    shown = ada.get(statement)
    expect shown.text_at("event") == call and shown.json_at("when") == when
    expect shown.text_at("source") == "The call log" and shown.text_at("status") == status
    expect shown.text_at("added.by") == "cal" and shown.is_time_near("added.at", -2h)
    expect shown.int_at("decisions.size") == 1 and shown.text_at("decisions.0.status") == status
    expect shown.text_at("decisions.0.reason") == "The postmark"
    expect shown.text_at("decisions.0.by") == "sue" and shown.is_time_near("decisions.0.at", -1h)
  })
}

test "a statement that can't fit is set aside with its chain, and narrows nothing" {
  with_server(() => {
    ada = log_in("ada")
    case = open_case(ada)
    (letter, call) = (add_event(ada, case, "Letter"), add_event(ada, case, "Call"))
    _ = said(ada, case, call, during("2026"))
    chain = [said(ada, case, letter, during("2026-03")), said(ada, case, call, after(letter, 10))]
    before = ranges(ada, case)

    reply = say(ada, case, call, during("2026-03-10"))
    expect reply.text_at("status") == "set_aside"
      and reply.json_at("contradicted") == json.encode(chain)
    expect ranges(ada, case) == before

    _ = said(ada, case, call, during("2026-03-11"))
    expect ranges(ada, case) == ["Letter 2026-03-01 2026-03-01", "Call 2026-03-11 2026-03-11"]
  })
}

test "withdrawing a statement undoes its narrowing, however far that had spread" {
  with_server(() => {
    ada = log_in("ada")
    (sue, cal, dee) = (hire(ada, "sue", "supervisor").0, hire(ada, "cal").0, hire(ada, "dee").0)
    case = open_case(cal)
    (a, b, c) = (add_event(cal, case, "A"), add_event(cal, case, "B"), add_event(cal, case, "C"))
    _ = said(cal, case, a, during("2026"))
    _ = said(cal, case, b, after(a, 1, 2))
    _ = said(cal, case, c, after(b, 10, 10))
    before = ranges(cal, case)

    // Two sources say the same, so it takes both withdrawals.
    (first, second) = (said(cal, case, a, during("2026-03")), said(cal, case, a, during("2026-03")))
    expect withdraw(dee, case, first).status() == 403
    expect withdraw(cal, case, first).text_at("status") == "withdrawn"
    expect ranges(cal, case)[2] == "C 2026-03-12 2026-04-12"
    expect withdraw(sue, case, second).text_at("decisions.0.by") == "sue"
    expect ranges(cal, case) == before
    expect withdraw(cal, case, first).status() == 409
  })
}

test "of statements that arrive together and can't all be true, exactly one is accepted" {
  with_server(() => {
    ada = log_in("ada")
    (clients, case) = ([ada, hire(ada, "cal").0, hire(ada, "dee").0], open_case(ada))
    letter = add_event(ada, case, "Letter")
    statuses = in_any_order(() => tasks.map_index(3, i => {
      say(clients[i], case, letter, during("2026-0{i + 1}")).text_at("status")
    }))

    expect statuses.sorted() == ["accepted", "set_aside", "set_aside"]
  })
}
