// Each event's range, the order of two events, and the statements behind them.
import server/scenarios
import ../main { with_server }
import ./helpers/casework { add_event, after, delete_event, during, open_case, order, ranges, said }
import ./helpers/office { hire, log_in }

with scenarios

test "everyone's statements narrow the events, in both directions" {
  with_server(() => {
    ada = log_in("ada")
    (cal, case) = (hire(ada, "cal").0, open_case(ada))
    (call, letter) = (add_event(ada, case, "Call"), add_event(cal, case, "Letter"))
    _ = said(cal, case, call, after(letter, 10))
    expect ranges(ada, case) == ["Letter null null", "Call null null"]
    _ = said(ada, case, letter, during("2026-03"))
    expect ranges(cal, case) == ["Letter 2026-03-01 2026-03-31", "Call 2026-03-11 null"]
    _ = said(cal, case, call, during("2026-03"))
    expect ranges(ada, case) == ["Letter 2026-03-01 2026-03-21", "Call 2026-03-11 2026-03-31"]
    expect delete_event(ada, case, call).status() == 409
  })
}

test "an event shows the statements behind each end of its range" {
  with_server(() => {
    ada = log_in("ada")
    case = open_case(ada)
    (letter, call) = (add_event(ada, case, "Letter"), add_event(ada, case, "Call"))
    _ = said(ada, case, letter, during("2026"))
    (march, gap) =
      (said(ada, case, letter, during("2026-03")), said(ada, case, call, after(letter, 10)))

    shown = ada.get("{case}/events/{call}")
    expect shown.text_at("earliest") == "2026-03-11" and shown.int_at("earliest_because.size") == 2
    expect shown.text_at("earliest_because.0.id") == march
      and shown.text_at("earliest_because.1.id") == gap
    expect shown.json_at("latest") == "null" and shown.json_at("latest_because") == "[]"
  })
}

test "two events are ordered only when they can't be the other way round, even on one day" {
  with_server(() => {
    ada = log_in("ada")
    case = open_case(ada)
    (a, b, c) = (add_event(ada, case, "A"), add_event(ada, case, "B"), add_event(ada, case, "C"))
    expect order(ada, case, a, b) == "unordered null null"

    // Their ranges are the same, but one statement ties them together.
    for event in [a, b] { _ = said(ada, case, event, during("2026-03")) }
    _ = said(ada, case, b, after(a, 0))
    expect order(ada, case, a, b) == "unordered 0 30"
    strictly = said(ada, case, b, after(a, 1))
    expect order(ada, case, a, b) == "before 1 30" and order(ada, case, b, a) == "after -30 -1"
    expect ada.get("{case}/order?first={a}&second={b}").text_at("min_because.0.id") == strictly

    // No statement ties these, but their ranges are apart.
    _ = said(ada, case, c, during("2026-03-31"))
    expect order(ada, case, a, c) == "before 1 30" and order(ada, case, b, c) == "unordered 0 29"
    _ = said(ada, case, c, after(b, 0, 0))
    expect order(ada, case, b, c) == "same_day 0 0"
    expect ada.get("{case}/order?first={a}&second=nothing").status() == 404
  })
}
