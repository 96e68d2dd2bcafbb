// The steps that number a chronology's events.
import server/scenarios { kill, start }
import ./helpers/casework {
  accept, after, between, deadline, during, numbered, order, ranges, said, with_events, withdraw,
}

with scenarios

test "an order starts a step even if the two ranges overlap" {
  with_events(["Call", "Letter"], (ada, case, ids) => {
    (call, letter) = (ids[0], ids[1])
    _ = said(ada, case, letter, during("2026-03"))
    _ = said(ada, case, call, after(letter, 10))
    _ = said(ada, case, call, between(none, "2026-03-25"))
    expect ranges(ada, case) == ["Letter 2026-03-01 2026-03-15", "Call 2026-03-11 2026-03-25"]
    expect numbered(ada, case) == "Letter 1, Call 2"
  })
}

test "events share a step unless a statement that's accepted now orders them" {
  with_events(["Application", "Call", "Visit", "Denial"], (ada, case, ids) => {
    for i, period in ["2026-02-10", "2026-03", "2026-03", "2026-08-03"] {
      _ = said(ada, case, ids[i], during(period))
    }

    expect numbered(ada, case) == "Application 1, Call 2, Visit 2, Denial 3"
    ordering = said(ada, case, ids[2], after(ids[1], 1))
    expect numbered(ada, case) == "Application 1, Call 2, Visit 3, Denial 4"
    expect withdraw(ada, case, ordering).status() == 200
    expect numbered(ada, case) == "Application 1, Call 2, Visit 2, Denial 3"
    kill()
    start([])
    expect numbered(ada, case) == "Application 1, Call 2, Visit 2, Denial 3"
  })
}

test "events that may share a day share a step" {
  with_events(["Letter", "Call"], (ada, case, ids) => {
    (letter, call) = (ids[0], ids[1])
    _ = said(ada, case, letter, between("2026-03-01", "2026-03-10"))
    _ = said(ada, case, call, between("2026-03-10", "2026-03-20"))
    expect numbered(ada, case) == "Letter 1, Call 1"
    ninth = said(ada, case, letter, between(none, "2026-03-09"))
    expect numbered(ada, case) == "Letter 1, Call 2"
    expect withdraw(ada, case, ninth).status() == 200
    for event in ids { _ = said(ada, case, event, during("2026-03-10")) }
    expect numbered(ada, case) == "Letter 1, Call 1"
  })
}

test "events with no dates are in different steps if they're at least a day apart" {
  with_events(["Application", "Receipt", "Decision"], (ada, case, ids) => {
    (days, expected) =
      each((1, "Application 1, Receipt 2, Decision 3"), (0, "Application 1, Receipt 1, Decision 1"))

    for i in 1..3 { _ = said(ada, case, ids[i], after(ids[i - 1], days)) }
    expect numbered(ada, case) == expected
  })
}

test "an event that no accepted statement names has no step, even if a deadline names it" {
  with_events(["Form", "Denial", "Transfer"], (ada, case, ids) => {
    (form, denial, transfer) = (ids[0], ids[1], ids[2])
    expect numbered(ada, case) == "Form null, Denial null, Transfer null"
    _ = said(ada, case, form, between(none, "2026-01"))
    _ = said(ada, case, denial, during("2026-08-03"))
    expect numbered(ada, case) == "Form 1, Transfer null, Denial 2"
    _ = deadline(ada, case, form, transfer, 30)
    expect numbered(ada, case) == "Form 1, Transfer null, Denial 2"
    may = said(ada, case, transfer, during("2026-05"))
    expect numbered(ada, case) == "Form 1, Transfer 2, Denial 3"
    expect withdraw(ada, case, may).status() == 200
    expect numbered(ada, case) == "Form 1, Transfer null, Denial 2"
  })
}

test "a statement that's set aside changes no step until it's accepted" {
  with_events(["Letter", "Call"], (ada, case, ids) => {
    (letter, call) = (ids[0], ids[1])
    _ = said(ada, case, letter, during("2026-03-05"))
    tenth = said(ada, case, call, during("2026-03-10"))
    first = said(ada, case, call, during("2026-03-01"), "set_aside")
    expect numbered(ada, case) == "Letter 1, Call 2"
    expect accept(ada, case, first, [tenth]).status() == 200
    expect numbered(ada, case) == "Call 1, Letter 2"
  })
}

test "no step starts while a vague event higher up could still come later" {
  with_events(["Letter", "Call", "Visit", "Denial"], (ada, case, ids) => {
    for i, period in ["2026-03", "2026-03-05", "2026-03-10", "2026-08-03"] {
      _ = said(ada, case, ids[i], during(period))
    }

    (letter, call, visit) = (ids[0], ids[1], ids[2])
    expect order(ada, case, call, visit) == "before 5 5"
    expect order(ada, case, letter, visit) == "unordered -21 9"
    expect numbered(ada, case) == "Letter 1, Call 1, Visit 1, Denial 2"
    _ = said(ada, case, visit, after(letter, 1))
    expect numbered(ada, case) == "Letter 1, Call 1, Visit 2, Denial 3"
  })
}

test "no step starts while an event lower down could still come earlier" {
  with_events(["Letter", "Call", "Visit"], (ada, case, ids) => {
    (letter, call, visit) = (ids[0], ids[1], ids[2])
    _ = said(ada, case, letter, during("2026-03"))
    _ = said(ada, case, call, after(letter, 1, 2))
    _ = said(ada, case, visit, during("2026-03-10"))
    expect order(ada, case, letter, call) == "before 1 2"
    expect order(ada, case, letter, visit) == "unordered -21 9"
    expect numbered(ada, case) == "Letter 1, Call 1, Visit 1"
  })
}
