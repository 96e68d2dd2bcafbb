// Whether a deadline was met, when it was due, and how late its end could be.
import server/scenarios { power_loss, start }
import ./helpers/casework {
  accept, add_event, after, because, between, deadline, Desk, during, findings, numbered, ranges,
  said, with_desk, withdraw, withdraw_deadline,
}

with scenarios

test "a verdict follows the statements that are accepted now, and narrows nothing" {
  with_desk(Desk { sue, bob, cyd, case, from, to } => {
    denial = said(bob, case, from, during("2026-08-03"))
    _ = said(bob, case, to, between("2026-09", "2026-10"))
    path = deadline(bob, case, from, to, 60)
    expect findings(bob, path) == "unknown 2026-10-02 2026-10-02 -31 29"
    expect because(bob, path).is_empty() and ranges(bob, case)[1] == "End 2026-09-01 2026-10-31"

    no_later = said(bob, case, to, between(none, "2026-10-02"))
    expect findings(bob, path) == "met 2026-10-02 2026-10-02 -31 0"
    expect because(bob, path) == [denial, no_later]
    third = said(cyd, case, to, during("2026-10-03"), "set_aside")
    expect findings(bob, path) == "met 2026-10-02 2026-10-02 -31 0"

    expect accept(sue, case, third, [no_later]).status() == 200
    expect findings(bob, path) == "missed 2026-10-02 2026-10-02 1 1"
    expect because(bob, path) == [denial, third]
    expect withdraw(sue, case, third).status() == 200
    expect findings(bob, path) == "unknown 2026-10-02 2026-10-02 -31 29"
  })
}

test "a verdict goes by the days between the events, even where their ranges leave it open" {
  with_desk(Desk { bob, case, from, to, .. } => {
    _ = said(bob, case, from, during("2026-03"))
    _ = said(bob, case, to, after(from, 35, 40))
    path = deadline(bob, case, from, to, 30)
    expect findings(bob, path) == "missed 2026-03-31 2026-04-30 5 10"
    expect ranges(bob, case)[1] == "End 2026-04-05 2026-05-10"
    expect findings(bob, deadline(bob, case, from, to, 40)) == "met 2026-04-10 2026-05-10 -5 0"

    // An end that's before the start is on time.
    expect findings(bob, deadline(bob, case, to, from, 1)) == "met 2026-04-06 2026-05-11 -41 -36"

    expect withdraw_deadline(bob, path).status() == 200
    expect findings(bob, path) == "null null null null null" and because(bob, path).is_empty()
  })
}

test "a rolled deadline moves on only from a day that isn't a business day" {
  with_desk(Desk { bob, case, from, to, .. } => {
    _ = said(bob, case, from, during("2026-06-03"))
    _ = said(bob, case, to, during("2026-07-06"))
    for count in ["calendar", "rolled"] {
      expect findings(bob, deadline(bob, case, from, to, 30, count))
        == "missed 2026-07-03 2026-07-03 3 3"
    }

    expect findings(bob, deadline(bob, case, from, to, 30, "rolled", ["2026-07-03"]))
      == "met 2026-07-06 2026-07-06 0 0"
  })
}

test "a deadline in business days skips weekends and its own holidays" {
  with_desk(Desk { bob, case, from, to, .. } => {
    _ = said(bob, case, from, during("2026-11-02"))
    _ = said(bob, case, to, during("2026-12-02"))
    holidays: List<Text> = ["2026-11-26", "2026-11-11", "2026-11-26"]
    expect findings(bob, deadline(bob, case, from, to, 20, "business", holidays))
      == "met 2026-12-02 2026-12-02 0 0"
    expect findings(bob, deadline(bob, case, from, to, 20, "business"))
      == "missed 2026-11-30 2026-11-30 2 2"

    saturday = add_event(bob, case, "Another start")
    _ = said(bob, case, saturday, during("2026-03-07"))
    expect findings(bob, deadline(bob, case, saturday, to, 1, "business"))
      == "missed 2026-03-09 2026-03-09 268 268"
  })
}

test "a start with no dates could be on any day of the week, or near any holiday" {
  with_desk(Desk { bob, case, from, to, .. } => {
    eight = said(bob, case, to, after(from, 8, 8))
    path = deadline(bob, case, from, to, 5, "business")
    expect findings(bob, path) == "missed null null 1 3" and because(bob, path) == [eight]
    expect findings(bob, deadline(bob, case, from, to, 5, "business", ["2026-11-11"]))
      == "unknown null null -2 3"

    expect withdraw(bob, case, eight).status() == 200
    six = said(bob, case, to, after(from, 6, 6))
    expect findings(bob, path) == "unknown null null -1 1"
    week = said(bob, case, from, between("2026-03-02", "2026-03-06"))
    expect findings(bob, path) == "met 2026-03-09 2026-03-13 -1 -1"
    expect because(bob, path) == [six, week]
  })
}

test "an answer that hasn't come is late once a statement says so, and not by today's date" {
  with_desk(Desk { bob, case, from, to, .. } => {
    path = deadline(bob, case, from, to, 90)
    expect findings(bob, path) == "unknown null null null null"
    _ = said(bob, case, from, during("2026-03"))
    expect findings(bob, path) == "unknown 2026-05-30 2026-06-29 null null"
    _ = said(bob, case, to, between("2027-01-06", none))
    expect findings(bob, path) == "missed 2026-05-30 2026-06-29 191 null"
    expect numbered(bob, case) == "Start 1, End 2"  // A step doesn't say that it has happened.

    before = bob.get(path).body
    power_loss()
    start([])
    expect bob.get(path).body == before
  })
}

test "findings are exact for a start that could be anywhere in 10,000 years" {
  with_desk(Desk { bob, case, from, to, .. } => {
    _ = said(bob, case, from, between("0000", "9999"))
    _ = said(bob, case, to, after(from, 8, 8))
    expect findings(bob, deadline(bob, case, from, to, 5, "business", ["7026-11-10"]))
      == "unknown 0000-01-07 +010000-01-07 -2 3"
  })
}
