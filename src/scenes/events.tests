// Renaming and deleting events.
import tasks
import server/scenarios { Reply, wait }
import ../main { with_server }
import ./helpers/casework {
  add_event, after, delete_event, during, open_case, ranges, rename, said, say, titles, withdraw,
}
import ./helpers/common { in_any_order, outcome }
import ./helpers/office { hire, log_in }

with scenarios

test "an event is corrected by its author or a supervisor, and only in its own case" {
  with_server(() => {
    ada = log_in("ada")
    (sue, cal, dee) = (hire(ada, "sue", "supervisor").0, hire(ada, "cal").0, hire(ada, "dee").0)
    (case, other_case) = (open_case(dee), open_case(dee))
    id = add_event(cal, case, "Leter")
    expect cal.post("/cases/nothing/events", `{"title":"Letter"}`).status() == 404
    expect delete_event(cal, other_case, id).status() == 404
    expect rename(dee, case, id, "Call").status() == 403
    expect delete_event(dee, case, id).status() == 403

    expect rename(cal, case, id, "Letter").status() == 200
    shown = dee.get(case)
    expect shown.text_at("events.0.title") == "Letter"
    expect "/cases/{shown.text_at("id")}" == case and shown.text_at("title") == "Delayed passport"
    expect delete_event(sue, case, id).status() == 204
    expect dee.get(case).int_at("events.size") == 0
  })
}

test "an event stays while any statement names it, even a withdrawn one that only counts from it" {
  with_server(() => {
    ada = log_in("ada")
    case = open_case(ada)
    (letter, call) = (add_event(ada, case, "Letter"), add_event(ada, case, "Call"))
    expect withdraw(ada, case, said(ada, case, call, after(letter, 10))).status() == 200
    for event in [letter, call] {
      expect outcome(delete_event(ada, case, event)) == "409 in_use"
    }

    expect delete_event(ada, case, add_event(ada, case, "A mistake")).status() == 204
  })
}

test "renaming an event is recorded, and rewords no statement" {
  with_server(() => {
    ada = log_in("ada")
    (cal, case) = (hire(ada, "cal").0, open_case(ada))
    (letter, call) = (add_event(cal, case, "Letter"), add_event(cal, case, "Call"))
    _ = said(cal, case, letter, during("2026-05"))
    _ = said(cal, case, call, after(letter, 10))
    for _ in 0..2 {
      expect rename(cal, case, letter, "Approval granted").status() == 200
    }

    _ = said(ada, case, letter, during("2026"))
    _ = said(ada, case, call, after(letter, 1))
    wait(1h)
    expect rename(ada, case, letter, "Reply").status() == 200

    listed = ada.get("{case}/statements")
    expect List.filled_by(4, i => listed.text_at("statements.{i}.text")) == [
      "“Letter” was in 2026-05.",
      "“Call” was at least 10 days after “Letter”.",
      "“Approval granted” was in 2026.",
      "“Call” was at least 1 day after “Approval granted”.",
    ]

    shown = ada.get("{case}/events/{letter}")
    expect shown.text_at("title") == "Reply" and shown.int_at("renamings.size") == 2
    expect shown.text_at("renamings.0.was") == "Letter" and shown.text_at("renamings.0.by") == "cal"
    expect shown.text_at("renamings.1.was") == "Approval granted"
      and shown.text_at("renamings.1.by") == "ada"
    expect shown.is_time_near("renamings.0.at", -1h) and shown.is_time_near("renamings.1.at", 0s)
  })
}

test "once a colleague has dated an event, only a supervisor renames it" {
  with_server(() => {
    ada = log_in("ada")
    (sue, bob, cyd) = (hire(ada, "sue", "supervisor").0, hire(ada, "bob").0, hire(ada, "cyd").0)
    case = open_case(bob)
    letter = add_event(bob, case, "Leter")
    _ = said(bob, case, letter, during("2026-03"))
    expect rename(bob, case, letter, "Letter").status() == 200
    _ = said(cyd, case, letter, during("2026-03-14"))

    refusal = rename(bob, case, letter, "Approval granted")
    expect outcome(refusal) == "403 shared_event"
    expect refusal.text_at("message").contains("ask a supervisor")
    expect titles(bob, case, letter) == ["Leter", "Letter"]
    expect rename(bob, case, letter, "Letter").status() == 200
    expect outcome(rename(cyd, case, letter, "Approval granted")) == "403 not_yours"
    expect titles(bob, case, letter) == ["Leter", "Letter"]
    expect rename(sue, case, letter, "First letter").status() == 200
    expect titles(bob, case, letter) == ["Leter", "Letter", "First letter"]
  })
}

test "an event is shared by a colleague's statement that's timed from it, withdrawn or set aside" {
  with_server(() => {
    ada = log_in("ada")
    (sue, bob, cyd) = (hire(ada, "sue", "supervisor").0, hire(ada, "bob").0, hire(ada, "cyd").0)
    case = open_case(bob)
    (denial, appeal) = (add_event(bob, case, "Denial"), add_event(cyd, case, "Appeal"))
    expect withdraw(cyd, case, said(cyd, case, appeal, after(denial, 1))).status() == 200
    expect outcome(rename(bob, case, denial, "Approval")) == "403 shared_event"
    expect rename(cyd, case, appeal, "First appeal").status() == 200

    call = add_event(bob, case, "Call")
    _ = said(bob, case, call, during("2026-04"))
    _ = said(sue, case, call, during("2026-05-01"), "set_aside")
    expect outcome(rename(bob, case, call, "Visit")) == "403 shared_event"
  })
}

test "an author who has used up a shared event's renamings is told that it's shared" {
  with_server(() => {
    ada = log_in("ada")
    (bob, case) = (hire(ada, "bob").0, open_case(ada))
    letter = add_event(bob, case, "Letter")
    for version in 1..=40 {
      expect rename(bob, case, letter, "Letter {version}").status() == 200
    }

    _ = said(ada, case, letter, during("2026"))
    expect outcome(rename(bob, case, letter, "One more")) == "403 shared_event"
  })
}

test "an event's history can't grow without limit, and a supervisor can still correct its title" {
  with_server(() => {
    ada = log_in("ada")
    (sue, cal, case) = (hire(ada, "sue", "supervisor").0, hire(ada, "cal").0, open_case(ada))
    id = add_event(cal, case, "Letter")
    for (client, versions) in [(cal, (1, 40)), (sue, (41, 50))] {
      for version in versions.0..=versions.1 {
        expect rename(client, case, id, "Letter {version}").status() == 200
      }

      expect outcome(rename(client, case, id, "One more")) == "409 too_many_renamings"

      // A retry changes nothing, so it isn't refused.
      expect rename(client, case, id, "Letter {versions.1}").status() == 200
    }

    expect cal.get("{case}/events/{id}").int_at("renamings.size") == 50
    _ = said(cal, case, id, during("2026"))
    expect ranges(cal, case) == ["Letter 50 2026-01-01 2026-12-31"]
  })
}

test "a rename that arrives with a colleague's statement comes before it or is refused" {
  with_server(() => {
    ada = log_in("ada")
    (bob, cyd, case) = (hire(ada, "bob").0, hire(ada, "cyd").0, open_case(ada))
    letter = add_event(bob, case, "Letter")
    (renamed, statement) = in_any_order(
      () => tasks.all(
        () => rename(bob, case, letter, "Approval"),
        () => say(cyd, case, letter, during("2026")),
      )
    )

    expect outcome(renamed) is ("200" | "403 shared_event")
    title = if renamed.status() == 200 { "Approval" } else { "Letter" }
    expect statement.text_at("text") == "“{title}” was in 2026."
    expect ranges(ada, case) == ["{title} 2026-01-01 2026-12-31"]
  })
}
