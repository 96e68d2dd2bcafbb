// Settling the statements that are set aside, and who may undo a supervisor's ruling.
import tasks
import server/scenarios { power_loss, start }
import ../main { with_server }
import ./helpers/casework {
  accept, add_event, decide, dismiss, during, numbered, open_case, ranges, rename, said, say,
  with_events, withdraw,
}
import ./helpers/common { in_any_order, outcome }
import ./helpers/office { hire, log_in, set_role }

with scenarios

test "a supervisor accepts a statement only by withdrawing all that stands in its way" {
  with_server(() => {
    ada = log_in("ada")
    (sue, cal, case) = (hire(ada, "sue", "supervisor").0, hire(ada, "cal").0, open_case(ada))
    letter = add_event(cal, case, "Letter")
    (month, day) =
      (said(cal, case, letter, during("2026-03")), said(cal, case, letter, during("2026-03-05")))
    april = said(cal, case, letter, during("2026-04"), "set_aside")
    expect cal.get(case).int_at("conflicts") == 1
    expect cal.get("{case}/conflicts").text_at("conflicts.0.chain.0.id") == day
    expect accept(cal, case, april, [month, day]).status() == 403

    refusal = accept(sue, case, april, [day])
    expect refusal.status() == 409 and refusal.text_at("chain.0.id") == month
    for ids in [[month, day, april], [month, day, day], [month, day, "nothing"]] {
      expect outcome(accept(sue, case, april, ids)) == "409 wrong_status"
    }

    expect ranges(cal, case) == ["Letter 2026-03-05 2026-03-05"]

    expect accept(sue, case, april, [month, day]).text_at("status") == "accepted"
    expect ranges(cal, case) == ["Letter 2026-04-01 2026-04-30"]
    expect cal.get("{case}/statements/{day}").text_at("decisions.0.reason") == "The postmark"
    expect cal.get("{case}/conflicts").int_at("conflicts.size") == 0
    expect accept(sue, case, day, [april]).status() == 409
  })
}

test "a statement stays aside until a supervisor settles it, even once it fits" {
  with_server(() => {
    ada = log_in("ada")
    (cal, case) = (hire(ada, "cal").0, open_case(ada))
    letter = add_event(cal, case, "Letter")
    march = said(cal, case, letter, during("2026-03"))
    april = said(cal, case, letter, during("2026-04"), "set_aside")
    may = said(cal, case, letter, during("2026-05"), "set_aside")
    expect withdraw(cal, case, march).status() == 200
    expect ranges(cal, case) == ["Letter null null"]
    listed = cal.get("{case}/conflicts")
    expect listed.json_at("conflicts.0.fits_now") == "true"
    expect listed.text_at("conflicts.0.statement.contradicted.0") == march

    expect decide(ada, case, april, "accept").status() == 200
    expect cal.get("{case}/conflicts").text_at("conflicts.0.chain.0.id") == april
    expect dismiss(cal, case, may).status() == 403
    expect dismiss(ada, case, april).status() == 409
    expect dismiss(ada, case, may).text_at("status") == "dismissed"
    expect withdraw(cal, case, may).status() == 409
    expect ranges(cal, case) == ["Letter 2026-04-01 2026-04-30"]
  })
}

test "only a supervisor withdraws a statement that a supervisor accepted" {
  with_server(() => {
    ada = log_in("ada")
    (sue, bob) = (hire(ada, "sue", "supervisor").0, hire(ada, "bob", "supervisor").0)
    (amy, cyd, case) = (hire(ada, "amy").0, hire(ada, "cyd").0, open_case(ada))
    denial = add_event(cyd, case, "Denial")
    march = said(cyd, case, denial, during("2026-03"))
    april = said(amy, case, denial, during("2026-04"), "set_aside")
    accepted = accept(sue, case, april, [march])
    expect accepted.text_at("status") == "accepted" and accepted.int_at("decisions.size") == 1

    refusal = withdraw(amy, case, april)
    expect outcome(refusal) == "403 ruled_on"
    expect refusal.text_at("message").contains("ask a supervisor")
    expect amy.get("{case}/statements/{april}").body == accepted.body
    expect ranges(amy, case) == ["Denial 2026-04-01 2026-04-30"]

    expect outcome(withdraw(cyd, case, april)) == "403 not_yours"
    expect withdraw(bob, case, april).status() == 200
    expect ranges(amy, case) == ["Denial null null"]
    expect outcome(withdraw(amy, case, april)) == "409 wrong_status"
  })
}

test "an acceptance that displaced nothing is a ruling too, and authors withdraw the rest" {
  with_server(() => {
    ada = log_in("ada")
    (sue, amy, cyd) = (hire(ada, "sue", "supervisor").0, hire(ada, "amy").0, hire(ada, "cyd").0)
    case = open_case(ada)
    call = add_event(cyd, case, "Call")
    march = said(cyd, case, call, during("2026-03"))
    april = said(amy, case, call, during("2026-04"), "set_aside")
    may = said(amy, case, call, during("2026-05"), "set_aside")
    expect withdraw(amy, case, may).status() == 200
    expect withdraw(cyd, case, march).status() == 200
    expect accept(sue, case, april, []).status() == 200
    expect outcome(withdraw(amy, case, april)) == "403 ruled_on"
  })
}

test "an acceptance withdraws all that's listed, and a later rename doesn't undo it" {
  with_server(() => {
    ada = log_in("ada")
    (sue, amy, case) = (hire(ada, "sue", "supervisor").0, hire(ada, "amy").0, open_case(ada))
    (letter, call) = (add_event(amy, case, "Letter"), add_event(amy, case, "Call"))
    march = said(amy, case, letter, during("2026-03"))
    june = said(amy, case, call, during("2026-06"))
    april = said(amy, case, letter, during("2026-04"), "set_aside")
    expect accept(sue, case, april, [march, june]).status() == 200

    // The June one wasn't in the way.
    bystander = amy.get("{case}/statements/{june}")
    expect ["status", "decisions.0.by", "decisions.0.reason"].map(name => bystander.text_at(name))
      == ["withdrawn", "sue", "The postmark"]
    expect ranges(amy, case) == ["Call null null", "Letter 2026-04-01 2026-04-30"]
    expect numbered(amy, case) == "Call null, Letter 1"

    // Only Amy's statements name the letter, so she can still rename it.
    expect rename(amy, case, letter, "Denial").status() == 200
    ruled_on = amy.get("{case}/statements/{april}")
    expect ruled_on.text_at("status") == "accepted"
    expect ruled_on.text_at("text") == "“Letter” was in 2026-04."
    expect outcome(withdraw(amy, case, april)) == "403 ruled_on"
  })
}

test "a supervisor can undo their own acceptance of their own statement, until they're demoted" {
  with_server(() => {
    ada = log_in("ada")
    ((sue, sue_id), case) = (hire(ada, "sue", "supervisor"), open_case(ada))
    letter = add_event(ada, case, "Letter")
    march = said(ada, case, letter, during("2026-03"))
    april = said(sue, case, letter, during("2026-04"), "set_aside")
    expect accept(sue, case, april, [march]).status() == 200
    (role, expected) = each(("supervisor", "200"), ("caseworker", "403 ruled_on"))
    set_role(ada, sue_id, role)
    expect outcome(withdraw(sue, case, april)) == expected
  })
}

test "a supervisor who's demoted settles nothing more, even in the same session" {
  with_server(() => {
    ada = log_in("ada")
    ((sue, sue_id), case) = (hire(ada, "sue", "supervisor"), open_case(ada))
    letter = add_event(ada, case, "Letter")
    _ = said(ada, case, letter, during("2026-03"))
    april = said(ada, case, letter, during("2026-04"), "set_aside")
    set_role(ada, sue_id, "caseworker")
    expect decide(sue, case, april, each("accept", "dismiss", "withdraw")).status() == 403
  })
}

test "a page has 50 statements or 20 conflicts, and can ask for up to 100 or 20" {
  with_events(["Letter"], (ada, case, ids) => {
    _ = said(ada, case, ids[0], during("2026-03"))
    for _ in 0..50 { _ = said(ada, case, ids[0], during("2026-04"), "set_aside") }
    for (list, usual, most) in [("statements", 50, 100), ("conflicts", 20, 20)] {
      page = ada.get("{case}/{list}")
      expect page.int_at("{list}.size") == usual and page.json_at("next") != "null"
      for limit in [0, most + 1] {
        expect ada.get("{case}/{list}?limit={limit}").status() == 400
      }
    }

    all = ada.get("{case}/statements?limit=100")
    expect all.int_at("statements.size") == 51 and all.json_at("next") == "null"
  })
}

test "when two supervisors settle a conflict in opposite ways at once, one of them wins whole" {
  with_server(() => {
    ada = log_in("ada")
    (sue, case) = (hire(ada, "sue", "supervisor").0, open_case(ada))
    letter = add_event(ada, case, "Letter")
    march = said(ada, case, letter, during("2026-03"))
    april = said(ada, case, letter, during("2026-04"), "set_aside")
    statuses = in_any_order(() => tasks.map_index(2, i => {
      (if i == 0 { accept(ada, case, april, [march]) } else { dismiss(sue, case, april) }).status()
    }))

    expect statuses.sorted() == [200, 409]
    expect ranges(ada, case) == [
      if statuses[0] == 200 {
        "Letter 2026-04-01 2026-04-30"
      } else {
        "Letter 2026-03-01 2026-03-31"
      },
    ]
  })
}

test "a withdrawal that arrives with a supervisor's acceptance comes before it or is refused" {
  with_server(() => {
    ada = log_in("ada")
    (amy, case) = (hire(ada, "amy").0, open_case(ada))
    letter = add_event(ada, case, "Letter")
    march = said(ada, case, letter, during("2026-03"))
    april = said(amy, case, letter, during("2026-04"), "set_aside")
    (accepted, withdrawn) = in_any_order(
      () => tasks.all(() => accept(ada, case, april, [march]), () => withdraw(amy, case, april))
    )

    if accepted.status() == 200 {
      expect outcome(withdrawn) == "403 ruled_on"
      expect ranges(ada, case) == ["Letter 2026-04-01 2026-04-30"]
    } else {
      expect outcome(accepted) == "409 wrong_status" and withdrawn.status() == 200
      expect ranges(ada, case) == ["Letter 2026-03-01 2026-03-31"]
    }
  })
}

test "whatever fails, a settlement is whole, an acknowledged write is kept, and a retry is harmless" {
  with_server(() => {
    ada = log_in("ada")
    case = open_case(ada)
    letter = add_event(ada, case, "Letter")
    march = said(ada, case, letter, during("2026-03"))
    april = said(ada, case, letter, during("2026-04"), "set_aside")
    keyed = ada.with_header("idempotency-key", "once")
    (settled, added) =
      simulate(() => (accept(ada, case, april, [march]), say(keyed, case, letter, during("2026"))))

    is_settled = ranges(ada, case) == ["Letter 2026-04-01 2026-04-30"]
    expect is_settled or ranges(ada, case) == ["Letter 2026-03-01 2026-03-31"]
    if settled.end is :status(200) { expect is_settled }
    if added.end is :status(201) {
      expect ada.get("{case}/statements").contains(added.text_at("id"))
    }

    expect say(keyed, case, letter, during("2026")).status() == 201
    power_loss()
    start([])
    expect ada.get("{case}/statements").int_at("statements.size") == 3
  })
}
