// Adding, listing and withdrawing deadlines. verdicts.tests has what's found about them.
import json
import tasks
import server/scenarios { Reply, anonymous, power_loss, start, wait }
import ./helpers/casework {
  add_event, because, deadline, deadline_body, delete_event, Desk, findings, open_case, rename,
  with_desk, withdraw_deadline,
}
import ./helpers/common { ids_at, in_any_order, outcome }

with scenarios

test "a deadline is shown as it was sent, with who added it and when" {
  with_desk(Desk { bob, cyd, case, from, to, .. } => {
    holidays: List<Text> = ["2026-11-26", "2026-11-11", "2026-11-26"]
    path = deadline(cyd, case, from, to, 20, "business", holidays)
    wait(1h)
    shown = bob.get(path)
    expect ["title", "source", "start", "end", "count", "added.by"].map(name => shown.text_at(name))
      == ["Reply", "The act", from, to, "business", "cyd"]
    expect shown.int_at("days") == 20 and shown.json_at("holidays") == json.encode(holidays)
    expect shown.is_time_near("added.at", -1h)
    expect shown.text_at("status") == "standing" and shown.json_at("decisions") == "[]"
    expect bob.get("{case}/deadlines").json_at("deadlines.0") == shown.body
    expect bob.get(deadline(bob, case, to, from, 3_650)).json_at("holidays") == "[]"
    elsewhere = path.replace(case, open_case(bob))
    expect bob.get(elsewhere).status() == 404 and withdraw_deadline(cyd, elsewhere).status() == 404
    for event in [from, to] {
      expect outcome(delete_event(bob, case, event)) == "409 in_use"
    }
  })
}

test "a deadline that isn't well formed gets 400, and isn't kept" {
  with_desk(Desk { bob, case, from, to, .. } => {
    foreign = add_event(bob, open_case(bob), "Elsewhere")
    good = deadline_body(from, to, 30, "rolled", List.filled(100, "2026-11-11"))
    bodies = [
      deadline_body(from, from, 30, "calendar"),
      deadline_body(from, foreign, 30, "calendar"),
      deadline_body(foreign, to, 30, "calendar"),
      deadline_body(from, to, 0, "calendar"),
      deadline_body(from, to, 3_651, "calendar"),
      deadline_body(from, to, 30, "weekly"),
      deadline_body(from, to, 30, "business", ["2026-11"]),
      deadline_body(from, to, 30, "business", ["2026-02-30"]),
      deadline_body(from, to, 30, "business", List.filled(101, "2026-11-11")),
      deadline_body(from, to, 30, "calendar", ["2026-11-11"]),
      good.replace("The act", "\u{200b}"),
      good.replace("Reply", "\u{200b}"),
      good.replace("holidays", "holiday"),
      good.replace(`"count":"rolled",`, ""),
    ]

    for body in bodies { expect bob.post("{case}/deadlines", body).status() == 400 }
    expect bob.get("{case}/deadlines").json_at("deadlines") == "[]"
    expect bob.post("/cases/nothing/deadlines", good).status() == 404
    expect bob.post("{case}/deadlines", good).status() == 201
  })
}

test "a case holds 200 deadlines, which are listed oldest first, 20 to a page" {
  with_desk(Desk { bob, case, from, to, .. } => {
    paths = List.filled_by(200, i => deadline(bob, case, from, to, 200 - i))
    for path in paths.first_items(2) {
      expect bob.post("{case}/deadlines", deadline_body(from, to, 1, "calendar")).status() == 409
      expect withdraw_deadline(bob, path).status() == 200
    }

    var listed = List<Text>(), next = ""
    for _ in 0..10 {
      page = bob.get("{case}/deadlines?from={next}")
      listed.append(ids_at(page, "deadlines").map(id => "{case}/deadlines/{id}"))
      next = page.json_at("next").replace("\"", "")
    }

    expect listed == paths and next == "null"
    expect bob.get("{case}/deadlines?limit=3").int_at("deadlines.size") == 3
    expect bob.get("{case}/deadlines?limit=21").status() == 400

    other = open_case(bob)
    _ = deadline(bob, other, add_event(bob, other, "Start"), add_event(bob, other, "End"), 1)
    expect bob.get("{other}/deadlines").int_at("deadlines.size") == 1
  })
}

test "once a colleague's deadline names an event, only a supervisor renames it" {
  with_desk(Desk { sue, bob, cyd, case, from, to } => {
    _ = deadline(bob, case, from, to, 30)
    expect rename(bob, case, from, "Denial").status() == 200
    path = deadline(cyd, case, from, to, 60)
    before = bob.get(path).body
    for event in [from, to] {
      expect outcome(rename(bob, case, event, "Approval")) == "403 shared_event"
      expect rename(sue, case, event, "Approval").status() == 200
    }

    expect bob.get(path).body == before
    expect rename(bob, case, add_event(bob, case, "Cal"), "Call").status() == 200
  })
}

test "a withdrawn deadline stays listed, and goes on naming its events" {
  with_desk(Desk { sue, bob, cyd, case, from, to } => {
    path = deadline(cyd, case, from, to, 60)
    expect outcome(withdraw_deadline(bob, path)) == "403 not_yours"
    expect withdraw_deadline(cyd, path, "\u{200b}").status() == 400
    for is_withdrawn in [false, true] {
      if is_withdrawn {
        wait(1h)
        reply = withdraw_deadline(cyd, path)
        expect reply.status() == 200 and reply.text_at("status") == "withdrawn"
        expect ["status", "by", "reason"].map(name => reply.text_at("decisions.0.{name}"))
          == ["withdrawn", "cyd", "The wrong law"]
        expect reply.int_at("decisions.size") == 1 and reply.is_time_near("decisions.0.at", 0s)
        expect findings(bob, path) == "null null null null null" and because(bob, path).is_empty()
        expect outcome(withdraw_deadline(sue, path)) == "409 wrong_status"
        expect outcome(withdraw_deadline(bob, path)) == "403 not_yours"
        expect bob.get("{case}/deadlines").json_at("deadlines.0") == reply.body
      }

      for event in [from, to] {
        expect outcome(delete_event(bob, case, event)) == "409 in_use"
        expect outcome(rename(bob, case, event, "Approval")) == "403 shared_event"
      }
    }

    for event in [from, to] { expect rename(sue, case, event, "Approval").status() == 200 }
    expect withdraw_deadline(sue, deadline(bob, case, from, to, 1)).text_at("decisions.0.by")
      == "sue"
  })
}

test "each route for deadlines needs a token" {
  with_desk(Desk { bob, case, from, to, .. } => {
    path = deadline(bob, case, from, to, 60)
    replies = [
      anonymous().post("{case}/deadlines", deadline_body(from, to, 60, "calendar")),
      anonymous().get("{case}/deadlines"),
      anonymous().get(path),
      withdraw_deadline(anonymous(), path),
    ]

    expect replies.all(reply => reply.status() == 401)
  })
}

test "a deadline that arrives with the deletion of its event comes before it or is refused" {
  with_desk(Desk { bob, cyd, case, from, to, .. } => {
    (deleted, added) = in_any_order(
      () => tasks.all(
        () => delete_event(bob, case, to),
        () => cyd.post("{case}/deadlines", deadline_body(from, to, 30, "calendar")),
      )
    )

    expect "{outcome(deleted)}, {outcome(added)}" is ("409 in_use, 201" | "204, 400 no_such_event")
    expect bob.get("{case}/deadlines").int_at("deadlines.size")
      == if added.status() == 201 { 1 } else { 0 }
  })
}

test "of two people who withdraw a deadline at once, just the one who's told so is recorded" {
  with_desk(Desk { sue, bob, case, from, to, .. } => {
    path = deadline(bob, case, from, to, 30)
    statuses =
      in_any_order(() => tasks.map_index(2, i => withdraw_deadline([bob, sue][i], path).status()))
    expect statuses.sorted() == [200, 409]
    expect bob.get(path).text_at("decisions.0.by") == if statuses[0] == 200 { "bob" } else { "sue" }
  })
}

test "whatever fails, an acknowledged deadline or withdrawal is kept, and a retry adds no second one" {
  with_desk(Desk { bob, case, from, to, .. } => {
    path = deadline(bob, case, from, to, 30)
    (keyed, body) =
      (bob.with_header("idempotency-key", "once"), deadline_body(from, to, 60, "rolled"))
    (withdrawn, added) =
      simulate(() => (withdraw_deadline(bob, path), keyed.post("{case}/deadlines", body)))
    if withdrawn.end is :status(200) { expect bob.get(path).body == withdrawn.body }
    if added.end is :status(201) {
      expect bob.get("{case}/deadlines").json_at("deadlines.1") == added.body
    }

    expect keyed.post("{case}/deadlines", body).status() == 201
    power_loss()
    start([])
    expect bob.get("{case}/deadlines").int_at("deadlines.size") == 2
  })
}
