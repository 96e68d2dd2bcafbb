// Readmitting a member whose password was stolen. passwords.tests has the passwords that it bars.
import tasks
import server/scenarios { as_user, power_loss, start }
import ../main { with_server }
import ./helpers/common { in_any_order, outcome }
import ./helpers/office {
  can_log_in, demote_and_shut_out, each_situation, enable, hire, id_of_ada, join, log_in, readmit,
  reset, set_role, set_up_colleague, shut_out, Situation, try_change, try_invite, try_log_in,
}

with scenarios

test "someone whose password was stolen is readmitted without it" {
  with_server(() => {
    ada = log_in("ada")
    (bob, bob_id) = hire(ada, "bob")
    shut_out(ada, bob_id)
    refusal = reset(ada, bob_id)
    expect outcome(refusal) == "409 shut_out"

    reply = readmit(ada, bob_id)
    expect reply.status() == 201 and reply.text_at("role") == "caseworker"
    expect reply.json_at("disabled") == "false" and reply.json_at("has_joined") == "false"
    expect refusal.text_at("message").contains("readmit")
    for _ in 0..2 {
      expect bob.get("/cases").status() == 401 and try_log_in("bob", "bob password").status() == 401
      power_loss()
      start([])
    }

    expect join("bob second", reply.text_at("code")).status() == 204
    expect outcome(join("bob third", reply.text_at("code"))) == "403 bad_code"
    expect can_log_in("bob", "bob second password")
  })
}

test "only an admin readmits, only someone who's shut out, and plain enabling keeps a password" {
  with_server(() => {
    ada = log_in("ada")
    (sue, (cyd, cyd_id)) = (hire(ada, "sue", "supervisor").0, hire(ada, "cyd"))
    expect outcome(readmit(ada, cyd_id)) == "409 not_shut_out"
    expect cyd.get("/cases").status() == 200 and can_log_in("cyd", "cyd password")

    shut_out(ada, cyd_id)
    expect readmit(sue, cyd_id).status() == 403
    expect ada.get("/staff").json_at("staff.2.disabled") == "true"
    expect readmit(ada, "nobody").status() == 404
    enable(ada, cyd_id)
    expect can_log_in("cyd", "cyd password")
  })
}

test "an admin is readmitted only once they've been demoted" {
  with_server(() => {
    ada = log_in("ada")
    (_, sue_id) = hire(ada, "sue", "admin")
    shut_out(ada, sue_id)
    refusal = readmit(ada, sue_id)
    expect outcome(refusal) == "403 outranked"
    expect reset(ada, sue_id).body == refusal.body
    expect readmit(ada, id_of_ada(ada)).body == refusal.body
    expect ada.get("/staff").json_at("staff.1.disabled") == "true"

    set_role(ada, sue_id, "supervisor")
    reply = readmit(ada, sue_id)
    expect reply.status() == 201 and reply.text_at("role") == "supervisor"
  })
}

test "the codes that a thief got as an admin stay dead once that admin is readmitted and promoted" {
  with_server(() => {
    ada = log_in("ada")
    ((thief, sue_id), (_, cal_id), (_, dee_id)) =
      (hire(ada, "sue", "admin"), hire(ada, "cal"), hire(ada, "dee"))
    shut_out(ada, dee_id)
    stolen = [try_invite(thief, "eve"), reset(thief, cal_id), readmit(thief, dee_id)]
    adas_invitation = try_invite(ada, "fay")

    demote_and_shut_out(ada, sue_id)
    expect join("sue second", readmit(ada, sue_id).text_at("code")).status() == 204
    set_role(ada, sue_id, "admin")

    for given in stolen {
      expect outcome(join("thief", given.text_at("code"))) == "403 bad_code"
      code = reset(ada, given.text_at("id")).text_at("code")
      expect join("owner", code).status() == 204
    }

    expect join("fay", adas_invitation.text_at("code")).status() == 204
  })
}

test "readmitting ends every old way in, or says why not and changes nothing, whoever it's for" {
  with_server(() => {
    (ada, situation) = (log_in("ada"), each_situation())
    Situation { role, standing, is_disabled } = situation
    cal = set_up_colleague(ada, "cal", situation)

    reply = readmit(ada, cal.id)
    if role is :admin or not is_disabled {
      expect outcome(reply) == if role is :admin { "403 outranked" } else { "409 not_shut_out" }
      expect ada.get("/staff").json_at("staff.1") == cal.shown
      enable(ada, cal.id)
      expect can_log_in("cal", "cal password") == (standing is :joined)
      expect (join("cal", cal.latest_code()).status() == 204)
        == (standing is not :joined and not is_disabled)
      return
    }

    expect reply.status() == 201 and reply.text_at("role") == role.name
    for has_rejoined in [false, true] {
      if has_rejoined {
        expect join("cal second", reply.text_at("code")).status() == 204
      }

      expect try_log_in("cal", "cal password").status() == 401
      if cal.session is some(session) { expect session.get("/cases").status() == 401 }
      for code in cal.codes { expect outcome(join("thief", code)) == "403 bad_code" }
      expect can_log_in("cal", "cal second password") == has_rejoined
    }
  })
}

test "a stolen password doesn't work at any moment of a readmission, whatever fails" {
  with_server(() => {
    ada = log_in("ada")
    (_, bob_id) = hire(ada, "bob")
    shut_out(ada, bob_id)
    replies = simulate(() => tasks.map_index(4, i => {
      if i == 1 { readmit(ada, bob_id) } else { try_log_in("bob", "bob password") }
    }))

    expect not replies.any(reply => reply.end is :status(200))
    expect not can_log_in("bob", "bob password")

    // It was done whole or not at all, so an admin who wasn't answered can try again.
    bob = ada.get("/staff")
    expect bob.json_at("staff.1.disabled") == bob.json_at("staff.1.has_joined")
    is_done = bob.json_at("staff.1.disabled") == "false"
    if replies[1].end is :status(201) { expect is_done }
    expect outcome(readmit(ada, bob_id)) == if is_done { "409 not_shut_out" } else { "201" }
  })
}

test "a thief who's already signing in or changing the password keeps nothing after a readmission" {
  with_server(() => {
    ada = log_in("ada")
    (thief, bob_id) = hire(ada, "bob")
    (login, changed, readmitted) = in_any_order(
      () => tasks.all(
        () => try_log_in("bob", "bob password"),
        () => try_change(thief, "bob password", "the thief's password"),
        () => {
          shut_out(ada, bob_id)
          readmit(ada, bob_id)
        },
      )
    )

    expect readmitted.status() == 201
    for reply in [login, changed] {
      if reply.status() == 200 {
        expect as_user("thief").with_login(reply).get("/cases").status() == 401
      }
    }

    expect not can_log_in("bob", "bob password") and not can_log_in("bob", "the thief's password")
    expect join("bob second", readmitted.text_at("code")).status() == 204
  })
}
