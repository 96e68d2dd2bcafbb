// Inviting, promoting, shutting out and resetting members, and the codes that they join with.
import tasks
import unicode
import server/scenarios { anonymous }
import ../main { with_server }
import ./helpers/common { in_any_order, outcome }
import ./helpers/office {
  can_log_in, each_situation, enable, hire, id_of_ada, join, log_in, readmit, reset, set_role,
  set_up_colleague, shut_out, Situation, try_change, try_invite, try_log_in,
}

with scenarios

test "only the admin manages staff, and someone who's disabled is shut out" {
  with_server(() => {
    ada = log_in("ada")
    (sue, _) = hire(ada, "sue", "supervisor")
    (cal, cal_id) = hire(ada, "cal")
    expect cal.get("/staff").text_at("staff.1.role") == "supervisor"
    expect try_invite(sue, "eve").status() == 403
    expect cal.patch("/staff/{cal_id}", `{"role":"supervisor"}`).status() == 403
    expect try_invite(ada, "cal").status() == 409
    expect join("eve", "a guess").status() == 403

    shut_out(ada, cal_id)
    expect cal.get("/staff").status() == 401
    enable(ada, cal_id)
    expect log_in("cal").get("/staff").status() == 200
  })
}

test "an admin who leaves can be shut out, and the office always keeps one" {
  with_server(() => {
    ada = log_in("ada")
    (abe, abe_id) = hire(ada, "abe", "admin")
    ada_id = id_of_ada(ada)
    expect ada.patch("/staff/{ada_id}", `{"disabled":true}`).status() == 403

    statuses = in_any_order(() => tasks.map_index(2, i => {
      [ada, abe][i].patch("/staff/{[abe_id, ada_id][i]}", `{"disabled":true}`).status()
    }))

    expect statuses.count(status => status == 200) == 1
    for i, admin in [ada, abe] {
      expect admin.get("/staff").status() == if statuses[i] == 200 { 200 } else { 401 }
    }
  })
}

test "inviting a namesake of someone who hasn't rejoined is refused, and leaves them their code" {
  with_server(() => {
    ada = log_in("ada")
    (_, bob_id) = hire(ada, "bob", "supervisor")
    action = each("reset", "readmit")
    if action == "readmit" { shut_out(ada, bob_id) }
    code = ada.post("/staff/{bob_id}/{action}", "").text_at("code")
    staff = ada.get("/staff").body

    expect outcome(try_invite(ada, "Bob")) == "409 taken"
    expect ada.get("/staff").body == staff
    expect join("bob second", code).status() == 204
    expect try_log_in("bob", "bob second password").text_at("role") == "supervisor"
  })
}

test "nobody is invited twice, and someone who lost their invitation's code gets a reset" {
  with_server(() => {
    ada = log_in("ada")
    kim = try_invite(ada, "kim")
    expect outcome(try_invite(ada, "Kim")) == "409 taken"
    set_role(ada, kim.text_at("id"), "admin")
    expect outcome(try_invite(ada, "Kim")) == "409 taken"
    expect join("kim", kim.text_at("code")).status() == 204

    keyed = ada.with_header("idempotency-key", "once")
    lee = try_invite(keyed, "lee")
    expect outcome(try_invite(keyed, "lee")) == "409 already_done"
    expect ada.get("/staff").int_at("staff.size") == 3
    given = reset(ada, lee.text_at("id"))
    expect given.status() == 201
    expect outcome(join("lee", lee.text_at("code"))) == "403 bad_code"
    expect join("lee", given.text_at("code")).status() == 204
  })
}

test "an invitation makes a new caseworker or changes nothing, whoever has the name" {
  with_server(() => {
    (ada, situation) = (log_in("ada"), each_situation())
    Situation { role, standing, is_disabled } = situation
    for name in ["cal", "Élan", "cal@office.example"] {
      member = set_up_colleague(ada, name, situation)
      staff = ada.get("/staff")
      for spelling in [name, unicode.upper(name), unicode.lower(name)] {
        expect outcome(try_invite(ada, spelling)) == "409 taken"
        expect ada.get("/staff").body == staff.body
      }

      // A name that's only like theirs gets an account of its own.
      newcomer = try_invite(ada, "mc{name}")
      expect newcomer.text_at("role") == "caseworker" and not staff.contains(newcomer.text_at("id"))
      expect join("newcomer", newcomer.text_at("code")).status() == 204
      expect not can_log_in(name, "newcomer password")

      // They get in as they would have. Shutting them out had already ended their code.
      enable(ada, member.id)
      if standing is :joined or not is_disabled {
        if standing is not :joined { expect join(name, member.latest_code()).status() == 204 }
        expect try_log_in(name, "{name} password").text_at("role") == role.name
      }
    }
  })
}

test "of two admins who invite one name at once, one gets a code that works, and one gets 409" {
  with_server(() => {
    ada = log_in("ada")
    admins = [ada, hire(ada, "abe", "admin").0]
    replies = in_any_order(() => tasks.map_index(2, i => try_invite(admins[i], "kim")))
    expect replies.map(reply => outcome(reply)).sorted() == ["201", "409 taken"]
    for reply in replies {
      if reply.status() == 201 { expect join("kim", reply.text_at("code")).status() == 204 }
    }
  })
}

test "resetting someone who's shut out says why it's refused" {
  with_server(() => {
    ada = log_in("ada")
    (_, cal_id) = hire(ada, "cal")
    shut_out(ada, cal_id)
    expect outcome(reset(ada, cal_id)) == "409 shut_out"
  })
}

test "resetting an admin, or yourself, says in a sentence why it's refused" {
  with_server(() => {
    ada = log_in("ada")
    for id in [hire(ada, "abe", "admin").1, id_of_ada(ada)] {
      for action in ["reset", "readmit"] {
        refusal = ada.post("/staff/{id}/{action}", "")
        expect outcome(refusal) == "403 outranked"
        expect refusal.text_at("message")
          == "an admin's password can't be reset while they're an admin"
      }
    }
  })
}

test "a reset either works or says why not and changes nothing, whoever it's for" {
  with_server(() => {
    (ada, situation) = (log_in("ada"), each_situation())
    Situation { role, standing, is_disabled } = situation
    cal = set_up_colleague(ada, "cal", situation)

    reply = reset(ada, cal.id)
    if role is :admin or is_disabled {
      expect outcome(reply) == if role is :admin { "403 outranked" } else { "409 shut_out" }
      expect ada.get("/staff").json_at("staff.1") == cal.shown
      enable(ada, cal.id)
      expect can_log_in("cal", "cal password") == (standing is :joined)
    } else {
      expect reply.status() == 201 and reply.json_at("has_joined") == "false"
      expect join("cal second", reply.text_at("code")).status() == 204
      expect can_log_in("cal", "cal second password") and not can_log_in("cal", "cal password")
      expect ada.get("/staff").text_at("staff.1.role") == role.name
    }
  })
}

test "a code stops working once the admin who was given it is shut out or demoted" {
  with_server(() => {
    ada = log_in("ada")
    ((abe, abe_id), (cal, cal_id)) = (hire(ada, "abe", "admin"), hire(ada, "cal"))
    invitation = try_invite(abe, "eve")
    cals_reset = reset(abe, cal_id)
    expect cal.get("/cases").status() == 401
    adas_invitation = try_invite(ada, "dee")
    change = each(`{"disabled":true}`, `{"role":"supervisor"}`)
    expect ada.patch("/staff/{abe_id}", change).status() == 200

    for (name, given) in [("eve", invitation), ("cal", cals_reset)] {
      expect outcome(join(name, given.text_at("code"))) == "403 bad_code"

      // Another admin can start again, which doesn't bring the old code back.
      code = reset(ada, given.text_at("id")).text_at("code")
      expect outcome(join(name, given.text_at("code"))) == "403 bad_code"
      expect join(name, code).status() == 204
      expect log_in(name).get("/cases").status() == 200
    }

    expect join("dee", adas_invitation.text_at("code")).status() == 204
  })
}

test "a code works again once the admin who was given it is enabled or promoted again" {
  with_server(() => {
    ada = log_in("ada")
    (abe, abe_id) = hire(ada, "abe", "admin")
    code = try_invite(abe, "eve").text_at("code")
    is_demoted = each(true, false)
    if is_demoted { set_role(ada, abe_id, "supervisor") } else { shut_out(ada, abe_id) }
    expect outcome(join("eve", code)) == "403 bad_code"
    if is_demoted { set_role(ada, abe_id, "admin") } else { enable(ada, abe_id) }
    expect join("eve", code).status() == 204
  })
}

test "every refusal about an account is explained, whoever it's for and whoever asks" {
  with_server(() => {
    (ada, situation) = (log_in("ada"), each_situation())
    cal = set_up_colleague(ada, "cal", situation)
    _ = outcome(try_log_in("cal", "cal password"))

    ada_id = id_of_ada(ada)
    for caller in [anonymous(), hire(ada, "sue", "supervisor").0, ada] {
      for name in ["cal", "ada", ""] { _ = outcome(try_invite(caller, name)) }
      for id in [cal.id, ada_id, "nobody"] {
        _ = outcome(reset(caller, id))
        _ = outcome(readmit(caller, id))
        _ = outcome(caller.patch("/staff/{id}", situation.change()))
      }

      for old_password in ["a wrong guess", "ada password"] {
        _ = outcome(try_change(caller, old_password, "password"))
      }
    }

    for tried in cal.codes + ["a guess"] { _ = outcome(join("cal", tried)) }
  })
}
