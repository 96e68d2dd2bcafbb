// Choosing a password, and the ones that a readmission bars.
import json
import tasks
import server/scenarios { anonymous, as_user, power_loss, start }
import ../main { with_server }
import ./helpers/common { in_any_order, outcome }
import ./helpers/office {
  can_log_in, demote_and_shut_out, expect_barred, hire, id_of_ada, join, join_with, log_in,
  log_in_with, readmit, reset, shut_out, try_change, try_invite, try_log_in,
}

with scenarios

test "a password can be changed, or reset with a code that works once" {
  with_server(() => {
    ada = log_in("ada")
    (cal, cal_id) = hire(ada, "cal")
    expect try_change(cal, "cal password", "soon forgotten").status() == 200
    expect try_log_in("cal", "cal password").status() == 401

    code = reset(ada, cal_id).text_at("code")
    expect join("cal", code).status() == 204
    expect join("eve", code).status() == 403
    expect log_in("cal").get("/staff").status() == 200
  })
}

test "joining asks about the code, then the password, and then whether the code's holder has left" {
  with_server(() => {
    ada = log_in("ada")
    ((abe, abe_id), (_, rob_id)) = (hire(ada, "abe", "admin"), hire(ada, "rob"))
    shut_out(ada, rob_id)
    code = readmit(abe, rob_id).text_at("code")
    shut_out(ada, abe_id)
    expect outcome(join_with("short", "a guess")) == "403 bad_code"
    expect outcome(join_with("short", code)) == "400 bad_password"

    // So a code that its holder kept doesn't tell them which passwords are barred.
    expect outcome(join("rob", code)) == "403 bad_code"
  })
}

test "someone who repeats a request to join is told that it's done, and not that the code is bad" {
  with_server(() => {
    code = try_invite(log_in("ada"), "cal").text_at("code")

    // A key from someone who isn't signed in counts only if it's hard to guess.
    keyed = anonymous().with_header("idempotency-key", "3f1c9a52-7b0e-4d6a-9c11-58e2a7d4b903")
    body = json.object().put("code", code).put("password", "cal password").finish()
    expect keyed.post("/join", body).status() == 204
    expect outcome(keyed.post("/join", body)) == "409 already_done"
  })
}

test "a new password that's too short is refused before the old one is looked at" {
  with_server(() => {
    expect outcome(try_change(log_in("ada"), "a wrong guess", "short")) == "400 bad_password"
  })
}

test "a readmitted member can't join with their stolen password, or change back to it" {
  with_server(() => {
    ada = log_in("ada")
    (_, rob_id) = hire(ada, "rob")
    shut_out(ada, rob_id)
    code = readmit(ada, rob_id).text_at("code")
    expect_barred(join("rob", code))
    power_loss()
    start([])
    expect_barred(join("rob", code))
    expect try_log_in("rob", "rob password").status() == 401
    expect outcome(join("rob", "a guess")) == "403 bad_code"
    expect join_with("his second one", code).status() == 204

    rob = log_in_with("rob", "his second one")
    expect_barred(try_change(rob, "his second one", "rob password"))
    expect outcome(try_change(rob, "a wrong guess", "rob password")) == "403 bad_password"
    expect rob.get("/cases").status() == 200 and can_log_in("rob", "his second one")

    later_code = reset(ada, rob_id).text_at("code")
    expect_barred(join("rob", later_code))
    expect join_with("his second one", later_code).status() == 204
  })
}

test "a readmission bars a thief's password too, even after a reset, and for that member alone" {
  with_server(() => {
    ada = log_in("ada")
    ((thief, rob_id), (amy, _)) = (hire(ada, "rob"), hire(ada, "amy"))
    expect try_change(thief, "rob password", "the thief's own").status() == 200
    expect reset(ada, rob_id).status() == 201
    shut_out(ada, rob_id)
    code = readmit(ada, rob_id).text_at("code")
    for password in ["rob password", "the thief's own"] { expect_barred(join_with(password, code)) }
    expect join_with("his third one", code).status() == 204
    expect try_change(amy, "amy password", "rob password").status() == 200
  })
}

test "a readmission bars a password that came from the server's settings" {
  with_server(() => {
    abe = hire(log_in("ada"), "abe", "admin").0
    ada_id = id_of_ada(abe)
    demote_and_shut_out(abe, ada_id)
    code = readmit(abe, ada_id).text_at("code")
    expect_barred(join("ada", code))
    expect join("ada second", code).status() == 204
  })
}

test "a password that's being chosen during a readmission is either refused or barred by it" {
  with_server(() => {
    ada = log_in("ada")
    (thief, rob_id) = hire(ada, "rob")
    reset_code: Text? = if each(true, false) { reset(ada, rob_id).text_at("code") } else { none }

    (chosen, readmitted) = in_any_order(
      () => tasks.all(
        () => match reset_code {
          some(code) => join_with("the thief's own", code)
          none => try_change(thief, "rob password", "the thief's own")
        },
        () => {
          shut_out(ada, rob_id)
          readmit(ada, rob_id)
        },
      )
    )

    expect chosen.status() < 500 and not can_log_in("rob", "the thief's own")
    code = readmitted.text_at("code")
    expect_barred(join("rob", code))
    again = join_with("the thief's own", code)
    if chosen.status() < 400 { expect_barred(again) } else { expect again.status() == 204 }
  })
}

test "whatever fails, a password that ever signed a member in is barred by their readmission" {
  with_server(() => {
    ada = log_in("ada")
    (thief, rob_id) = hire(ada, "rob")
    _ = simulate(() => try_change(thief, "rob password", "the thief's own"))
    was_changed = can_log_in("rob", "the thief's own")
    shut_out(ada, rob_id)
    code = readmit(ada, rob_id).text_at("code")
    expect_barred(join("rob", code))
    expect join_with("the thief's own", code).status() == if was_changed { 400 } else { 204 }
  })
}

test "after 200 passwords, each new one takes a reset, and the first can still be barred" {
  set_time_limit(5m)
  with_server(() => {
    ada = log_in("ada")
    (rob, rob_id) = hire(ada, "rob")
    var thief = copy rob, password = "rob password"
    for count in 2..=200 {
      thief = as_user("thief").with_login(try_change(thief, password, "password {count} of 200"))
      password = "password {count} of 200"
    }

    expect outcome(try_change(thief, password, "one too many")) == "409 too_many_passwords"
    expect thief.get("/cases").status() == 200 and can_log_in("rob", password)

    shut_out(ada, rob_id)
    code = readmit(ada, rob_id).text_at("code")
    for tried in ["rob password", password] { expect_barred(join_with(tried, code)) }
    expect join_with("his second one", code).status() == 204

    readmitted = log_in_with("rob", "his second one")
    expect_barred(try_change(readmitted, "his second one", "rob password"))
    expect outcome(try_change(readmitted, "his second one", "his third one"))
      == "409 too_many_passwords"
    expect join_with("his third one", reset(ada, rob_id).text_at("code")).status() == 204
  })
}
