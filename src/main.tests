// These tests run the real server on a simulated network, disk and clock.
import json
import server/scenarios { Reply, TestClient, anonymous, as_user }

with scenarios

fn with_server(scene: fn()) {
  scenarios.run(main, settings: ["ADMIN_NAME=ada", "ADMIN_PASSWORD=ada password"], scene)
}

fn log_in(name: Str) -> TestClient {
  as_user(name)
    .with_login(anonymous().post("/login", "name={name}&password={name}+password", :form))
}

fn object(name: Str, value: Str) -> Text { json.object().put(name, value).finish() }

fn join(name: Str, code: Str) -> Reply {
  anonymous()
    .post("/join", json.object().put("code", code).put("password", "{name} password").finish())
}

// Has the admin invite someone, and returns their client and their id.
fn hire(admin: TestClient, name: Str, role: Str = "caseworker") -> (TestClient, Text) {
  invitation = admin.post("/staff", object("name", name))
  id = invitation.text_at("id")
  expect join(name, invitation.text_at("code")).status() == 204
  expect admin.patch("/staff/{id}", object("role", role)).text_at("role") == role
  (log_in(name), id)
}

test "only the admin manages staff, and someone who's disabled is shut out" {
  with_server(() => {
    ada = log_in("ada")
    (sue, _) = hire(ada, "sue", "supervisor")
    (cal, cal_id) = hire(ada, "cal")
    expect cal.get("/staff").text_at("staff.1.role") == "supervisor"
    expect sue.post("/staff", `{"name":"eve"}`).status() == 403
    expect cal.patch("/staff/{cal_id}", `{"role":"supervisor"}`).status() == 403
    expect ada.patch("/staff/{cal_id}", `{"role":"admin"}`).status() == 400
    expect ada.post("/staff", `{"name":"cal"}`).status() == 409
    expect join("eve", "a guess").status() == 403

    expect ada.patch("/staff/{cal_id}", `{"disabled":true}`).status() == 200
    expect cal.get("/staff").status() == 401
    expect ada.patch("/staff/{cal_id}", `{"disabled":false}`).status() == 200
    expect log_in("cal").get("/staff").status() == 200
  })
}

test "a password can be changed, or reset with a code that works once" {
  with_server(() => {
    ada = log_in("ada")
    (cal, cal_id) = hire(ada, "cal")
    expect cal.post("/password", `{"old_password":"cal password","password":"soon forgotten"}`)
        .status()
      == 200
    expect anonymous().post("/login", `{"name":"cal","password":"cal password"}`).status() == 401

    code = ada.post("/staff/{cal_id}/reset", "").text_at("code")
    expect join("cal", code).status() == 204
    expect join("eve", code).status() == 403
    expect log_in("cal").get("/staff").status() == 200
  })
}

test "only staff can open a case, and it needs a title" {
  with_server(() => {
    ada = log_in("ada")
    expect ada.post("/cases", `{"title":"Passport"}`).text_at("title") == "Passport"
    expect ada.post("/cases", `{"title":"  "}`).status() == 400
    expect anonymous().post("/cases", `{"title":"Passport"}`).status() == 401
  })
}
