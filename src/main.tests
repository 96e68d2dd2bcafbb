// These tests run the real server on a simulated network, disk and clock.
import json
import server/scenarios { Reply, TestClient, anonymous, as_user }

with scenarios

fn with_server(scene: fn()) {
  scenarios.run(main, settings: ["ADMIN_NAME=ada", "ADMIN_PASSWORD=ada password"], scene)
}

fn log_in(name: Str) -> TestClient {
  as_user(name)
    .with_login(anonymous().post("/login", "name={name}&password={name}+password", :form))
}

fn object(name: Str, value: Str) -> Text { json.object().put(name, value).finish() }

fn join(name: Str, code: Str) -> Reply {
  anonymous()
    .post("/join", json.object().put("code", code).put("password", "{name} password").finish())
}

// Has the admin invite someone, and returns their client and their id.
fn hire(admin: TestClient, name: Str, role: Str = "caseworker") -> (TestClient, Text) {
  invitation = admin.post("/staff", object("name", name))
  id = invitation.text_at("id")
  expect join(name, invitation.text_at("code")).status() == 204
  expect admin.patch("/staff/{id}", object("role", role)).text_at("role") == role
  (log_in(name), id)
}

test "only the admin manages staff, and someone who's disabled is shut out" {
  with_server(() => {
    ada = log_in("ada")
    (sue, _) = hire(ada, "sue", "supervisor")
    (cal, cal_id) = hire(ada, "cal")
    expect cal.get("/staff").text_at("staff.1.role") == "supervisor"
    expect sue.post("/staff", `{"name":"eve"}`).status() == 403
    expect cal.patch("/staff/{cal_id}", `{"role":"supervisor"}`).status() == 403
    expect ada.patch("/staff/{cal_id}", `{"role":"admin"}`).status() == 400
    expect ada.post("/staff", `{"name":"cal"}`).status() == 409
    expect join("eve", "a guess").status() == 403

    expect ada.patch("/staff/{cal_id}", `{"disabled":true}`).status() == 200
    expect cal.get("/staff").status() == 401
    expect ada.patch("/staff/{cal_id}", `{"disabled":false}`).status() == 200
    expect log_in("cal").get("/staff").status() == 200
  })
}

test "a password can be changed, or reset with a code that works once" {
  with_server(() => {
    ada = log_in("ada")
    (cal, cal_id) = hire(ada, "cal")
    expect cal.post("/password", `{"old_password":"cal password","password":"soon forgotten"}`)
        .status()
      == 200
    expect anonymous().post("/login", `{"name":"cal","password":"cal password"}`).status() == 401

    code = ada.post("/staff/{cal_id}/reset", "").text_at("code")
    expect join("cal", code).status() == 204
    expect join("eve", code).status() == 403
    expect log_in("cal").get("/staff").status() == 200
  })
}

test "only staff can open a case, and it needs a title" {
  with_server(() => {
    ada = log_in("ada")
    expect ada.post("/cases", `{"title":"Passport"}`).text_at("title") == "Passport"
    expect ada.post("/cases", `{"title":"  "}`).status() == 400
    expect anonymous().post("/cases", `{"title":"Passport"}`).status() == 401
  })
}

// Returns the new case's path.
fn open_case(client: TestClient, title: Str = "Delayed passport") -> Text {
  "/cases/" + client.post("/cases", object("title", title)).text_at("id")
}

fn add_event(client: TestClient, case: Str, title: Str) -> Text {
  client.post("{case}/events", object("title", title)).text_at("id")
}

test "cases are listed newest first, in pages" {
  with_server(() => {
    ada = log_in("ada")
    for title in ["a", "b", "c"] { _ = open_case(ada, title) }
    first = ada.get("/cases?limit=2")
    expect first.int_at("cases.size") == 2 and first.text_at("cases.0.title") == "c"
    last = ada.get("/cases?limit=2&from={first.text_at("next")}")
    expect last.text_at("cases.0.title") == "a" and last.json_at("next") == "null"
  })
}

test "an event is corrected by its author or a supervisor, and only in its own case" {
  with_server(() => {
    ada = log_in("ada")
    (sue, cal, dee) = (hire(ada, "sue", "supervisor").0, hire(ada, "cal").0, hire(ada, "dee").0)
    (case, other_case) = (open_case(dee), open_case(dee))
    id = add_event(cal, case, "Leter")
    expect cal.post("/cases/nothing/events", `{"title":"Letter"}`).status() == 404
    expect cal.delete("{other_case}/events/{id}").status() == 404
    expect dee.patch("{case}/events/{id}", `{"title":"Call"}`).status() == 403
    expect dee.delete("{case}/events/{id}").status() == 403

    expect cal.patch("{case}/events/{id}", `{"title":"Letter"}`).status() == 200
    expect dee.get(case).text_at("events.0.title") == "Letter"
    expect sue.delete("{case}/events/{id}").status() == 204
    expect dee.get(case).int_at("events.size") == 0
  })
}
