// Helpers for the staff and their accounts. Ada is the first admin.
import json
import server/scenarios { Reply, TestClient, anonymous, as_user }
import ../../access { Role }
import ./common { object, outcome }

pub fn log_in(name: Str) -> TestClient {
  as_user(name)
    .with_login(anonymous().post("/login", "name={name}&password={name}+password", :form))
}

pub fn try_log_in(name: Str, password: Str) -> Reply {
  anonymous().post("/login", json.object().put("name", name).put("password", password).finish())
}

pub fn can_log_in(name: Str, password: Str) -> Bool { try_log_in(name, password).status() == 200 }

pub fn log_in_with(name: Str, password: Str) -> TestClient {
  as_user(name).with_login(try_log_in(name, password))
}

pub fn id_of_ada(client: TestClient) -> Text { client.get("/staff").text_at("staff.0.id") }

pub fn try_invite(admin: TestClient, name: Str) -> Reply {
  admin.post("/staff", object("name", name))
}

pub fn join_with(password: Str, code: Str) -> Reply {
  anonymous().post("/join", json.object().put("code", code).put("password", password).finish())
}

// Joins with the password that `log_in` uses for that name.
pub fn join(name: Str, code: Str) -> Reply { join_with("{name} password", code) }

// Has the admin invite someone, and returns their client and their id.
pub fn hire(admin: TestClient, name: Str, role: Str = "caseworker") -> (TestClient, Text) {
  invitation = try_invite(admin, name)
  id = invitation.text_at("id")
  expect join(name, invitation.text_at("code")).status() == 204
  set_role(admin, id, role)
  (log_in(name), id)
}

pub fn set_role(admin: TestClient, id: Str, role: Str) {
  reply = admin.patch("/staff/{id}", object("role", role))
  expect reply.status() == 200 and reply.text_at("role") == role
}

pub fn shut_out(admin: TestClient, id: Str) {
  expect admin.patch("/staff/{id}", `{"disabled":true}`).status() == 200
}

// An admin has to be demoted before they can be readmitted.
pub fn demote_and_shut_out(admin: TestClient, id: Str) {
  expect admin.patch("/staff/{id}", `{"role":"supervisor","disabled":true}`).status() == 200
}

pub fn enable(admin: TestClient, id: Str) {
  expect admin.patch("/staff/{id}", `{"disabled":false}`).status() == 200
}

pub fn reset(admin: TestClient, id: Str) -> Reply { admin.post("/staff/{id}/reset", "") }

pub fn readmit(admin: TestClient, id: Str) -> Reply { admin.post("/staff/{id}/readmit", "") }

// Asks to change the client's password.
pub fn try_change(client: TestClient, from: Str, to: Str) -> Reply {
  client.post("/password", json.object().put("old_password", from).put("password", to).finish())
}

pub fn expect_barred(reply: Reply) {
  expect outcome(reply) == "400 bad_password" and reply.text_at("message").contains("haven't used")
}

// How far a member has got with their account.
pub type Standing = invited | joined | reset

pub data Situation { role: Role, standing: Standing, is_disabled: Bool }

// Has the test run once for every role and standing, both shut out and not.
pub fn each_situation() -> Situation {
  Situation { role: each(Role.all), standing: each(Standing.all), is_disabled: each(true, false) }
}

// The body of a `PATCH /staff/:id`.
pub fn Situation.change(self) -> Text {
  json.object().put("role", @role.name).put("disabled", @is_disabled).finish()
}

// `codes` has each one that was made for them, oldest first. They have a `session` if they ever
// joined. `shown` is their entry in `GET /staff`.
pub data Colleague { id: Text, codes: List<Text>, session: TestClient?, shown: Text }

pub fn Colleague.latest_code(self) -> Text { @codes[@codes.size - 1] }

// Invites someone, and puts them in that situation.
pub fn set_up_colleague(admin: TestClient, name: Str, situation: Situation) -> Colleague {
  invitation = try_invite(admin, name)
  id = invitation.text_at("id")
  var codes: List<Text> = [invitation.text_at("code")], session: TestClient? = none
  if situation.standing is not :invited {
    expect join(name, codes[0]).status() == 204
    session = log_in_with(name, "{name} password")
  }

  if situation.standing is :reset { codes.push(reset(admin, id).text_at("code")) }

  shown = admin.patch("/staff/{id}", situation.change())
  expect shown.status() == 200 and shown.text_at("role") == situation.role.name
  expect shown.json_at("has_joined") == "{situation.standing is :joined}"
    and shown.json_at("disabled") == "{situation.is_disabled}"
  Colleague { id, codes, session, shown: shown.body }
}
