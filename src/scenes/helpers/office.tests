// Helpers for the staff and their accounts. Ada is the first admin.
import json
import server/scenarios { Reply, TestClient, anonymous, as_user }
import ./common { object, outcome }

pub fn log_in(name: Str) -> TestClient {
  as_user(name)
    .with_login(anonymous().post("/login", "name={name}&password={name}+password", :form))
}

pub fn try_log_in(name: Str, password: Str) -> Reply {
  anonymous().post("/login", json.object().put("name", name).put("password", password).finish())
}

pub fn can_log_in(name: Str, password: Str) -> Bool { try_log_in(name, password).status() == 200 }

pub fn try_invite(admin: TestClient, name: Str) -> Reply {
  admin.post("/staff", object("name", name))
}

pub fn join_with(password: Str, code: Str) -> Reply {
  anonymous().post("/join", json.object().put("code", code).put("password", password).finish())
}

pub fn join(name: Str, code: Str) -> Reply { join_with("{name} password", code) }

// Has the admin invite someone, and returns their client and their id.
pub fn hire(admin: TestClient, name: Str, role: Str = "caseworker") -> (TestClient, Text) {
  invitation = admin.post("/staff", object("name", name))
  id = invitation.text_at("id")
  expect join(name, invitation.text_at("code")).status() == 204
  expect admin.patch("/staff/{id}", object("role", role)).text_at("role") == role
  (log_in(name), id)
}

pub fn shut_out(admin: TestClient, id: Str) {
  expect admin.patch("/staff/{id}", `{"disabled":true}`).status() == 200
}

pub fn readmit(admin: TestClient, id: Str) -> Reply { admin.post("/staff/{id}/readmit", "") }

pub fn try_change(client: TestClient, from: Str, to: Str) -> Reply {
  client.post("/password", json.object().put("old_password", from).put("password", to).finish())
}

pub fn expect_barred(reply: Reply) {
  expect outcome(reply) == "400 bad_password" and reply.text_at("message").contains("haven't used")
}
