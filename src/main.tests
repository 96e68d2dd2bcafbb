// These tests run the real server on a simulated network, disk and clock.
import server/scenarios { TestClient, anonymous, as_user }

with scenarios

fn with_server(scene: fn()) {
  scenarios.run(main, settings: ["ADMIN_NAME=ada", "ADMIN_PASSWORD=ada password"], scene)
}

fn log_in(name: Str) -> TestClient {
  as_user(name)
    .with_login(anonymous().post("/login", "name={name}&password={name}+password", :form))
}

test "only staff can open a case, and it needs a title" {
  with_server(() => {
    ada = log_in("ada")
    expect ada.post("/cases", `{"title":"Passport"}`).text_at("title") == "Passport"
    expect ada.post("/cases", `{"title":"  "}`).status() == 400
    expect anonymous().post("/cases", `{"title":"Passport"}`).status() == 401
  })
}
