// Signing in and out, and how long that lasts.
import server/scenarios { TestClient, wait }
import ../main { with_server }
import ./helpers/office { join, log_in, try_invite }

with scenarios

test "logging out ends that session and no other" {
  with_server(() => {
    (desk, laptop) = (log_in("ada"), log_in("ada"))
    expect desk.post("/logout", "").status() == 204
    expect desk.get("/cases").status() == 401 and laptop.get("/cases").status() == 200
  })
}

test "a code lasts a week, and a session 30 days" {
  with_server(() => {
    ada = log_in("ada")
    codes = ["cal", "dee"].map(name => try_invite(ada, name).text_at("code"))
    wait(7 * 24h - 1m)
    expect join("cal", codes[0]).status() == 204
    wait(2m)
    expect join("dee", codes[1]).status() == 403
    wait(23 * 24h - 2m)
    expect ada.get("/cases").status() == 200
    wait(2m)
    expect ada.get("/cases").status() == 401
  })
}

test "a member's 21st session ends their least recently used one" {
  with_server(() => {
    var sessions = List<TestClient>()
    for _ in 0..20 {
      sessions.push(log_in("ada"))
      wait(1m)
    }

    expect sessions[0].get("/cases").status() == 200
    wait(1m)
    sessions.push(log_in("ada"))
    for i, session in sessions {
      expect session.get("/cases").status() == if i == 1 { 401 } else { 200 }
    }
  })
}
