// Opening and listing cases.
import server/scenarios { anonymous, wait }
import ../main { with_server }
import ./helpers/casework { open_case }
import ./helpers/common { object, outcome }
import ./helpers/office { hire, log_in }

with scenarios

test "only staff can open a case, and it needs a title" {
  with_server(() => {
    ada = log_in("ada")
    expect ada.post("/cases", `{"title":"Passport"}`).text_at("title") == "Passport"
    expect ada.post("/cases", `{"title":"  "}`).status() == 400
    expect anonymous().post("/cases", `{"title":"Passport"}`).status() == 401
  })
}

test "cases are listed newest first, in pages" {
  with_server(() => {
    ada = log_in("ada")
    for title in ["a", "b", "c"] { _ = open_case(ada, title) }
    first = ada.get("/cases?limit=2")
    expect first.int_at("cases.size") == 2 and first.text_at("cases.0.title") == "c"
    last = ada.get("/cases?limit=2&from={first.text_at("next")}")
    expect last.text_at("cases.0.title") == "a" and last.json_at("next") == "null"
  })
}

test "a case that doesn't exist isn't shown as an empty one" {
  with_server(() => {
    ada = log_in("ada")
    for list in ["", "/statements", "/conflicts", "/deadlines"] {
      expect ada.get("/cases/nothing{list}").status() == 404
    }
  })
}

test "an idempotency key stands for one member's one request, for a day" {
  with_server(() => {
    ada = log_in("ada").with_header("idempotency-key", "once")
    amy = hire(log_in("ada"), "amy").0.with_header("idempotency-key", "once")
    first = open_case(ada)
    expect outcome(ada.post("/cases", object("title", "Another title"))) == "409 key_reused"
    amys = open_case(amy)
    expect amys != first

    wait(23h)
    expect open_case(ada) == first
    wait(2h)
    expect not [first, amys].has(open_case(ada))
    expect ada.get("/cases").int_at("cases.size") == 3
  })
}
