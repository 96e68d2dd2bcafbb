// Opening and listing cases.
import server/scenarios { anonymous }
import ../main { with_server }
import ./helpers/casework { open_case }
import ./helpers/office { log_in }

with scenarios

test "only staff can open a case, and it needs a title" {
  with_server(() => {
    ada = log_in("ada")
    expect ada.post("/cases", `{"title":"Passport"}`).text_at("title") == "Passport"
    expect ada.post("/cases", `{"title":"  "}`).status() == 400
    expect anonymous().post("/cases", `{"title":"Passport"}`).status() == 401
  })
}

test "cases are listed newest first, in pages" {
  with_server(() => {
    ada = log_in("ada")
    for title in ["a", "b", "c"] { _ = open_case(ada, title) }
    first = ada.get("/cases?limit=2")
    expect first.int_at("cases.size") == 2 and first.text_at("cases.0.title") == "c"
    last = ada.get("/cases?limit=2&from={first.text_at("next")}")
    expect last.text_at("cases.0.title") == "a" and last.json_at("next") == "null"
  })
}

test "a case that doesn't exist isn't shown as an empty one" {
  with_server(() => {
    ada = log_in("ada")
    for list in ["", "/statements", "/conflicts", "/deadlines"] {
      expect ada.get("/cases/nothing{list}").status() == 404
    }
  })
}
