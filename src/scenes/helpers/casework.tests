// Helpers for working on a case. `case` is always the case's path.
import json
import server/scenarios { Reply, TestClient }
import ../../main { with_server }
import ./common { ids_at, object }
import ./office { hire, log_in }

// Returns the new case's path.
pub fn open_case(client: TestClient, title: Str = "Delayed passport") -> Text {
  "/cases/" + client.post("/cases", object("title", title)).text_at("id")
}

// Returns the new event's id.
pub fn add_event(client: TestClient, case: Str, title: Str) -> Text {
  client.post("{case}/events", object("title", title)).text_at("id")
}

pub fn delete_event(client: TestClient, case: Str, event: Str) -> Reply {
  client.delete("{case}/events/{event}")
}

pub fn rename(client: TestClient, case: Str, event: Str, title: Str) -> Reply {
  client.patch("{case}/events/{event}", object("title", title))
}

// An event's titles, from its first to its present one.
pub fn titles(client: TestClient, case: Str, event: Str) -> List<Text> {
  shown = client.get("{case}/events/{event}")
  List.filled_by(shown.int_at("renamings.size"), i => shown.text_at("renamings.{i}.was"))
    + [shown.text_at("title")]
}

pub fn during(period: Str) -> Text {
  json.object().put("type", "during").put("period", period).finish()
}

pub fn between(earliest: Str?, latest: Str?) -> Text {
  var when = json.object().put("type", "between")
  if earliest is some(period) { when = when.put("earliest", period) }
  if latest is some(period) { when = when.put("latest", period) }
  when.finish()
}

pub fn after(event: Str, min_days: Int, max_days: Int? = none) -> Text {
  limit = if max_days is some(days) { "{days}" } else { "null" }
  "\{\"type\":\"after\",\"event\":\"{event}\",\"min_days\":{min_days},\"max_days\":{limit}}"
}

pub fn say(
  client: TestClient,
  case: Str,
  event: Str,
  when: Str,
  source: Str = "A letter",
) -> Reply {
  client.post(
    "{case}/statements",
    "\{\"event\":\"{event}\",\"when\":{when},\"source\":{json.quote(source)}}",
  )
}

// Adds a statement that has to get that status, and returns its id.
pub fn said(
  client: TestClient,
  case: Str,
  event: Str,
  when: Str,
  status: Str = "accepted",
) -> Text {
  reply = say(client, case, event, when)
  expect reply.status() == 201 and reply.text_at("status") == status
  reply.text_at("id")
}

// Sends a statement's route just a reason. The action is "withdraw", "accept" or "dismiss".
pub fn decide(client: TestClient, case: Str, id: Str, action: Str) -> Reply {
  client.post("{case}/statements/{id}/{action}", `{"reason":"Checked the file"}`)
}

pub fn withdraw(client: TestClient, case: Str, id: Str) -> Reply {
  decide(client, case, id, "withdraw")
}

pub fn dismiss(client: TestClient, case: Str, id: Str) -> Reply {
  decide(client, case, id, "dismiss")
}

pub fn accept(client: TestClient, case: Str, id: Str, losers: List<Text>) -> Reply {
  body = json.object().put("reason", "The postmark").put("withdraw", losers).finish()
  client.post("{case}/statements/{id}/accept", body)
}

// The chronology, with a line such as "Letter 2026-03-01 null" for each event.
pub fn ranges(client: TestClient, case: Str) -> List<Text> {
  reply = client.get(case)
  List.filled_by(reply.int_at("events.size"), i => {
    ["title", "earliest", "latest"]
      .map(name => reply.json_at("events.{i}.{name}").replace("\"", ""))
      .join(" ")
  })
}

// The chronology's titles and steps, as in "Letter 1, Transfer null, Call 2".
pub fn numbered(client: TestClient, case: Str) -> Text {
  reply = client.get(case)
  lines = List.filled_by(reply.int_at("events.size"), i => {
    "{reply.text_at("events.{i}.title")} {reply.json_at("events.{i}.step")}"
  })

  lines.join(", ")
}

// Returns the order and the days from the first event to the second, as in "before 1 null".
pub fn order(client: TestClient, case: Str, first: Str, second: Str) -> Text {
  reply = client.get("{case}/order?first={first}&second={second}")
  "{reply.text_at("order")} {reply.json_at("min_days")} {reply.json_at("max_days")}"
}

pub fn deadline_body(
  start: Str,
  end: Str,
  days: Int,
  count: Str,
  holidays: List<Text> = [],
) -> Text {
  var body = json.object()
    .put("title", "Reply")
    .put("source", "The act")
    .put("start", start)
    .put("end", end)
    .put("days", days)
    .put("count", count)
  if not holidays.is_empty() { body = body.put("holidays", holidays) }
  body.finish()
}

// Adds a deadline, and returns its path.
pub fn deadline(
  client: TestClient,
  case: Str,
  start: Str,
  end: Str,
  days: Int,
  count: Str = "calendar",
  holidays: List<Text> = [],
) -> Text {
  reply = client.post("{case}/deadlines", deadline_body(start, end, days, count, holidays))
  expect reply.status() == 201
  path = "{case}/deadlines/{reply.text_at("id")}"
  expect client.get(path).body == reply.body
  path
}

pub fn withdraw_deadline(client: TestClient, path: Str, reason: Str = "The wrong law") -> Reply {
  client.post("{path}/withdraw", object("reason", reason))
}

// The verdict, the first and last due dates, and the fewest and most days late.
pub fn findings(client: TestClient, path: Str) -> Text {
  shown = client.get(path)
  ["verdict", "due_earliest", "due_latest", "min_days_late", "max_days_late"]
    .map(name => shown.json_at(name).replace("\"", ""))
    .join(" ")
}

// The ids behind the verdict, oldest first.
pub fn because(client: TestClient, path: Str) -> List<Text> {
  ids_at(client.get(path), "because").sorted()
}

// Sue is a supervisor. Bob has opened the case, and added its two events.
pub data Desk {
  sue: TestClient,
  bob: TestClient,
  cyd: TestClient,
  case: Text,
  from: Text,
  to: Text,
}

pub fn with_desk(scene: fn(Desk)) {
  with_server(() => {
    ada = log_in("ada")
    (sue, bob, cyd) = (hire(ada, "sue", "supervisor").0, hire(ada, "bob").0, hire(ada, "cyd").0)
    case = open_case(bob)
    (from, to) = (add_event(bob, case, "Start"), add_event(bob, case, "End"))
    scene(Desk { sue, bob, cyd, case, from, to })
  })
}

// Gives the scene an admin, a new case, and the ids of its events, which have those titles.
pub fn with_events(titles: [Str], scene: fn(TestClient, Str, [Text])) {
  with_server(() => {
    ada = log_in("ada")
    case = open_case(ada)
    scene(ada, case, titles.map(title => add_event(ada, case, title)))
  })
}
