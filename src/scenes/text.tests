// What a title, a source or a reason may be.
import server/scenarios { Reply, TestClient }
import ../main { with_server }
import ./helpers/casework {
  add_event, during, open_case, rename, said, say, titles, with_events, withdraw,
}
import ./helpers/common { object }
import ./helpers/office { log_in }

with scenarios

// Sends the text to each route that takes one, and returns the replies, each with the path of the
// field that shows it. The case needs a `letter` with three statements that are set `aside`.
fn send_everywhere(
  client: TestClient,
  case: Str,
  letter: Str,
  aside: [Text],
  text: Str,
) -> List<(Reply, Text)> {
  (title, reason) = (object("title", text), object("reason", text))
  [
    (client.post("/cases", title), "title"),
    (client.post("{case}/events", title), "title"),
    (rename(client, case, letter, text), "title"),
    (say(client, case, letter, during("2026"), text), "source"),
    (client.post("{case}/statements/{aside[0]}/withdraw", reason), "decisions.0.reason"),
    (client.post("{case}/statements/{aside[1]}/accept", reason), "decisions.0.reason"),
    (client.post("{case}/statements/{aside[2]}/dismiss", reason), "decisions.0.reason"),
  ]
}

// Expects each route to keep the text as it was sent, or else to refuse it as it does a space.
fn expect_text(text: Str, shows: Bool) {
  with_server(() => {
    ada = log_in("ada")
    case = open_case(ada)
    letter = add_event(ada, case, "Letter")
    march = said(ada, case, letter, during("2026-03"))
    aside = List.filled_by(3, _ => said(ada, case, letter, during("2026-04"), "set_aside"))
    expect withdraw(ada, case, march).status() == 200

    paths = ["/cases", case, "{case}/statements"]
    before = paths.map(path => ada.get(path).body)
    blanks = send_everywhere(ada, case, letter, aside, " ")
    for i, (reply, field) in send_everywhere(ada, case, letter, aside, text) {
      if shows {
        expect reply.text_at(field) == text
      } else {
        expect reply.status() == 400 and reply.body == blanks[i].0.body
      }
    }

    if shows {
      expect ada.get("/cases").text_at("cases.0.title") == text
      expect titles(ada, case, letter) == ["Letter", text]
    } else {
      expect paths.map(path => ada.get(path).body) == before
    }
  })
}

test "a title, a source or a reason that shows nothing is refused as a blank one is" {
  expect_text(
    each("\u{200b}", "\u{200b} \u{feff}", "\u{ad}", "\u{3164}", "\u{0}", ""),
    shows: false,
  )
}

test "text that shows anything is kept as it was sent" {
  expect_text(each("?", "a\u{200b}b", " \u{200b}e\u{301}\n"), shows: true)
}

test "a title has at most 200 characters, and a source or a reason 1,000, whatever their bytes" {
  with_events(["Letter"], (ada, case, ids) => {
    events = "{case}/events"
    expect ada.post(events, object("title", "😀".repeat(200))).status() == 201
    expect_bad_field(ada.post(events, object("title", "😀".repeat(201))), "title")

    (longest, too_long) = ("😀".repeat(1_000), "😀".repeat(1_001))
    statement = say(ada, case, ids[0], during("2026"), longest)
    expect statement.status() == 201
    expect_bad_field(say(ada, case, ids[0], during("2026"), too_long), "source")

    withdrawal = "{case}/statements/{statement.text_at("id")}/withdraw"
    expect_bad_field(ada.post(withdrawal, object("reason", too_long)), "reason")
    expect ada.post(withdrawal, object("reason", longest)).status() == 200
  })
}

fn expect_bad_field(reply: Reply, field: Str) {
  expect reply.status() == 400 and reply.text_at("field") == field
}
