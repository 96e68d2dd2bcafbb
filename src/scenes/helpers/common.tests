// Helpers for writing requests and reading replies, on any subject.
import json
import server/scenarios { Reply }

pub fn object(name: Str, value: Str) -> Text { json.object().put(name, value).finish() }

// A reply's status, and its error if it has one, as in "403 not_yours". An error has to come with a
// message in words.
pub fn outcome(reply: Reply) -> Text {
  if reply.status() < 400 { return "{reply.status()}" }
  expect reply.text_at("message").words().count() >= 3
  "{reply.status()} {reply.text_at("error")}"
}

// The ids of a list of statements in a reply.
pub fn ids_at(reply: Reply, path: Str) -> List<Text> {
  List.filled_by(reply.int_at("{path}.size"), i => reply.text_at("{path}.{i}.id"))
}

// Has the test run again with the server's tasks in other orders, and with no faults.
pub fn in_any_order<T>(work: fn() -> T) -> T { simulate(only: [], work) }
