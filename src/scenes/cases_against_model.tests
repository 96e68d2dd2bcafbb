// Compares the server's cases with the plain model in ../model.tests, over any run of actions.
import json
import server/scenarios { TestClient, power_loss, start }
import ../main { with_server }
import ../model { Saying }
import ./helpers/casework {
  accept, add_event, because, deadline, decide, dismiss, findings, open_case, rename, say, withdraw,
  withdraw_deadline,
}
import ./helpers/common { ids_at, outcome }
import ./helpers/office { hire, log_in }

with scenarios

// A number picks one of the statements so far. `prefer` accepts it, and withdraws whatever it
// takes.
type Action =
  | say(Saying)
  | say_three(Saying, Saying, Saying)
  | withdraw(u8)
  | prefer(u8)
  | dismiss(u8)
  | rename(model.EventNumber)

// Most turns are in the first case, so that it gets crowded.
data Turn { action: Action, case: Int where 0 <= it <= 3 }
type Turns = List<Turn> where it.size <= 25

// What the model knows of a statement. `text` and `contradicted` are as they were first shown.
data Said {
  saying: Saying,
  text: Text,
  contradicted: Text,
  status: Text,
  decisions: List<Text> = [],
}

// A case on the server, and what the model knows of it. `client` is a supervisor, and `author` is
// the caseworker who adds the statements.
type Trial {
  client: TestClient,
  author: TestClient,
  case: Text,
  events: List<Text>,
  said: Map<Text, Said> = Map(),
}

fn Trial.new(client: TestClient, author: TestClient) -> Trial {
  case = open_case(client)
  events = List.filled_by(model.event_count, i => add_event(client, case, "{i}"))
  Trial { client, author, case, events }
}

fn Trial.with_status(self, status: Str) -> List<Text> {
  @said.keys().filter(id => @said[id].status == status)
}

fn Trial.sayings_of(self, ids: [Text]) -> List<Saying> {
  ids.map(id => @said.get(id)?.saying else panic("the server made up an id"))
}

fn Trial.fits(self, id: Str) -> Bool {
  model.are_consistent(@sayings_of(@with_status("accepted") + [id]))
}

// Expects a chain of accepted statements that contradicts this one, with nothing to spare.
fn Trial.expect_objection(self, id: Str, chain: List<Text>) {
  expect chain.all(link => @with_status("accepted").has(link))
    and not model.are_consistent(@sayings_of(chain + [id]))
  for left_out in chain {
    expect model.are_consistent(@sayings_of(chain.filter(link => link != left_out) + [id]))
  }
}

// Expects a chain of accepted statements that keeps b at most `days` after a, with nothing to
// spare.
fn Trial.expect_reason(self, chain: List<Text>, a: Int, b: Int, days: Int?) {
  expect chain.all(link => @with_status("accepted").has(link))
  expect model.most_days(@sayings_of(chain)).get((a, b)) == days
  for left_out in chain {
    expect model.most_days(@sayings_of(chain.filter(link => link != left_out))).get((a, b)) != days
  }
}

fn Trial.say(edit self, saying: Saying) {
  fits = model.are_consistent(@sayings_of(@with_status("accepted")) + [saying])
  status: Text = if fits { "accepted" } else { "set_aside" }
  reply = say(@author, @case, @events[saying.event], saying.json(@events))
  expect reply.text_at("status") == status
  (id, contradicted) = (reply.text_at("id"), reply.json_at("contradicted"))
  @said[id] = Said { saying, text: reply.text_at("text"), contradicted, status }
  chain = json.decode<List<Text>>(contradicted)
  if fits { expect chain.is_empty() } else { @expect_objection(id, chain) }
}

fn Trial.move(edit self, id: Str, status: Str) {
  @said[id].status = status
  @said[id].decisions.push(status)
}

// Withdraws or dismisses the statement, which has to work exactly when its status is in `from`.
fn Trial.decide(edit self, id: Str, action: Str, from: [Str], to: Str) {
  may = from.has(@said[id].status)
  expect decide(@client, @case, id, action).status() == if may { 200 } else { 409 }
  if may { @move(id, to) }
}

// Its author tries first, and then a supervisor, who's needed only if one accepted it.
fn Trial.withdraw(edit self, id: Str) {
  expected = match (@said[id].status, @said[id].decisions.has("accepted")) {
    ("withdrawn" | "dismissed", _) => "409 wrong_status"
    (_, true) => "403 ruled_on"
    (_, false) => "200"
  }

  expect outcome(withdraw(@author, @case, id)) == expected
  if expected == "200" { return @move(id, "withdrawn") }
  @decide(id, "withdraw", ["accepted", "set_aside"], "withdrawn")
}

fn Trial.prefer(edit self, id: Str) {
  var losers = List<Text>()
  while not @fits(id) {
    chain = ids_at(accept(@client, @case, id, losers), "chain")
    @expect_objection(id, chain)
    @move(chain[0], "withdrawn")
    losers.push(chain[0])
  }

  expect accept(@client, @case, id, losers).status() == 200
  @move(id, "accepted")
}

fn pick(ids: List<Text>, n: u8) -> Text? { ids.get(n % max(ids.size, 1)) }

fn Trial.act(edit self, action: Action) {
  match action {
    :say(saying) => @say(saying)
    :say_three(first, second, third) => for saying in [first, second, third] { @say(saying) }
    :withdraw(n) => if pick(@said.keys(), n) is some(id) { @withdraw(id) }
    :prefer(n) => if pick(@with_status("set_aside"), n) is some(id) { @prefer(id) }
    :dismiss(n) => if pick(@with_status("set_aside") + @said.keys().first_items(1), n) is some(id) {
      @decide(id, "dismiss", ["set_aside"], "dismissed")
    }
    :rename(event) => {
      expect rename(@client, @case, @events[event], "{event} #{@said.size}").status() == 200
    }
  }
}

fn Trial.compare_ranges(self, most: Map<(Int, Int), Int>) {
  listed = @client.get(@case)
  in_order = ids_at(listed, "events")
  expect in_order.sorted() == @events.sorted()
  places = @events.map(id => in_order.find(id) else panic("it's listed"))
  for a, id in @events {
    (back, onward) = (most.get((a, model.calendar)), most.get((model.calendar, a)))
    shown = @client.get("{@case}/events/{id}")
    for (end, day) in [("earliest", back.map(days => -days)), ("latest", onward)] {
      date = day.map(number => json.quote(model.date(number))) else "null"
      expect listed.json_at("events.{places[a]}.{end}") == date and shown.json_at(end) == date
    }

    @expect_reason(ids_at(shown, "earliest_because"), a, model.calendar, back)
    @expect_reason(ids_at(shown, "latest_because"), model.calendar, a, onward)
    for b in 0..model.event_count {
      if model.order(most, a, b) == "before" { expect places[a] < places[b] }
    }
  }
}

fn Trial.compare_steps(self, most: Map<(Int, Int), Int>) {
  (listed, sayings) = (@client.get(@case), @sayings_of(@with_status("accepted")))
  var named = List<Int>(), shown = List<Int>()
  for place, id in ids_at(listed, "events") {
    event = @events.find(id) else panic("the server made up an id")
    if model.is_named(sayings, event) {
      named.push(event)
      shown.push(listed.int_at("events.{place}.step"))
    } else {
      expect listed.json_at("events.{place}.step") == "null"
    }
  }

  expect shown == model.steps(most, named)
}

fn Trial.compare_orders(self, most: Map<(Int, Int), Int>) {
  for a, first in @events {
    for b, second in @events {
      (back, onward) = (most.get((b, a)), most.get((a, b)))
      reply = @client.get("{@case}/order?first={first}&second={second}")
      expect reply.text_at("order") == model.order(most, a, b)
      expect reply.json_at("min_days") == (back.map(days => "{-days}") else "null")
      expect reply.json_at("max_days") == (onward.map(days => "{days}") else "null")
      @expect_reason(ids_at(reply, "min_because"), b, a, back)
      @expect_reason(ids_at(reply, "max_because"), a, b, onward)
    }
  }
}

// The pages are short, so that most lists take several.
fn Trial.compare_conflicts(self) {
  var listed = List<Text>(), from = ""
  loop {
    page = @client.get("{@case}/conflicts?limit=2&from={from}")
    for i in 0..page.int_at("conflicts.size") {
      (id, chain) =
        (page.text_at("conflicts.{i}.statement.id"), ids_at(page, "conflicts.{i}.chain"))
      expect page.json_at("conflicts.{i}.fits_now") == "{@fits(id)}"
      if @fits(id) { expect chain.is_empty() } else { @expect_objection(id, chain) }
      listed.push(id)
    }

    if page.json_at("next") == "null" { break }
    from = page.text_at("next")
  }

  expect listed == @with_status("set_aside")
  expect @client.get(@case).int_at("conflicts") == listed.size
}

fn Trial.compare_statements(self) {
  listed = json.parse(@client.get("{@case}/statements?limit=100").body)
  var ids = List<Text>()
  for shown in listed.at("statements").items() {
    id = shown.at("id").text()
    said = @said[id]
    expect shown.at("text").text() == said.text and shown.at("status").text() == said.status
    expect shown.at("contradicted").json() == said.contradicted
    expect shown.at("decisions").items().map(made => made.at("status").text()) == said.decisions
    ids.push(id)
  }

  expect ids == @said.keys()
}

fn Trial.compare(self) {
  most = model.most_days(@sayings_of(@with_status("accepted")))
  @compare_ranges(most)
  @compare_steps(most)
  @compare_orders(most)
  @compare_conflicts()
  @compare_statements()
}

test "the server agrees with a plain model after every action, in each of two cases" (
  turns: Turns,
) {
  set_time_limit(5m)
  with_server(() => {
    client = log_in("ada")
    author = hire(client, "cal").0
    var trials = [Trial(client, author), Trial(client, author)]
    for turn in turns {
      edit trial = trials[if turn.case == 3 { 1 } else { 0 }]
      trial.act(turn.action)
      trial.compare()
    }

    power_loss()
    start([])
    for trial in trials { trial.compare() }
  })
}

// A deadline from one of a trial's events to another.
data Watch { limit: model.Limit, start: model.EventNumber, skip: model.Skip }
type Actions = List<Action> where it.size <= 12

fn Watch.end(self) -> Int { (@start + @skip) % model.event_count }

// The ids in the chains behind the two events' ranges and the days between them.
fn Trial.chains_between(self, first: Str, second: Str) -> List<Text> {
  gap = @client.get("{@case}/order?first={first}&second={second}")
  var ids = ids_at(gap, "min_because") + ids_at(gap, "max_because")
  for event in [first, second] {
    shown = @client.get("{@case}/events/{event}")
    ids.append(ids_at(shown, "earliest_because") + ids_at(shown, "latest_because"))
  }

  ids
}

fn Trial.compare_deadline(self, watch: Watch, path: Str) {
  expected = watch.limit.findings(@sayings_of(@with_status("accepted")), watch.start, watch.end())
  dates =
    [expected.due_earliest, expected.due_latest].map(day => day.map(n => model.date(n)) else "null")
  numbers = [expected.min_late, expected.max_late].map(days => days.map(n => "{n}") else "null")
  expect findings(@client, path) == "{expected.verdict()} {dates.join(" ")} {numbers.join(" ")}"

  ids = because(@client, path)
  if expected.verdict() == "unknown" {
    expect ids.is_empty()
    return
  }

  chains = @chains_between(@events[watch.start], @events[watch.end()])
  expect ids.all(
    id => chains.has(id) and @with_status("accepted").has(id) and ids.count(it => it == id) == 1
  )
  expect watch.limit.findings(@sayings_of(ids), watch.start, watch.end()).verdict()
    == expected.verdict()
}

// The model of the ranges, orders and conflicts knows nothing of the deadlines.
test "deadlines agree with a plain model after every action, and change nothing else" (
  watches: [Watch; 4],
  actions: Actions,
) {
  set_time_limit(5m)
  with_server(() => {
    ada = log_in("ada")
    var trial = Trial(ada, hire(ada, "cal").0)
    paths = watches.map(it => {
      (from, to) = (trial.events[it.start], trial.events[it.end()])
      deadline(
        trial.client,
        trial.case,
        from,
        to,
        it.limit.days,
        it.limit.count.name,
        it.limit.dates(),
      )
    })

    for action in actions {
      trial.act(action)
      for i, watch in watches { trial.compare_deadline(watch, paths[i]) }
    }

    expect withdraw_deadline(trial.client, paths[0]).status() == 200
    trial.compare()
  })
}
