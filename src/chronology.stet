// What a case's accepted statements say together. It's worked out afresh for each request and never
// stored, so nothing is left of a statement once it's no longer accepted.
import ./network { Link, Network, Order, Span }
import ./state { Report, State, Status }

// The point that dates count from, which is 1970-01-01. The events are the points after it.
const day_zero = 0

// `statements` has the id of the statement behind each of the network's links.
pub type Chronology { points: Map<Text, Size>, statements: List<Text>, network: Network }

pub fn Chronology.new(state: State, case: Str) -> Chronology {
  Chronology.of(state, case) else panic("the rules keep the accepted statements consistent")
}

// Returns none if the accepted statements contradict each other.
pub fn Chronology.of(state: State, case: Str) -> Chronology? {
  points = points_of(state, case)
  var statements = List<Text>(), links = List<Link>()
  for row in state.statements.all_with_key(it => it.status, (case, Status.accepted.name)) {
    statements.push(row.key().1)
    links.push(link_for(row.value().report, points))
  }

  network = try Network.of(points.size + 1, links)
  Chronology { points, statements, network }
}

// Whether those statements, whatever their status, leave some way for things to have happened.
pub fn can_all_be_true(state: State, case: Str, ids: [Text]) -> Bool {
  points = points_of(state, case)
  links = ids.map(id => {
    statement = state.statements.get((case, id)) else panic("the statement is in this case")
    link_for(statement.report, points)
  })

  Network.of(points.size + 1, links) is not none
}

fn points_of(state: State, case: Str) -> Map<Text, Size> {
  var points = Map<Text, Size>()
  for index, (_, event) in state.events.all().under(case).keys() { points[event] = index + 1 }
  points
}

fn point_of(event: Str, points: Map<Text, Size>) -> Size {
  points.get(event) else panic("the event is in this case")
}

fn origin_of(event: Str?, points: Map<Text, Size>) -> Size {
  if event is some(id) { point_of(id, points) } else { day_zero }
}

fn link_for(report: Report, points: Map<Text, Size>) -> Link {
  from = origin_of(report.when.other_event(), points)
  Link { from, to: point_of(report.event, points), span: report.when.span() }
}

// Returns the ids of a chain of accepted statements that the report contradicts, or none if it
// fits.
pub fn Chronology.objection(self, report: Report) -> List<Text>? {
  @ids_of(try @network.objection(link_for(report, @points)))
}

fn Chronology.ids_of(self, chain: [Size]) -> List<Text> { chain.map(index => @statements[index]) }

// A span, and the ids of the statements behind each end. An open end has none.
pub data Explained { days: Span, least_because: List<Text>, most_because: List<Text> }

// Returns the days by which `event` can follow `origin`, or with no origin, its day numbers.
pub fn Chronology.explain(self, origin: Str?, event: Str) -> Explained {
  (from, to) = (origin_of(origin, @points), point_of(event, @points))
  reasons = @network.explain(from, to)
  Explained {
    days: reasons.span,
    least_because: @ids_of(reasons.least_chain),
    most_because: @ids_of(reasons.most_chain),
  }
}

pub fn Chronology.order(self, first: Str, second: Str) -> Order {
  @network.order(point_of(first, @points), point_of(second, @points))
}

// An event's id, and the day numbers that it can have.
pub data Entry { event: Text, days: Span }

// Returns every event, by its earliest day and then its latest. The sample breaks ties, so no event
// is listed above one that has to come before it.
pub fn Chronology.entries(self) -> List<Entry> {
  spans = @network.spans_from(day_zero)
  in_order = @points.entry_list().sorted_by(entry => {
    Span { least, most } = spans[entry.value]
    (least else Int.min_value(), most else Int.max_value(), @network.sample[entry.value])
  })

  in_order.map(entry => Entry { event: entry.key, days: spans[entry.value] })
}
