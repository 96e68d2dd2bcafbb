// What a case's accepted statements say together. It's worked out afresh for each request and never
// stored, so nothing is left of a statement once it's no longer accepted.
import ./network {
  can_be, can_both_be, Dating, gaps_combine, is_forced, is_linked, Link, Network, Order, precedes,
  Reasons, Span, Survey,
}
import ./numbering { all_precede, are_steps_of, last_step }
import ./points { day_zero, Points }
import ./state { Report, State, Status }
import ./story { accepted, are_accepted, can_follow, is_before, is_named, Story }

part proofs/chronology

// `statements` has the id of the statement behind each of the network's links. `state` and `case`
// are what it was worked out from.
pub type Chronology {
  pub readonly state: ProofOnly<State>,
  pub readonly case: Text,
  points: Points,
  statements: List<Text>,
  network: Network,
}
  claim @network.sample.size == @points.events.size + 1
  claim every event: Text {
    @points.events.has(event) == (@state.events.row((@case, event)) is not none)
  }

  // The links are those of the accepted statements, and no others.
  claim are_links_of(@network.links, @statements, @points, @state, @case)
  claim are_all_accepted(@statements, @state, @case)

pub fn Chronology.new(state: State, case: Str) -> Chronology {
  claim identical(result.state, state) and result.case == case

  Chronology.of(state, case) else panic("the rules keep the accepted statements consistent")
}

// Returns none if the accepted statements contradict each other.
pub fn Chronology.of(state: State, case: Str) -> Chronology? {
  claim if result is some(found) { identical(found.state, state) and found.case == case }
  claim (result is not none) == any story: Story { story.fits_case(state, case) }

  points = Points.of(state, case)
  statements = accepted_ids(state, case)
  network = network_of(state, case, points, statements)
  Chronology { state: proof_only(state), case, points, statements, network: try network }
}

fn accepted_ids(state: State, case: Str) -> List<Text> {
  claim are_all_accepted(result, state, case)

  rows = state.statements.all_with_key(it => it.status, (case, Status.accepted.name))
  rows.keys().map(key => key.1)
}

// Whether those statements, whatever their status, leave some way for things to have happened.
pub fn can_all_be_true(state: State, case: Str, ids: [Text]) -> Bool {
  claim result == any story: Story { story.fits_each(state, case, ids) }

  network_of(state, case, Points.of(state, case), ids) is not none
}

fn network_of(state: State, case: Str, points: Points, ids: [Text]) -> Network? {
  claim (result is not none) == any story: Story { story.fits_each(state, case, ids) }
  claim if result is some(network) {
    network.sample.size == points.events.size + 1
      and are_links_of(network.links, ids, points, state, case)
  }

  var links = List<Link>()
  for id in ids {
    statement = state.statements.get((case, id)) else panic("the statement is in this case")
    links.push(points.link_for(statement.report))
  }

  proof equally_possible(links, ids, points, state, case)
  Network.of(points.size(), links)
}

// Returns the ids of a chain of accepted statements that the report contradicts, or none if it
// fits.
pub fn Chronology.objection(self, report: Report) -> List<Text>? {
  claim if result is none {
    any story: Story { story.fits_case(@state, @case) and story.fits(report) }
  }

  claim if result is some(chain) {
    are_accepted(@state, @case, chain) and every story: Story {
      not (story.fits_each(@state, @case, chain) and story.fits(report))
    }
  }

  link = @points.link_for(report)
  chain = @network.objection(link) else {
    proof link_fits(self, link, report)
    return none
  }

  ids = @ids_of(chain)
  prove every story: Story {
    not (story.fits_each(@state, @case, ids) and story.fits(report))
  } by {
    chain_is_met(self, story, chain, ids)
  }

  ids
}

fn Chronology.ids_of(self, chain: [Size]) -> List<Text> {
  claim @are_ids_of(result, chain) and are_accepted(@state, @case, result)

  chain.map(index => @statements[index])
}

// A span, and the ids of the statements behind each end. An open end has none.
pub data Explained { days: Span, least_because: List<Text>, most_because: List<Text> }

// Returns the days by which `event` can follow `origin`, or with no origin, its day numbers.
pub fn Chronology.explain(self, origin: Str?, event: Str) -> Explained {
  claim @is_explained(origin, event, result)

  from = @points.of_event(origin)
  @explain_in(@network.survey(from), from, origin, event)
}

// A chronology with the searches that all of its ranges share, for explaining many of them.
pub type Ranges { pub readonly chronology: Chronology, survey: Survey }
  claim @survey.is_of(@chronology.network, day_zero)

pub fn Ranges.new(state: State, case: Str) -> Ranges {
  claim identical(result.chronology.state, state) and result.chronology.case == case

  chronology = Chronology(state, case)
  survey = chronology.network.survey(day_zero)
  Ranges { chronology, survey }
}

pub fn Ranges.explain(self, event: Str) -> Explained {
  claim @chronology.has_event(event) and @chronology.is_explained(none, event, result)

  @chronology.explain_in(@survey, day_zero, none, event)
}

fn Chronology.explain_in(self, survey: Survey, from: Size, origin: Str?, event: Str) -> Explained {
  proved require @points.is_point(from, origin), survey.is_of(@network, from)
  claim @has_event(event) and @is_explained(origin, event, result)

  to = @points.of_event(event)
  reasons = @network.explain(survey, from, to)
  Reasons { span, least_chain, most_chain } = reasons
  (least_because, most_because) = (@ids_of(least_chain), @ids_of(most_chain))
  proof span_is_exact(self, origin, event, from, to, span)
  proof chain_is_reason(self, least_chain, least_because, origin, event, from, to, Span {
    least: span.least,
  })

  proof chain_is_reason(self, most_chain, most_because, origin, event, from, to, Span {
    most: span.most,
  })

  Explained { days: span, least_because, most_because }
}

pub spec fn Chronology.has_event(self, event: Str) -> Bool {
  @points.numbers.get(event) is not none
}

pub spec fn Chronology.is_explained(self, origin: Str?, event: Str, found: Explained) -> Bool {
  @is_exact(origin, event, found.days)
    and @is_reason(found.least_because, origin, event, Span { least: found.days.least })
    and @is_reason(found.most_because, origin, event, Span { most: found.days.most })
}

// Whether the span has every number of days that the accepted statements allow, and no other.
pub spec fn Chronology.is_exact(self, origin: Str?, event: Str, span: Span) -> Bool {
  every days: Int {
    span.has(days) == can_follow(@state, @case, origin, event, days)
  }
}

// Whether those are accepted statements which, by themselves, keep the days in the span.
pub spec fn Chronology.is_reason(self, ids: [Text], origin: Str?, event: Str, span: Span) -> Bool {
  are_accepted(@state, @case, ids) and every story: Story {
    if story.fits_each(@state, @case, ids) { span.has(story.gap(origin, event)) }
  }
}

pub fn Chronology.order(self, first: Str, second: Str) -> Order {
  claim (result is :before) == every story: Story {
    if story.fits_case(@state, @case) { story.day_of(first) < story.day_of(second) }
  }

  claim (result is :after) == every story: Story {
    if story.fits_case(@state, @case) { story.day_of(first) > story.day_of(second) }
  }

  claim (result is :same_day) == every story: Story {
    if story.fits_case(@state, @case) { story.day_of(first) == story.day_of(second) }
  }

  (from, to) = (@points.of_event(first), @points.of_event(second))
  proof same_gaps(self, first, second, from, to)
  @network.order(from, to)
}

// An event's id, the day numbers that it can have, and its step if an accepted statement names it.
pub data Entry { event: Text, days: Span, step: Int? }

// Returns every event, by its earliest day and then its latest. The sample breaks ties, so no event
// is listed above one that has to come before it.
pub fn Chronology.entries(self) -> List<Entry> {
  claim every entry in result { @is_exact(none, entry.event, entry.days) }
  claim every event: Text {
    (any entry in result { entry.event == event })
      == (@state.events.row((@case, event)) is not none)
  }

  claim @are_numbered(result)

  // A letter that goes by the steps never gives an order that could be false.
  claim every a in result {
    every b in result {
      if a.step is some(earlier) and b.step is some(later) and earlier < later {
        is_before(@state, @case, a.event, b.event)
      }
    }
  }

  spans = @network.spans_from(day_zero)
  prove every event, point in @points.numbers { @is_exact(none, event, spans[point]) } by {
    span_is_exact(self, none, event, day_zero, point, spans[point])
  }

  in_order = @points.numbers.entry_list().sorted_by(entry => {
    Span { least, most } = spans[entry.value]
    (least else Int.min_value(), most else Int.max_value(), @network.sample[entry.value])
  })

  points = in_order.map(entry => entry.value)
  steps = numbering.steps_of(@network, spans, points)
  entries = List.filled_by(in_order.size, at => Entry {
    event: in_order[at].key,
    days: spans[in_order[at].value],
    step: steps[at],
  })

  proof steps_are_exact(self, entries, points, steps)
  proof steps_are_ordered(self, entries)
  entries
}

// Whether just the events that accepted statements name have steps, and each has the last step
// above it, plus one if it starts another. The first always does, so it's in step 1.
spec fn Chronology.are_numbered(self, entries: [Entry]) -> Bool {
  steps = entries.map(entry => entry.step)
  every at in 0..entries.size {
    (entries[at].step is not none) == is_named(@state, @case, entries[at].event)
      and if entries[at].step is some(step) {
        step == last_step(steps[..at]) + if @starts_step(entries, at) { 1 } else { 0 }
      }
  }
}

// Whether every numbered event above that place is before every one from there down.
spec fn Chronology.starts_step(self, entries: [Entry], at: Int) -> Bool {
  every above in 0..entries.size {
    every below in 0..entries.size {
      if above < at <= below
          and entries[above].step is not none
          and entries[below].step is not none {
        is_before(@state, @case, entries[above].event, entries[below].event)
      }
    }
  }
}

// Withdrawing a statement leaves every range and order as it would be if that statement had never
// been made.
pub proof fn withdrawal_leaves_nothing(
  withdrawn: Chronology,
  never_made: Chronology,
  id: Text,
  origin: Str?,
  event: Str,
) {
  spec (case, rows) = (withdrawn.case, withdrawn.state.statements)

  require never_made.case == case
  require rows.row((case, id))?.status == :withdrawn
  require never_made.state.statements.row((case, id)) is none
  require every other: Text {
    other == id
      or identical(rows.row((case, other)), never_made.state.statements.row((case, other)))
  }

  claim if withdrawn.entries() returns these and never_made.entries() returns those {
    every a in these {
      every b in those {
        if a.event == b.event {
          every day: Int { a.days.has(day) == b.days.has(day) }
        }
      }
    }
  }

  claim if withdrawn.explain(origin, event) returns a
      and never_made.explain(origin, event) returns b {
    every days: Int { a.days.has(days) == b.days.has(days) }
  }

  claim if origin is some(first)
      and withdrawn.order(first, event) returns a
      and never_made.order(first, event) returns b {
    a == b
  }

  prove every story: Story {
    story.fits_case(withdrawn.state, case) == story.fits_case(never_made.state, case)
  }
}

// Nothing but the statements is evidence. Whatever deadlines two states have, the same statements
// give the same ranges and orders, and the same new ones fit.
pub proof fn deadlines_are_no_evidence(
  these: Chronology,
  those: Chronology,
  origin: Str?,
  event: Str,
  report: Report,
) {
  require these.case == those.case, identical(these.state.statements, those.state.statements)

  claim if these.explain(origin, event) returns a and those.explain(origin, event) returns b {
    every days: Int { a.days.has(days) == b.days.has(days) }
  }

  claim if origin is some(first)
      and these.order(first, event) returns a
      and those.order(first, event) returns b {
    a == b
  }

  claim if these.objection(report) returns a and those.objection(report) returns b {
    (a is none) == (b is none)
  }

  prove every story: Story {
    story.fits_case(these.state, these.case) == story.fits_case(those.state, those.case)
  }
}
