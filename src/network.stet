// The arithmetic of a chronology, with no calendar and no names.
//
// A network has numbered points, each of which falls on some day, and links, each of which limits
// the days between two points. This is known as a simple temporal network. The most days by which
// one point can follow another is the shortest path between them, which Bellman-Ford finds.

// The whole numbers from `least` to `most`. An end that's none is open.
pub data Span { least: Int? = none, most: Int? = none }

// Says that the day of `to`, less the day of `from`, is in `span`.
pub data Link { from: Size, to: Size, span: Span }

// One way that things might have happened: a day for each point.
pub spec data Dating { days: List<Int> }

pub spec fn Span.has(self, days: Int) -> Bool { (@least else days) <= days <= (@most else days) }

pub spec fn Dating.gap(self, from: Int, to: Int) -> Int {
  (@days.get(to) else 0) - (@days.get(from) else 0)
}

pub spec fn Dating.meets(self, link: Link) -> Bool { link.span.has(@gap(link.from, link.to)) }

pub spec fn Dating.meets_all(self, links: [Link]) -> Bool {
  every link in links { @meets(link) }
}

spec fn are_within(links: [Link], size: Int) -> Bool {
  every link in links { link.from < size and link.to < size }
}

// Links that don't contradict each other. `sample` is a day for each point that shows it.
pub type Network { pub readonly links: List<Link>, pub readonly sample: List<Int> }
  claim are_within(@links, @sample.size)
  claim Dating { days: @sample }.meets_all(@links)

// Returns none if the links contradict each other.
pub fn Network.of(size: Size, take links: List<Link>) -> Network? {
  require links.all(link => link.from < size and link.to < size)
  claim if result is some(network) { network.links == old links and network.sample.size == size }

  var limits = List<Limit?>.filled(size, Limit { days: 0 })
  if not settle(edit limits, links, :later) { return none }
  Network { links, sample: limits.map(limit => limit?.days else panic("a limit is only lowered")) }
}

// Returns, for each point, the days by which it can follow `origin`.
pub fn Network.spans_from(self, origin: Size) -> List<Span> {
  require origin < @sample.size

  (earlier, later) = (@search(origin, :earlier), @search(origin, :later))
  List.filled_by(@sample.size, point => Span {
    least: earlier[point].map(limit => -limit.days),
    most: later[point]?.days,
  })
}

// The direction that a search pushes the points in. Both ends of a span are found by the same code,
// which counts days in that direction.
pub type Side = earlier | later

// One point is at most `days` to some side of another, because of the links in `chain`. Those are
// positions in the network's links, and lead from the first point to the second.
pub data Bound { days: Int, chain: List<Size> }

// Returns how far `to` can be to that side of `from`, or none if nothing limits it.
pub fn Network.bound(self, from: Size, to: Size, side: Side) -> Bound? {
  require from < @sample.size and to < @sample.size

  limits = @search(from, side)
  days = try limits[to]?.days
  var chain = List<Size>(), at = to
  while at != from {
    step = limits[at]?.step else panic("each limit but the origin's comes from another")
    chain.push(step.link)
    at = step.from
  }

  Bound { days, chain: chain.reversed() }
}

// Returns the chain of links that `link` contradicts, or none if it fits.
pub fn Network.objection(self, link: Link) -> List<Size>? {
  require link.from < @sample.size and link.to < @sample.size

  if link.span.is_empty() { return [] }
  if link.span.least is some(least) and @bound(link.from, link.to, :later) is some(bound) {
    if bound.days < least { return bound.chain }
  }

  if link.span.most is some(most) and @bound(link.from, link.to, :earlier) is some(bound) {
    if -bound.days > most { return bound.chain }
  }

  none
}

pub fn Span.is_empty(self) -> Bool {
  @least is some(least) and @most is some(most) and least > most
}

fn Side.opposite(self) -> Side {
  if self is :later { :earlier } else { :later }
}

// How far the span reaches on that side.
fn Span.reach(self, side: Side) -> Int? {
  if side is :later { @most } else { @least.map(n => -n) }
}

// How far a search has found that a point can be from its origin, and the last step on the way.
data Limit { days: Int, step: Step? = none }
data Step { from: Size, link: Size }

// Returns how far each point can be to that side of `origin`, or none where nothing limits it.
fn Network.search(self, origin: Size, side: Side) -> List<Limit?> {
  require origin < @sample.size

  var limits = List<Limit?>.filled(@sample.size, none)
  limits[origin] = Limit { days: 0 }
  if not settle(edit limits, @links, side) { panic("a network has no contradiction") }
  limits
}

// Lowers the limits until every link agrees with them. Returns false if they would fall forever,
// which takes a contradiction: a path with no loop has fewer links than there are points.
fn settle(edit limits: List<Limit?>, links: [Link], side: Side) -> Bool {
  for _ in 0..=limits.size {
    if not sweep(edit limits, links, side) { return true }
  }

  false
}

// Follows each link in both directions. Returns whether that lowered any limit.
fn sweep(edit limits: List<Limit?>, links: [Link], side: Side) -> Bool {
  var has_changed = false
  for index, link in links {
    (onward, back) = (Step { from: link.from, link: index }, Step { from: link.to, link: index })
    if lower(edit limits, onward, link.to, link.span.reach(side)) { has_changed = true }
    if lower(edit limits, back, link.from, link.span.reach(side.opposite())) { has_changed = true }
  }

  has_changed
}

// Applies the fact that `to` is at most `reach` beyond the step's start. Returns whether that was
// news.
fn lower(edit limits: List<Limit?>, step: Step, to: Size, reach: Int?) -> Bool {
  days = (limits[step.from]?.days else return false) + (reach else return false)
  if limits[to] is some(known) and known.days <= days { return false }
  limits[to] = Limit { days, step }
  true
}
