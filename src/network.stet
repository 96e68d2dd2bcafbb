// The arithmetic of a chronology, with no calendar and no names.
//
// A network has numbered points, each of which falls on some day, and links, each of which limits
// the days between two points. This is known as a simple temporal network. The most days by which
// one point can follow another is the shortest path between them, which Bellman-Ford finds.

// The whole numbers from `least` to `most`. An end that's none is open.
pub data Span { least: Int? = none, most: Int? = none }

// Says that the day of `to`, less the day of `from`, is in `span`.
pub data Link { from: Size, to: Size, span: Span }

// One way that things might have happened: a day for each point.
pub spec data Dating { days: List<Int> }

pub spec fn Span.has(self, days: Int) -> Bool { (@least else days) <= days <= (@most else days) }

pub spec fn Dating.gap(self, from: Int, to: Int) -> Int {
  (@days.get(to) else 0) - (@days.get(from) else 0)
}

pub spec fn Dating.meets(self, link: Link) -> Bool { link.span.has(@gap(link.from, link.to)) }

pub spec fn Dating.meets_all(self, links: [Link]) -> Bool {
  every link in links { @meets(link) }
}

spec fn are_within(links: [Link], size: Int) -> Bool {
  every link in links { link.from < size and link.to < size }
}

// Links that don't contradict each other. `sample` is a day for each point that shows it.
pub type Network { pub readonly links: List<Link>, pub readonly sample: List<Int> }
  claim are_within(@links, @sample.size)
  claim Dating { days: @sample }.meets_all(@links)

// Returns none if the links contradict each other.
pub fn Network.of(size: Size, take links: List<Link>) -> Network? {
  require links.all(link => link.from < size and link.to < size)
  claim if result is some(network) { network.links == old links and network.sample.size == size }

  var limits = List.filled(size, some(0))
  if not settle(edit limits, links, :later) { return none }
  Network { links, sample: limits.map(limit => limit else panic("a limit is only ever lowered")) }
}

// Returns, for each point, the days by which it can follow `origin`.
pub fn Network.spans_from(self, origin: Size) -> List<Span> {
  require origin < @sample.size

  (earlier, later) = (@search(origin, :earlier), @search(origin, :later))
  List.filled_by(@sample.size, point => Span {
    least: earlier[point].map(n => -n),
    most: later[point],
  })
}

// The direction that a search pushes the points in. Both ends of a span are found by the same code,
// which counts days in that direction.
type Side = earlier | later

fn Side.opposite(self) -> Side {
  if self is :later { :earlier } else { :later }
}

// How far the span reaches on that side.
fn Span.limit(self, side: Side) -> Int? {
  if side is :later { @most } else { @least.map(n => -n) }
}

// Returns how far each point can be to that side of `origin`, or none where nothing limits it.
fn Network.search(self, origin: Size, side: Side) -> List<Int?> {
  require origin < @sample.size

  var limits = List<Int?>.filled(@sample.size, none)
  limits[origin] = 0
  if not settle(edit limits, @links, side) { panic("a network has no contradiction") }
  limits
}

// Lowers the limits until every link agrees with them. Returns false if they would fall forever,
// which takes a contradiction: a path with no loop has fewer links than there are points.
fn settle(edit limits: List<Int?>, links: [Link], side: Side) -> Bool {
  for _ in 0..=limits.size {
    var has_changed = false
    for link in links {
      if lower(edit limits, link.from, link.to, link.span.limit(side)) { has_changed = true }
      if lower(edit limits, link.to, link.from, link.span.limit(side.opposite())) {
        has_changed = true
      }
    }

    if not has_changed { return true }
  }

  false
}

// Applies the fact that `to` is at most `reach` beyond `from`. Returns whether that was news.
fn lower(edit limits: List<Int?>, from: Size, to: Size, reach: Int?) -> Bool {
  offered = (limits[from] else return false) + (reach else return false)
  if limits[to] is some(known) and known <= offered { return false }
  limits[to] = offered
  true
}
