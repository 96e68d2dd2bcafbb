// The arithmetic of a chronology, with no calendar and no names.
//
// A network has numbered points, each of which falls on some day, and links, each of which limits
// the days between two points. This is known as a simple temporal network. The most days by which
// one point can follow another is the shortest path between them, which Bellman-Ford finds.

part proofs/network, proofs/settling

// The whole numbers from `least` to `most`. An end that's none is open.
pub data Span { least: Int? = none, most: Int? = none }

// Says that the day of `to`, less the day of `from`, is in `span`.
pub data Link { from: Size, to: Size, span: Span }

// One way that things might have happened: a day for each point.
pub spec data Dating { days: List<Int> }

pub spec fn Span.has(self, days: Int) -> Bool { (@least else days) <= days <= (@most else days) }

pub spec fn Dating.gap(self, from: Int, to: Int) -> Int {
  (@days.get(to) else 0) - (@days.get(from) else 0)
}

pub spec fn Dating.meets(self, link: Link) -> Bool { link.span.has(@gap(link.from, link.to)) }

pub spec fn Dating.meets_all(self, links: [Link]) -> Bool {
  every link in links { @meets(link) }
}

// Whether the dating meets the links at those positions.
pub spec fn Dating.meets_chain(self, links: [Link], chain: [Size]) -> Bool {
  every index in chain { 0 <= index < links.size and @meets(links[index]) }
}

// Whether the links allow `to` to be exactly that many days after `from`.
pub spec fn can_be(links: [Link], from: Int, to: Int, days: Int) -> Bool {
  any dating: Dating { dating.meets_all(links) and dating.gap(from, to) == days }
}

// Whether the links force `first` onto an earlier day than `second`.
pub spec fn precedes(links: [Link], first: Int, second: Int) -> Bool {
  opaque
  every dating: Dating {
    if dating.meets_all(links) { dating.gap(first, second) > 0 }
  }
}

pub spec fn is_linked(links: [Link], point: Int) -> Bool {
  any link in links { link.from == point or link.to == point }
}

// Whether the chain, by itself, keeps the days from `from` to `to` in the span.
pub spec fn is_forced(links: [Link], chain: [Size], from: Int, to: Int, span: Span) -> Bool {
  (every index in chain { index < links.size }) and every dating: Dating {
    if dating.meets_chain(links, chain) { span.has(dating.gap(from, to)) }
  }
}

spec fn are_within(links: [Link], size: Int) -> Bool {
  every link in links { link.from < size and link.to < size }
}

// Links that don't contradict each other. `sample` is a day for each point that shows it.
pub type Network { pub readonly links: List<Link>, pub readonly sample: List<Int> }
  claim are_within(@links, @sample.size)
  claim Dating { days: @sample }.meets_all(@links)

// Returns none if the links contradict each other.
pub fn Network.of(size: Size, take links: List<Link>) -> Network? {
  require links.all(link => link.from < size and link.to < size)
  claim if result is some(network) { network.links == old links and network.sample.size == size }
  claim (result is not none) == any dating: Dating { dating.meets_all(old links) }

  var limits = List<Limit?>.filled(size, Limit { days: 0 })
  if not settle(edit limits, links, :later) { return none }
  sample = limits.map(limit => limit?.days else panic("a limit is only lowered"))
  prove Dating { days: sample }.meets_all(links)
  Network { links, sample }
}

// Returns, for each point, the days by which it can follow `origin`.
pub fn Network.spans_from(self, origin: Size) -> List<Span> {
  require origin < @sample.size
  claim result.size == @sample.size
  claim every point, span in result {
    every days: Int { span.has(days) == can_be(@links, origin, point, days) }
  }

  // The truth is never outside a span, if the links are true.
  claim every dating: Dating {
    if dating.meets_all(@links) {
      every point, span in result { span.has(dating.gap(origin, point)) }
    }
  }

  (earlier, later) = (@search(origin, :earlier), @search(origin, :later))
  prove every point in 0..@sample.size {
    every days: Int {
      (admits(earlier[point], -days) and admits(later[point], days))
        == can_be(@links, origin, point, days)
    }
  } by {
    limits_are_exact(self, origin, earlier, later, point, days)
  }

  List.filled_by(@sample.size, point => Span {
    least: earlier[point].map(limit => -limit.days),
    most: later[point]?.days,
  })
}

// Where one point stands to another.
pub type Order = before | after | same_day | unordered

// Returns where `first` stands to `second`. Two things on one day can happen in either order, so
// `before` takes a whole day.
pub fn Network.order(self, first: Size, second: Size) -> Order {
  require first < @sample.size and second < @sample.size

  // An order is reported when every dating has it, and only then.
  claim (result is :before) == every dating: Dating {
    if dating.meets_all(@links) { dating.gap(first, second) > 0 }
  }

  claim (result is :after) == every dating: Dating {
    if dating.meets_all(@links) { dating.gap(first, second) < 0 }
  }

  claim (result is :same_day) == every dating: Dating {
    if dating.meets_all(@links) { dating.gap(first, second) == 0 }
  }

  span = @spans_from(first)[second]

  // If the span has 0 and more, one of these gives a dating on different days.
  prove span.has(1) == can_be(@links, first, second, 1)
  prove span.has(-1) == can_be(@links, first, second, -1)
  if span.least is some(least) and least > 0 { return :before }
  if span.most is some(most) and most < 0 { return :after }
  if span.least == 0 and span.most == 0 { :same_day } else { :unordered }
}

// Returns, for each point, the positions of the links that have it at either end.
pub fn Network.links_by_point(self) -> List<List<Size>> {
  claim result.size == @sample.size
  claim every point in 0..result.size { result[point].is_empty() != is_linked(@links, point) }

  var found = List.filled(@sample.size, List<Size>())
  for index, link in @links {
    found[link.from].push(index)
    found[link.to].push(index)
  }

  found
}

// Returns, for each point, whether `origin` is before it. This is for asking about every point in
// turn, since it takes about three passes over the links, where `order` can take one for each
// point.
pub fn Network.followers(self, links_by_point: [List<Size>], origin: Size) -> List<Bool> {
  require origin < @sample.size
  claim result.size == @sample.size
  claim every point in 0..result.size { result[point] == precedes(@links, origin, point) }

  limits = @search_earlier(links_by_point, origin)
  prove every point in 0..limits.size {
    admits(limits[point], 0) != precedes(@links, origin, point)
  } by {
    limit_decides_order(self, origin, limits, point)
  }

  limits.map(limit => limit is some(found) and found.days < 0)
}

// The direction that a search pushes the points in. Both ends of a span are found by the same code,
// which counts days in that direction.
pub type Side = earlier | later

// One point is at most `days` to some side of another, because of the links in `chain`. Those are
// positions in the network's links, and lead from the first point to the second.
pub data Bound { days: Int, chain: List<Size> }

// Returns how far `to` can be to that side of `from`, or none if nothing limits it.
pub fn Network.bound(self, from: Size, to: Size, side: Side) -> Bound? {
  require from < @sample.size and to < @sample.size
  claim if result is some(bound) { limits_gap(@links, bound.chain, from, to, side, bound.days) }
  claim every days: Int {
    if @can_slide(from, to, side, result?.days, days) { can_be(@links, from, to, days) }
  }

  @bound_in(@search(from, side), from, to, side)
}

// The same, given the search from `from`.
fn Network.bound_in(self, limits: [Limit?], from: Size, to: Size, side: Side) -> Bound? {
  require to < @sample.size
  proved require is_search(limits, self, from, side)
  claim if result is some(bound) { limits_gap(@links, bound.chain, from, to, side, bound.days) }
  claim every days: Int {
    if @can_slide(from, to, side, result?.days, days) { can_be(@links, from, to, days) }
  }

  prove every days: Int {
    if @can_slide(from, to, side, limits[to]?.days, days) { can_be(@links, from, to, days) }
  } by {
    sliding_reaches(self, from, limits, side, to, days)
  }

  days = try limits[to]?.days
  var chain = List<Size>(), at = to
  while at != from {
    invariant at < limits.size
      and limits[at] is some(limit)
      and limits_gap(@links, chain, at, to, side, days - limit.days)

    hop = limits[at]?.hop else panic("each limit but the origin's comes from another")
    chain.push(hop.link)
    at = hop.from
  }

  Bound { days, chain: chain.reversed() }
}

// A span, and the chain of links behind each end. An open end has none.
pub data Reasons { span: Span, least_chain: List<Size>, most_chain: List<Size> }

// Both searches from one point, which serve for any number of others.
pub type Survey { earlier: List<Limit?>, later: List<Limit?> }

pub spec fn Survey.is_of(self, network: Network, origin: Int) -> Bool {
  is_search(@earlier, network, origin, :earlier) and is_search(@later, network, origin, :later)
}

pub fn Network.survey(self, origin: Size) -> Survey {
  require origin < @sample.size
  claim result.is_of(self, origin)

  Survey { earlier: @search(origin, :earlier), later: @search(origin, :later) }
}

// Returns the days by which `to` can follow `from`, and why.
pub fn Network.explain(self, survey: Survey, from: Size, to: Size) -> Reasons {
  require from < @sample.size and to < @sample.size
  proved require survey.is_of(self, from)
  claim every days: Int { result.span.has(days) == can_be(@links, from, to, days) }

  // Each chain is enough to set its end.
  claim is_forced(@links, result.least_chain, from, to, Span { least: result.span.least })
  claim is_forced(@links, result.most_chain, from, to, Span { most: result.span.most })

  earlier = @bound_in(survey.earlier, from, to, :earlier)
  later = @bound_in(survey.later, from, to, :later)
  Reasons {
    span: Span { least: earlier.map(bound => -bound.days), most: later?.days },
    least_chain: earlier?.chain else [],
    most_chain: later?.chain else [],
  }
}

// Returns the chain of links that `link` contradicts, or none if it fits.
pub fn Network.objection(self, link: Link) -> List<Size>? {
  require link.from < @sample.size and link.to < @sample.size
  claim if result is none {
    any dating: Dating { dating.meets_all(@links) and dating.meets(link) }
  }

  claim if result is some(chain) {
    (every index in chain { index < @links.size }) and every dating: Dating {
      not (dating.meets_chain(@links, chain) and dating.meets(link))
    }
  }

  if link.span.is_empty() { return [] }

  // The sample's gap is possible, so only an end of the span that it misses needs a search.
  gap = @sample[link.to] - @sample[link.from]
  if link.span.least is some(least) and gap < least {
    if @bound(link.from, link.to, :later) is some(bound) and bound.days < least {
      return bound.chain
    }

    prove can_be(@links, link.from, link.to, least)
  } else if link.span.most is some(most) and gap > most {
    if @bound(link.from, link.to, :earlier) is some(bound) and -bound.days > most {
      return bound.chain
    }

    prove can_be(@links, link.from, link.to, most)
  }

  none
}

pub fn Span.is_empty(self) -> Bool {
  @least is some(least) and @most is some(most) and least > most
}

fn Side.opposite(self) -> Side {
  if self is :later { :earlier } else { :later }
}

// How far the span reaches on that side.
fn Span.reach(self, side: Side) -> Int? {
  if side is :later { @most } else { @least.map(n => -n) }
}

// How far a search has found that a point can be from its origin, and the last hop on the way.
data Limit { days: Int, hop: Hop? = none }

// A link that a search followed, and the point that it came from.
data Hop { from: Size, link: Size }

// Returns how far each point can be to that side of `origin`, or none where nothing limits it.
fn Network.search(self, origin: Size, side: Side) -> List<Limit?> {
  require origin < @sample.size
  claim is_search(result, self, origin, side)

  var limits = List<Limit?>.filled(@sample.size, none)
  limits[origin] = Limit { days: 0 }
  if not settle(edit limits, @links, side) { panic("a network has no contradiction") }
  limits
}

// Finds the same days as `search` does on the earlier side, though perhaps by other chains.
//
// Measured from the sample, no link has a negative length, so Dijkstra's order follows each link
// once from each end. That order only saves time: `settle` has the last word, in a single sweep.
fn Network.search_earlier(self, links_by_point: [List<Size>], origin: Size) -> List<Limit?> {
  require origin < @sample.size
  claim is_search(result, self, origin, :earlier)

  var limits = List<Limit?>.filled(@sample.size, none)
  limits[origin] = Limit { days: 0 }
  var is_done = List.filled(@sample.size, false), waiting = Heap<(Int, Size)>()
  waiting.push((@sample[origin], origin), (a, b) => a.0 < b.0)
  while waiting.pop((a, b) => a.0 < b.0) is some((_, point)) {
    invariant is_search_so_far(limits, self, origin, :earlier)

    if is_done[point] { continue }
    is_done[point] = true
    for index in links_by_point[point] {
      link = @links[index]
      (from, to, side) = if link.from == point {
        (link.from, link.to, Side.earlier)
      } else {
        (link.to, link.from, Side.later)
      }

      if lower(edit limits, Hop { from, link: index }, to, link.span.reach(side))
          and limits[to] is some(limit) {
        waiting.push((@sample[to] + limit.days, to), (a, b) => a.0 < b.0)
      }
    }
  }

  if not settle(edit limits, @links, :earlier) { panic("a network has no contradiction") }
  limits
}

// Lowers the limits until every link agrees with them. Returns false if they would fall forever,
// which takes a contradiction: a path with no loop has fewer links than there are points.
fn settle(edit limits: List<Limit?>, links: [Link], side: Side) -> Bool {
  proved require are_within(links, limits.size)
  claim are_lowered(old limits, limits)
  claim if has_hops(old limits, links, side) { has_hops(limits, links, side) }
  claim keeps_datings(old limits, limits, links, side)
  claim if result { are_settled(limits, links, side) }
  claim if not result {
    every dating: Dating { not dating.meets_all(links) }
  }

  for round in 0..limits.size + 1 {
    invariant if has_hops(old limits, links, side) { has_hops(limits, links, side) }
    invariant every dating: Dating {
      if dating.meets_all(links) { final_count(limits, links, side, dating) >= round }
    }

    spec before = limits
    if not sweep(edit limits, links, side) { return true }
    prove every dating: Dating {
      if dating.meets_all(links) {
        final_count(limits, links, side, dating) > final_count(before, links, side, dating)
      }
    } by {
      sweep_finishes_a_point(before, limits, links, side, dating)
    }
  }

  false
}

// Follows each link in both directions. Returns whether that lowered any limit.
fn sweep(edit limits: List<Limit?>, links: [Link], side: Side) -> Bool {
  proved require are_within(links, limits.size)
  claim are_lowered(old limits, limits)
  claim if has_hops(old limits, links, side) { has_hops(limits, links, side) }
  claim keeps_datings(old limits, limits, links, side)
  claim if not result { are_settled(limits, links, side) }
  claim if result {
    any point in 0..limits.size { has_moved(old limits, limits, point) }
  }

  claim are_followed(old limits, limits, links, side)
  claim keeps_floors(old limits, limits, links, side)

  var has_changed = false
  for index, link in links {
    // A sweep that changes nothing has seen every link agree with the same limits.
    invariant if not has_changed { are_settled(limits, links[..index], side) }
    invariant if has_changed {
      any point in 0..limits.size { has_moved(old limits, limits, point) }
    }

    invariant are_followed(old limits, limits, links[..index], side)

    (onward, back) = (Hop { from: link.from, link: index }, Hop { from: link.to, link: index })
    if lower(edit limits, onward, link.to, link.span.reach(side)) { has_changed = true }
    if lower(edit limits, back, link.from, link.span.reach(side.opposite())) { has_changed = true }
  }

  has_changed
}

// Applies the fact that `to` is at most `reach` beyond the hop's start. Returns whether that was
// news.
fn lower(edit limits: List<Limit?>, hop: Hop, to: Size, reach: Int?) -> Bool {
  days = (limits[hop.from]?.days else return false) + (reach else return false)
  if limits[to] is some(known) and known.days <= days { return false }
  limits[to] = Limit { days, hop }
  true
}
