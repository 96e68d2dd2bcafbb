// Why the searches in network.stet are exact.
part of network

spec fn Side.count(self, days: Int) -> Int {
  if self is :later { days } else { -days }
}

// What `reach` returns, if it doesn't overflow.
spec fn Span.exact_reach(self, side: Side) -> Int? {
  if side is :later { @most } else if @least is some(least) { -least } else { none }
}

spec fn admits(limit: Limit?, days: Int) -> Bool { days <= (limit?.days else days) }

// Whether the chain, by itself, keeps `to` at most that many days to that side of `from`.
spec fn limits_gap(
  links: [Link],
  chain: [Size],
  from: Int,
  to: Int,
  side: Side,
  days: Int,
) -> Bool {
  (every index in chain { index < links.size }) and every dating: Dating {
    if dating.meets_chain(links, chain) { side.count(dating.gap(from, to)) <= days }
  }
}

// Whether the dating keeps every point within its limit.
spec fn respects(dating: Dating, limits: [Limit?], origin: Int, side: Side) -> Bool {
  every point in 0..limits.size { admits(limits[point], side.count(dating.gap(origin, point))) }
}

// Whether going from `before` to `after` rules out no dating that meets the links.
spec fn keeps_datings(before: [Limit?], after: [Limit?], links: [Link], side: Side) -> Bool {
  every dating: Dating {
    every origin: Size {
      if dating.meets_all(links) and respects(dating, before, origin, side) {
        respects(dating, after, origin, side)
      }
    }
  }
}

spec fn are_lowered(before: [Limit?], after: [Limit?]) -> Bool {
  after.size == before.size and every point in 0..before.size {
    if before[point] is some(was) { after[point] is some(now) and now.days <= was.days }
  }
}

spec fn agrees(from: Limit?, to: Limit?, reach: Int?) -> Bool {
  if from is some(start) and reach is some(most) {
    to is some(end) and end.days <= start.days + most
  }
}

// Whether no link could lower a limit.
spec fn are_settled(limits: [Limit?], links: [Link], side: Side) -> Bool {
  every link in links {
    link.from < limits.size
      and link.to < limits.size
      and agrees(limits[link.from], limits[link.to], link.span.exact_reach(side))
      and agrees(limits[link.to], limits[link.from], link.span.exact_reach(side.opposite()))
  }
}

// Whether the link keeps `to` at most that many days beyond `from`.
spec fn Link.keeps_within(self, from: Int, to: Int, side: Side, days: Int) -> Bool {
  (@from == from and @to == to and @span.exact_reach(side) is some(onward) and onward <= days)
    or (@from == to
      and @to == from
      and @span.exact_reach(side.opposite()) is some(back)
      and back <= days)
}

// Whether each limit's hop accounts for it.
spec fn has_hops(limits: [Limit?], links: [Link], side: Side) -> Bool {
  every point in 0..limits.size {
    if limits[point] is some(end) and end.hop is some(hop) {
      hop.link < links.size
        and hop.from < limits.size
        and limits[hop.from] is some(start)
        and links[hop.link].keeps_within(hop.from, point, side, end.days - start.days)
    }
  }
}

spec fn is_search(limits: [Limit?], network: Network, origin: Int, side: Side) -> Bool {
  is_search_so_far(limits, network, origin, side) and are_settled(limits, network.links, side)
}

// Whether every limit is true, though some may yet be lowered.
spec fn is_search_so_far(limits: [Limit?], network: Network, origin: Int, side: Side) -> Bool {
  limits.size == network.sample.size
    and 0 <= origin < limits.size
    and limits[origin]?.days == 0
    and has_hops(limits, network.links, side)
    and every dating: Dating {
      if dating.meets_all(network.links) { respects(dating, limits, origin, side) }
    }
}

// The sample, slid `shift` days to that side, with each point held back at its limit.
spec fn slid(sample: [Int], limits: [Limit?], side: Side, shift: Int) -> Dating {
  Dating {
    days: range_list(0, sample.size).map(point => {
      free = side.count(sample.get(point) else 0) + shift
      side.count(if limits.get(point) is some(some(limit)) { min(free, limit.days) } else { free })
    }),
  }
}

proof fn sliding_meets_the_links(network: Network, limits: [Limit?], side: Side, shift: Int) {
  require limits.size == network.sample.size, are_settled(limits, network.links, side)
  claim slid(network.sample, limits, side, shift).meets_all(network.links)
}

// Whether `days` is between the sample's gap and the limit on that side.
spec fn Network.can_slide(self, from: Int, to: Int, side: Side, limit: Int?, days: Int) -> Bool {
  side.count(Dating { days: @sample }.gap(from, to))
    <= side.count(days)
    <= (limit else side.count(days))
}

// Any day between a point's place in the sample and its limit is reached by sliding the sample,
// since the origin's own limit holds it still.
proof fn sliding_reaches(
  network: Network,
  origin: Size,
  limits: [Limit?],
  side: Side,
  point: Size,
  days: Int,
) {
  require is_search(limits, network, origin, side), point < limits.size
  require network.can_slide(origin, point, side, limits[point]?.days, days)
  claim can_be(network.links, origin, point, days)

  shift = side.count(days - network.sample[point])
  sliding_meets_the_links(network, limits, side, shift)
}

proof fn limits_are_exact(
  network: Network,
  origin: Size,
  earlier: [Limit?],
  later: [Limit?],
  point: Size,
  days: Int,
) {
  require is_search(earlier, network, origin, :earlier), is_search(later, network, origin, :later)
  require point < network.sample.size
  claim (admits(earlier[point], -days) and admits(later[point], days))
    == can_be(network.links, origin, point, days)

  if admits(earlier[point], -days) and admits(later[point], days) {
    if network.sample[point] - network.sample[origin] <= days {
      sliding_reaches(network, origin, later, :later, point, days)
    } else {
      sliding_reaches(network, origin, earlier, :earlier, point, days)
    }
  }
}

proof fn limit_decides_order(network: Network, origin: Size, earlier: [Limit?], point: Size) {
  require is_search(earlier, network, origin, :earlier), point < earlier.size
  claim admits(earlier[point], 0) != precedes(network.links, origin, point)

  if admits(earlier[point], 0) and network.sample[origin] < network.sample[point] {
    sliding_reaches(network, origin, earlier, :earlier, point, 0)
  }
}

pub spec fn can_both_be(links: [Link], origin: Int, a: Int, b: Int, to_a: Int, to_b: Int) -> Bool {
  any dating: Dating {
    dating.meets_all(links) and dating.gap(origin, a) == to_a and dating.gap(origin, b) == to_b
  }
}

// If two points can each be that far from an origin, and that far apart, it can all be so at once.
pub proof fn gaps_combine(it: Network, origin: Size, a: Size, b: Size, to_a: Int, to_b: Int) {
  require origin < it.sample.size, a < it.sample.size, b < it.sample.size
  require can_be(it.links, origin, a, to_a),
    can_be(it.links, origin, b, to_b),
    can_be(it.links, a, b, to_b - to_a)
  claim can_both_be(it.links, origin, a, b, to_a, to_b)

  prove every x: Dating {
    every y: Dating {
      every z: Dating {
        if x.meets_all(it.links)
            and y.meets_all(it.links)
            and z.meets_all(it.links)
            and x.gap(origin, a) == to_a
            and y.gap(origin, b) == to_b
            and z.gap(a, b) == to_b - to_a {
          can_both_be(it.links, origin, a, b, to_a, to_b)
        }
      }
    }
  } by {
    medians_combine(it, origin, a, b, x, y, z)
  }
}

spec fn median(x: Int, y: Int, z: Int) -> Int { max(min(x, y), min(max(x, y), z)) }

// Slide three datings until each of the three points has the same day in two of them, and give
// every point the middle one of its three days. A link that all three meet is still met.
proof fn medians_combine(
  it: Network,
  origin: Size,
  a: Size,
  b: Size,
  x: Dating,
  y: Dating,
  z: Dating,
) {
  require origin < it.sample.size, a < it.sample.size, b < it.sample.size
  require x.meets_all(it.links), y.meets_all(it.links), z.meets_all(it.links)
  require z.gap(a, b) == y.gap(origin, b) - x.gap(origin, a)
  claim can_both_be(it.links, origin, a, b, x.gap(origin, a), y.gap(origin, b))

  middle = Dating {
    days: range_list(0, it.sample.size).map(point => {
      median(x.gap(origin, point), y.gap(origin, point), x.gap(origin, a) + z.gap(a, point))
    }),
  }

  prove middle.meets_all(it.links)
  prove middle.gap(origin, a) == x.gap(origin, a) and middle.gap(origin, b) == y.gap(origin, b)
}
