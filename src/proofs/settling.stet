// Why `settle` gives up only on a contradiction.
//
// Take any dating that meets the links, and call the days from a point's date to its limit its
// slack. A link never passes on less slack than it starts from. So of the limits that a sweep
// moves, the one with the least slack is final, and there can't be more such sweeps than there are
// points.
part of network

// An amount of slack, measured from that dating.
spec data Floor { dating: Dating, slack: Int }

spec fn slack_of(limits: [Limit?], side: Side, dating: Dating, point: Int) -> Int {
  (days_at(limits, point) else 0) - side.count(dating.gap(0, point))
}

spec fn days_at(limits: [Limit?], point: Int) -> Int? {
  if limits.get(point) is some(some(limit)) { limit.days } else { none }
}

spec fn has_moved(before: [Limit?], after: [Limit?], point: Int) -> Bool {
  days_at(after, point) != days_at(before, point)
}

// Whether the link could lower a limit, by starting from that point.
spec fn Link.pulls_from(self, point: Int, limits: [Limit?], side: Side) -> Bool {
  (from, to) = (limits.get(@from) else none, limits.get(@to) else none)
  (point == @from and not agrees(from, to, @span.exact_reach(side)))
    or (point == @to and not agrees(to, from, @span.exact_reach(side.opposite())))
}

// Whether these links only pull from limits that have moved.
spec fn are_followed(before: [Limit?], after: [Limit?], links: [Link], side: Side) -> Bool {
  every link in links {
    (has_moved(before, after, link.from) or not link.pulls_from(link.from, after, side))
      and (has_moved(before, after, link.to) or not link.pulls_from(link.to, after, side))
  }
}

spec fn Floor.is_under(self, limits: [Limit?], side: Side, point: Int) -> Bool {
  @slack <= slack_of(limits, side, @dating, point)
}

// Whether the links only pull from limits that have at least this slack.
spec fn Floor.holds(self, limits: [Limit?], links: [Link], side: Side) -> Bool {
  every link in links {
    (@is_under(limits, side, link.from) or not link.pulls_from(link.from, limits, side))
      and (@is_under(limits, side, link.to) or not link.pulls_from(link.to, limits, side))
  }
}

// Whether no limit has moved to below a floor that held.
spec fn keeps_floors(before: [Limit?], after: [Limit?], links: [Link], side: Side) -> Bool {
  every floor: Floor {
    if floor.dating.meets_all(links) and floor.holds(before, links, side) {
      every point in 0..after.size {
        not has_moved(before, after, point) or floor.is_under(after, side, point)
      }
    }
  }
}

spec fn floor_at(limits: [Limit?], side: Side, dating: Dating, point: Int) -> Floor {
  Floor { dating, slack: slack_of(limits, side, dating, point) }
}

// Whether the point has a limit that will never move.
spec fn is_final(limits: [Limit?], links: [Link], side: Side, dating: Dating, point: Int) -> Bool {
  opaque
  days_at(limits, point) is not none
    and floor_at(limits, side, dating, point).holds(limits, links, side)
}

// For each point, whether its limit is final.
spec fn finals(limits: [Limit?], links: [Link], side: Side, dating: Dating) -> [Bool] {
  opaque

  claim result.size == limits.size
  claim every point in 0..limits.size {
    result[point] == is_final(limits, links, side, dating, point)
  }

  range_list(0, limits.size).map(point => is_final(limits, links, side, dating, point))
}

spec fn final_count(limits: [Limit?], links: [Link], side: Side, dating: Dating) -> Int {
  claim 0 <= result <= limits.size

  finals(limits, links, side, dating).count_of(true)
}

spec fn is_sweep(before: [Limit?], after: [Limit?], links: [Link], side: Side) -> Bool {
  are_within(links, before.size)
    and are_lowered(before, after)
    and are_followed(before, after, links, side)
    and keeps_floors(before, after, links, side)
}

proof fn sweep_finishes_a_point(
  before: [Limit?],
  after: [Limit?],
  links: [Link],
  side: Side,
  dating: Dating,
) {
  require is_sweep(before, after, links, side), dating.meets_all(links)
  require any point in 0..after.size { has_moved(before, after, point) }
  claim final_count(after, links, side, dating) > final_count(before, links, side, dating)

  // What was final still is.
  prove every point in 0..after.size {
    if is_final(before, links, side, dating, point) {
      not has_moved(before, after, point) and is_final(after, links, side, dating, point)
    }
  }

  if tightest_moved(before, after, side, dating, after.size) is some(point) {
    // And so is this point, which wasn't, since it has just moved.
    prove is_final(after, links, side, dating, point)
    prove not is_final(before, links, side, dating, point)
  }
}

// Of the first `count` points, the one that has moved and has the least slack.
spec fn tightest_moved(
  before: [Limit?],
  after: [Limit?],
  side: Side,
  dating: Dating,
  count: Int,
) -> Int? {
  claim if result is some(point) { 0 <= point < count and has_moved(before, after, point) }
  claim every other in 0..count {
    if has_moved(before, after, other) {
      result is some(point) and floor_at(after, side, dating, point).is_under(after, side, other)
    }
  }

  if count <= 0 { return none }
  (last, best) = (count - 1, tightest_moved(before, after, side, dating, count - 1))
  if not has_moved(before, after, last) { return best }
  if best is some(point) and floor_at(after, side, dating, point).is_under(after, side, last) {
    best
  } else {
    last
  }
}
