// Why what's proved of a network's points and links holds of a case's events and statements. Each
// story has a dating with the same days, and each dating has a story.
part of chronology

// Whether each link stands for the statement whose id is at its position.
spec fn are_links_of(links: [Link], ids: [Text], points: Points, state: State, case: Str) -> Bool {
  links.size == ids.size and every index in 0..ids.size {
    state.statements.row((case, ids[index])) is some(statement)
      and points.stands_for(links[index], statement.report)
  }
}

// Whether these are all of the case's accepted statements, and no others.
spec fn are_all_accepted(ids: [Text], state: State, case: Str) -> Bool {
  are_accepted(state, case, ids)
    and every id: Text { accepted(state, case, id) is none or ids.has(id) }
}

spec fn Chronology.are_ids_of(self, ids: [Text], chain: [Size]) -> Bool {
  ids.size == chain.size and every at in 0..chain.size {
    chain[at] < @statements.size and ids[at] == @statements[chain[at]]
  }
}

// A story fits each statement just when its dating meets that statement's link.
proof fn fits_as_links_are_met(
  links: [Link],
  ids: [Text],
  points: Points,
  state: State,
  case: Str,
  story: Story,
  dating: Dating,
) {
  require are_links_of(links, ids, points, state, case), points.agree(story, dating)
  claim every index in 0..ids.size {
    state.statements.row((case, ids[index])) is some(statement)
      and story.fits(statement.report) == dating.meets(links[index])
  }

  claim story.fits_each(state, case, ids) == dating.meets_all(links)
}

proof fn equally_possible(links: [Link], ids: [Text], points: Points, state: State, case: Str) {
  require are_links_of(links, ids, points, state, case)
  claim (any story: Story { story.fits_each(state, case, ids) })
    == any dating: Dating { dating.meets_all(links) }

  prove every story: Story {
    story.fits_each(state, case, ids) == points.dating_of(story).meets_all(links)
  }

  prove every dating: Dating {
    points.story_of(dating).fits_each(state, case, ids) == dating.meets_all(links)
  }
}

proof fn same_case(it: Chronology, story: Story, dating: Dating) {
  require it.points.agree(story, dating)
  claim story.fits_case(it.state, it.case) == dating.meets_all(it.network.links)

  fits_as_links_are_met(
    it.network.links, it.statements, it.points, it.state, it.case, story, dating,
  )
}

proof fn link_fits(it: Chronology, link: Link, report: Report) {
  require it.points.stands_for(link, report)
  require any dating: Dating { dating.meets_all(it.network.links) and dating.meets(link) }
  claim any story: Story { story.fits_case(it.state, it.case) and story.fits(report) }

  prove every dating: Dating {
    if dating.meets_all(it.network.links) and dating.meets(link) {
      it.points.story_of(dating).fits_case(it.state, it.case)
        and it.points.story_of(dating).fits(report)
    }
  } by {
    same_case(it, it.points.story_of(dating), dating)
  }
}

proof fn chain_is_met(it: Chronology, story: Story, chain: [Size], ids: [Text]) {
  require it.are_ids_of(ids, chain)
  claim if story.fits_each(it.state, it.case, ids) {
    it.points.dating_of(story).meets_chain(it.network.links, chain)
  }
}

proof fn same_gaps(it: Chronology, origin: Str?, event: Str, from: Int, to: Int) {
  require it.points.is_point(from, origin), it.points.is_point(to, event)
  claim every story: Story {
    dating = it.points.dating_of(story)
    story.fits_case(it.state, it.case) == dating.meets_all(it.network.links)
      and story.gap(origin, event) == dating.gap(from, to)
  } by {
    same_case(it, story, it.points.dating_of(story))
  }

  claim every dating: Dating {
    story = it.points.story_of(dating)
    story.fits_case(it.state, it.case) == dating.meets_all(it.network.links)
      and story.gap(origin, event) == dating.gap(from, to)
  }
}

proof fn span_is_exact(it: Chronology, origin: Str?, event: Str, from: Int, to: Int, span: Span) {
  require it.points.is_point(from, origin), it.points.is_point(to, event)
  require every days: Int { span.has(days) == can_be(it.network.links, from, to, days) }
  claim it.is_exact(origin, event, span)

  same_gaps(it, origin, event, from, to)
}

proof fn chain_is_reason(
  it: Chronology,
  chain: [Size],
  ids: [Text],
  origin: Str?,
  event: Str,
  from: Int,
  to: Int,
  span: Span,
) {
  require it.points.is_point(from, origin), it.points.is_point(to, event)
  require it.are_ids_of(ids, chain),
    are_accepted(it.state, it.case, ids),
    is_forced(it.network.links, chain, from, to, span)
  claim it.is_reason(ids, origin, event, span)

  prove every story: Story {
    if story.fits_each(it.state, it.case, ids) { span.has(story.gap(origin, event)) }
  } by {
    chain_is_met(it, story, chain, ids)
  }
}

pub proof fn has_a_story(it: Chronology) {
  claim any story: Story { story.fits_case(it.state, it.case) }

  sample = Dating { days: it.network.sample }
  same_case(it, it.points.story_of(sample), sample)
}

// Two events can have any days that are in their ranges, if the days between those are possible.
pub proof fn days_combine(it: Chronology, first: Str, second: Str, day: Int, other_day: Int) {
  require it.has_event(first), it.has_event(second)
  require can_follow(it.state, it.case, none, first, day),
    can_follow(it.state, it.case, none, second, other_day),
    can_follow(it.state, it.case, first, second, other_day - day)
  claim any story: Story {
    story.fits_case(it.state, it.case)
      and story.day_of(first) == day
      and story.day_of(second) == other_day
  }

  (a, b) = (it.points.numbers[first], it.points.numbers[second])

  // Each of the three is possible in the network too.
  same_gaps(it, none, first, day_zero, a)
  same_gaps(it, none, second, day_zero, b)
  same_gaps(it, first, second, a, b)
  gaps_combine(it.network, day_zero, a, b, day, other_day)
}

proof fn same_order(it: Chronology, first: Str, second: Str, from: Int, to: Int) {
  require it.points.is_point(from, first), it.points.is_point(to, second)
  claim is_before(it.state, it.case, first, second) == precedes(it.network.links, from, to)

  same_gaps(it, first, second, from, to)
}

proof fn steps_are_exact(it: Chronology, entries: [Entry], points: [Size], steps: [Int?]) {
  require points.size == entries.size, steps.size == entries.size
  require are_steps_of(steps, it.network.links, points)
  require every at in 0..entries.size {
    it.points.is_point(points[at], entries[at].event) and entries[at].step == steps[at]
  }

  claim it.are_numbered(entries)

  prove entries.map(entry => entry.step) == steps

  prove every a in 0..entries.size {
    every b in 0..entries.size {
      is_before(it.state, it.case, entries[a].event, entries[b].event)
        == precedes(it.network.links, points[a], points[b])
    }
  } by {
    same_order(it, entries[a].event, entries[b].event, points[a], points[b])
  }

  prove every at in 0..entries.size {
    it.starts_step(entries, at) == all_precede(it.network.links, points, at, at)
  }
}

proof fn steps_are_ordered(it: Chronology, entries: [Entry]) {
  require it.are_numbered(entries)
  claim every a in 0..entries.size {
    every b in a..entries.size {
      if entries[a].step is some(upper) and entries[b].step is some(lower) {
        upper == lower
          or (upper < lower and is_before(it.state, it.case, entries[a].event, entries[b].event))
      }
    }
  } by {
    step_rises_in_order(it, entries, a, b, b)
  }
}

// On the way down from `above` to `below`, the step only rises where one starts, which orders them.
proof fn step_rises_in_order(it: Chronology, entries: [Entry], above: Int, at: Int, below: Int) {
  require it.are_numbered(entries), 0 <= above <= at <= below < entries.size
  claim if entries[above].step is some(step) and entries[below].step is not none {
    reached = last_step(entries.map(entry => entry.step)[..at + 1])
    step == reached
      or (step < reached
        and is_before(it.state, it.case, entries[above].event, entries[below].event))
  }

  if at > above { step_rises_in_order(it, entries, above, at - 1, below) }
}
