// Why a deadline's findings, which come from just three spans, are exact for the whole case.
part of lateness

// A day for the start and one for the end.
spec data Pair { start: Int, end: Int }

spec fn pair_in(story: Story, deadline: Deadline) -> Pair {
  Pair { start: story.day_of(deadline.start), end: story.day_of(deadline.end) }
}

// Whether the pair keeps the three limits that stop the end from being later.
spec fn Evidence.is_under_limits(self, pair: Pair) -> Bool {
  Span { least: @start.days.least }.has(pair.start)
    and Span { most: @end.days.most }.has(pair.end)
    and Span { most: @gap.days.most }.has(pair.end - pair.start)
}

// The same for the three that stop it from being earlier.
spec fn Evidence.is_over_limits(self, pair: Pair) -> Bool {
  Span { most: @start.days.most }.has(pair.start)
    and Span { least: @end.days.least }.has(pair.end)
    and Span { least: @gap.days.least }.has(pair.end - pair.start)
}

spec fn Evidence.is_worst(self, term: Term, found: Outcome?) -> Bool {
  worst = found else return @gap.days.most is none
  @gap.days.most is some(widest)
    and worst.end - worst.start == widest
    and worst.due == term.due(worst.start)
    and @is_under_limits(Pair { start: worst.start, end: worst.end })
    and every pair: Pair {
      if @is_under_limits(pair) { pair.end - term.due(pair.start) <= worst.end - worst.due }
    }
}

spec fn Evidence.is_best(self, term: Term, found: Outcome?) -> Bool {
  best = found else return @gap.days.least is none
  @gap.days.least is some(narrowest)
    and best.end - best.start == narrowest
    and best.due == term.due(best.start)
    and @is_over_limits(Pair { start: best.start, end: best.end })
    and every pair: Pair {
      if @is_over_limits(pair) { pair.end - term.due(pair.start) >= best.end - best.due }
    }
}

spec fn Evidence.is_of(self, it: Chronology, deadline: Deadline) -> Bool {
  it.has_event(deadline.start)
    and it.has_event(deadline.end)
    and it.is_explained(none, deadline.start, @start)
    and it.is_explained(none, deadline.end, @end)
    and it.is_explained(deadline.start, deadline.end, @gap)
}

// Every story is in an explained span, so the span isn't empty.
proof fn stays_inside(it: Chronology, origin: Str?, event: Str, found: Explained) {
  require it.is_explained(origin, event, found)
  claim not found.days.is_empty()
  claim every story: Story {
    if story.fits_case(it.state, it.case) {
      story.fits_each(it.state, it.case, found.least_because)
        and story.fits_each(it.state, it.case, found.most_because)
        and found.days.has(story.gap(origin, event))
    }
  }

  has_a_story(it)
}

proof fn all_stay_inside(it: Chronology, deadline: Deadline, evidence: Evidence) {
  require evidence.is_of(it, deadline)
  claim not evidence.gap.days.is_empty()
  claim every story: Story {
    if story.fits_case(it.state, it.case) {
      evidence.is_under_limits(pair_in(story, deadline))
        and evidence.is_over_limits(pair_in(story, deadline))
    }
  }

  stays_inside(it, deadline.start, deadline.end, evidence.gap)
}

proof fn due_is_exact(
  it: Chronology,
  deadline: Deadline,
  calendar: Calendar,
  start: Explained,
  due: Span,
) {
  require calendar.term == deadline.term, it.is_explained(none, deadline.start, start)
  require if start.days.least is some(day) {
    due.least is some(first) and first == deadline.term.due(day)
  } else {
    due.least is none
  }

  require if start.days.most is some(day) {
    due.most is some(last) and last == deadline.term.due(day)
  } else {
    due.most is none
  }

  claim every story: Story {
    if story.fits_case(it.state, it.case) { due.has(story.due(deadline)) }
  } by {
    stays_inside(it, none, deadline.start, start)
    due_rises(calendar, start.days.least else 0, story.day_of(deadline.start))
    due_rises(calendar, story.day_of(deadline.start), start.days.most else 0)
  }

  claim every far: i32 {
    can_be_due(it.state, it.case, deadline, Span { most: due.least else far })
      and can_be_due(it.state, it.case, deadline, Span { least: due.most else far })
  } by {
    spec first = start.days.least else min(start.days.most else 0, Int(far) - 10_000)
    spec last = start.days.most else max(start.days.least else 0, Int(far))
    wait_is_limited(calendar, first)
    wait_is_limited(calendar, last)
    prove can_follow(it.state, it.case, none, deadline.start, first)
    prove can_follow(it.state, it.case, none, deadline.start, last)
  }
}

// An outcome with the widest or the narrowest gap is possible if it keeps the limits on that side.
proof fn is_possible(
  it: Chronology,
  deadline: Deadline,
  evidence: Evidence,
  outcome: Outcome,
  gap: Int,
) {
  spec pair = Pair { start: outcome.start, end: outcome.end }

  require evidence.is_of(it, deadline), outcome.end - outcome.start == gap
  require (evidence.gap.days.most is some(widest)
      and gap == widest
      and evidence.is_under_limits(pair))
    or (evidence.gap.days.least is some(narrowest)
      and gap == narrowest
      and evidence.is_over_limits(pair))

  claim any story: Story {
    story.fits_case(it.state, it.case)
      and story.day_of(deadline.start) == outcome.start
      and story.day_of(deadline.end) == outcome.end
  }

  (has_start, has_end) =
    (evidence.start.days.has(outcome.start), evidence.end.days.has(outcome.end))
  all_stay_inside(it, deadline, evidence)
  prove can_follow(it.state, it.case, deadline.start, deadline.end, gap)
  prove has_end == can_follow(it.state, it.case, none, deadline.end, outcome.end)

  // A story with this gap puts one of the days in range, and a story with that day does the other.
  prove has_start and has_end
  days_combine(it, deadline.start, deadline.end, outcome.start, outcome.end)
}

// A story with this gap is late by less than the gap, though not by 10,000 days less.
proof fn gap_is_possible(
  it: Chronology,
  deadline: Deadline,
  calendar: Calendar,
  gap: Int,
  late: Span,
) {
  require calendar.term == deadline.term, late.has(gap), late.has(gap - 10_000)
  require can_follow(it.state, it.case, deadline.start, deadline.end, gap)
  claim can_be_late(it.state, it.case, deadline, late)

  prove every story: Story {
    if story.gap(deadline.start, deadline.end) == gap { late.has(story.days_late(deadline)) }
  } by {
    wait_is_limited(calendar, story.day_of(deadline.start))
  }
}

proof fn most_is_exact(
  it: Chronology,
  deadline: Deadline,
  calendar: Calendar,
  evidence: Evidence,
  worst: Outcome?,
  most: Int?,
) {
  require calendar.term == deadline.term,
    evidence.is_of(it, deadline),
    evidence.is_worst(deadline.term, worst)
  require if worst is some(outcome) {
    most is some(days) and days == outcome.end - outcome.due
  } else {
    most is none
  }

  claim every story: Story {
    if story.fits_case(it.state, it.case)
        or (story.fits_each(it.state, it.case, evidence.start.least_because)
          and story.fits_each(it.state, it.case, evidence.gap.most_because)
          and story.fits_each(it.state, it.case, evidence.end.most_because)) {
      Span { most }.has(story.days_late(deadline))
    }
  } by {
    prove evidence.is_under_limits(pair_in(story, deadline))
  }

  claim every far: i32 {
    can_be_late(it.state, it.case, deadline, Span { least: most else far })
  } by {
    if worst is some(outcome) {
      is_possible(it, deadline, evidence, outcome, outcome.end - outcome.start)
    } else {
      spec gap = max(evidence.gap.days.least else 0, Int(far) + 10_000)
      gap_is_possible(it, deadline, calendar, gap, Span { least: far })
    }
  }
}

proof fn least_is_exact(
  it: Chronology,
  deadline: Deadline,
  calendar: Calendar,
  evidence: Evidence,
  best: Outcome?,
  least: Int?,
) {
  require calendar.term == deadline.term,
    evidence.is_of(it, deadline),
    evidence.is_best(deadline.term, best)
  require if best is some(outcome) {
    least is some(days) and days == outcome.end - outcome.due
  } else {
    least is none
  }

  claim every story: Story {
    if story.fits_case(it.state, it.case)
        or (story.fits_each(it.state, it.case, evidence.start.most_because)
          and story.fits_each(it.state, it.case, evidence.gap.least_because)
          and story.fits_each(it.state, it.case, evidence.end.least_because)) {
      Span { least }.has(story.days_late(deadline))
    }
  } by {
    prove evidence.is_over_limits(pair_in(story, deadline))
  }

  claim every far: i32 {
    can_be_late(it.state, it.case, deadline, Span { most: least else far })
  } by {
    if best is some(outcome) {
      is_possible(it, deadline, evidence, outcome, outcome.end - outcome.start)
    } else {
      spec gap = min(evidence.gap.days.most else 0, Int(far))
      gap_is_possible(it, deadline, calendar, gap, Span { most: far })
    }
  }
}

spec fn is_union(ids: [Text], first: [Text], second: [Text], third: [Text]) -> Bool {
  opaque
  every id: Text {
    ids.has(id) == (first.has(id) or second.has(id) or third.has(id))
  }
}

proof fn all_are_kept(it: Chronology, ids: [Text], first: [Text], second: [Text], third: [Text]) {
  require is_union(ids, first, second, third)
  require are_accepted(it.state, it.case, first),
    are_accepted(it.state, it.case, second),
    are_accepted(it.state, it.case, third)
  claim are_accepted(it.state, it.case, ids)
  claim every story: Story {
    if story.fits_each(it.state, it.case, ids) {
      story.fits_each(it.state, it.case, first)
        and story.fits_each(it.state, it.case, second)
        and story.fits_each(it.state, it.case, third)
    }
  }
}
