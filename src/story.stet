// What a case's stored statements mean. The claims about a chronology are made in these terms, and
// none of this is ever run.
import ./network { Dating, Span }
import ./state { Deadline, Report, State }
import ./timing { Occasion }

// One way that things might have happened: a day for each event. Any days can be written like this,
// with a point for each event, and point 0 for 1970-01-01.
pub spec data Story { points: Map<Text, Size>, dating: Dating }

pub spec fn Story.day_of(self, event: Str) -> Int { @dating.gap(0, @points.get(event) else 0) }

// The days by which `event` follows `origin`, or with no origin, its day number.
pub spec fn Story.gap(self, origin: Str?, event: Str) -> Int {
  @day_of(event) - if origin is some(other) { @day_of(other) } else { 0 }
}

pub spec fn Story.fits(self, report: Report) -> Bool {
  opaque
  other_day = if report.when.other_event() is some(other) { @day_of(other) } else { 0 }
  report.when.is_true_of(Occasion { day: @day_of(report.event), other_day })
}

// Whether the story fits those statements, whatever their status.
pub spec fn Story.fits_each(self, state: State, case: Str, ids: [Text]) -> Bool {
  every id in ids {
    state.statements.row((case, id)) is some(statement) and @fits(statement.report)
  }
}

// What the statement says, if it's in the case and is accepted.
pub spec fn accepted(state: State, case: Str, id: Str) -> Report? {
  if state.statements.row((case, id)) is some(statement) and statement.status is :accepted {
    statement.report
  } else {
    none
  }
}

pub spec fn are_accepted(state: State, case: Str, ids: [Text]) -> Bool {
  every id in ids { accepted(state, case, id) is not none }
}

// Whether the story fits all of the case's accepted statements. No other statement counts.
pub spec fn Story.fits_case(self, state: State, case: Str) -> Bool {
  every id: Text {
    if accepted(state, case, id) is some(report) { @fits(report) }
  }
}

// Whether the accepted statements allow `event` to be exactly that many days after `origin`.
pub spec fn can_follow(state: State, case: Str, origin: Str?, event: Str, days: Int) -> Bool {
  any story: Story {
    story.fits_case(state, case) and story.gap(origin, event) == days
  }
}

// Whether an accepted statement names the event, at either end.
pub spec fn is_named(state: State, case: Str, event: Str) -> Bool {
  any id: Text {
    accepted(state, case, id) is some(report)
      and (report.event == event or report.when.other_event() == event)
  }
}

// Whether the accepted statements force `first` onto an earlier day than `second`.
pub spec fn is_before(state: State, case: Str, first: Str, second: Str) -> Bool {
  opaque
  every story: Story {
    if story.fits_case(state, case) { story.day_of(first) < story.day_of(second) }
  }
}

pub spec fn Story.due(self, deadline: Deadline) -> Int {
  deadline.term.due(@day_of(deadline.start))
}

// The calendar days from the due date to the end, which is on time unless this is over 0.
pub spec fn Story.days_late(self, deadline: Deadline) -> Int {
  @day_of(deadline.end) - @due(deadline)
}

// Whether the accepted statements allow the deadline to be due on one of those days.
pub spec fn can_be_due(state: State, case: Str, deadline: Deadline, days: Span) -> Bool {
  any story: Story {
    story.fits_case(state, case) and days.has(story.due(deadline))
  }
}

// Whether they allow its end to be late by one of those numbers of days.
pub spec fn can_be_late(state: State, case: Str, deadline: Deadline, days: Span) -> Bool {
  any story: Story {
    story.fits_case(state, case) and days.has(story.days_late(deadline))
  }
}
