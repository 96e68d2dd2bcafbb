// Whether a deadline was met. Like a range, that's worked out afresh for each request.
import ./chronology { Ranges }
import ./network { Span }
import ./state { Deadline }
import ./term { Calendar, Wait }

pub type Verdict = met | missed | unknown

// `due` runs from the first possible due date to the last, and `days_late` from the fewest days to
// the most. Not everything in between need be possible. `because` has the ids of statements.
pub data Findings { verdict: Verdict, due: Span, days_late: Span, because: List<Text> }

pub fn judge(ranges: Ranges, deadline: Deadline) -> Findings {
  (start, end) = (ranges.explain(deadline.start), ranges.explain(deadline.end))
  gap = ranges.chronology.explain(deadline.start, deadline.end)
  (calendar, pairs) =
    (Calendar(deadline.term), Pairs { start: start.days, end: end.days, gap: gap.days })
  due = Span {
    least: start.days.least.map(day => calendar.due(day)),
    most: start.days.most.map(day => calendar.due(day)),
  }

  days_late = Span { least: pairs.least_late(calendar), most: pairs.most_late(calendar) }
  if days_late.most is some(most) and most <= 0 {
    because = once_each(start.least_because + gap.most_because + end.most_because)
    Findings { verdict: :met, due, days_late, because }
  } else if days_late.least is some(least) and least > 0 {
    because = once_each(start.most_because + gap.least_because + end.least_because)
    Findings { verdict: :missed, due, days_late, because }
  } else {
    Findings { verdict: :unknown, due, days_late, because: [] }
  }
}

fn once_each(ids: [Text]) -> List<Text> { Set.of(ids).keys() }

// The days that the start and the end can have, and the days from one to the other.
data Pairs { start: Span, end: Span, gap: Span }

// The end is latest when the gap is widest. A start that's too late for that gap is no worse, since
// its end can't be any later, and it isn't due any sooner.
fn Pairs.most_late(self, calendar: Calendar) -> Int? {
  widest = try @gap.most
  starts = Span { least: @start.least, most: @end.most.map(day => day - widest) }
  Wait { start, due } = calendar.waits(starts).shortest
  start + widest - due
}

// The same, the other way round.
fn Pairs.least_late(self, calendar: Calendar) -> Int? {
  narrowest = try @gap.least
  starts = Span { least: @end.least.map(day => day - narrowest), most: @start.most }
  Wait { start, due } = calendar.waits(starts).longest
  start + narrowest - due
}
