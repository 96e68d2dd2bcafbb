// Whether a deadline was met. Like a range, that's worked out afresh for each request.
import ./chronology { Chronology, days_combine, Explained, has_a_story, Ranges }
import ./network { Span }
import ./state { Deadline }
import ./story { are_accepted, can_be_due, can_be_late, can_follow, Story }
import ./term { Calendar, Day, due_rises, Term, Wait, wait_is_limited }

part proofs/lateness

pub type Verdict = met | missed | unknown

// `due` runs from the first possible due date to the last, and `days_late` from the fewest days to
// the most. Not everything in between need be possible. `because` has the ids of statements.
pub data Findings { verdict: Verdict, due: Span, days_late: Span, because: List<Text> }

pub fn judge(ranges: Ranges, deadline: Deadline) -> Findings {
  spec state = ranges.chronology.state
  spec case = ranges.chronology.case

  claim (result.verdict is :met) == every story: Story {
    if story.fits_case(state, case) { story.days_late(deadline) <= 0 }
  }

  claim (result.verdict is :missed) == every story: Story {
    if story.fits_case(state, case) { story.days_late(deadline) > 0 }
  }

  // Nothing that's possible is outside the findings.
  claim every story: Story {
    if story.fits_case(state, case) {
      result.due.has(story.due(deadline)) and result.days_late.has(story.days_late(deadline))
    }
  }

  // Each of their ends is reached, and an open end reaches as far as you like.
  claim every far: i32 {
    can_be_due(state, case, deadline, Span { most: result.due.least else far })
      and can_be_due(state, case, deadline, Span { least: result.due.most else far })
      and can_be_late(state, case, deadline, Span { most: result.days_late.least else far })
      and can_be_late(state, case, deadline, Span { least: result.days_late.most else far })
  }

  // Nobody is told of a verdict that the statements shown with it don't bear out.
  claim are_accepted(state, case, result.because)
  claim if result.verdict is :unknown {
    result.because.is_empty()
  } else {
    every story: Story {
      if story.fits_each(state, case, result.because) {
        (story.days_late(deadline) > 0) == (result.verdict is :missed)
      }
    }
  }

  (start, end) = (ranges.explain(deadline.start), ranges.explain(deadline.end))
  gap = ranges.chronology.explain(deadline.start, deadline.end)
  evidence = Evidence { start, end, gap }
  calendar = Calendar(deadline.term)
  due = Span {
    least: start.days.least.map(day => calendar.due(day)),
    most: start.days.most.map(day => calendar.due(day)),
  }

  (best, worst) = (evidence.least_late(calendar), evidence.most_late(calendar))
  days_late = Span { least: best?.days_late(), most: worst?.days_late() }
  proof due_is_exact(ranges.chronology, deadline, calendar, start, due)
  proof least_is_exact(ranges.chronology, deadline, calendar, evidence, best, days_late.least)
  proof most_is_exact(ranges.chronology, deadline, calendar, evidence, worst, days_late.most)
  prove can_be_late(state, case, deadline, Span { most: days_late.least else 0 })
  prove can_be_late(state, case, deadline, Span { least: days_late.most else 1 })

  if days_late.most is some(most) and most <= 0 {
    because = once_each(start.least_because, gap.most_because, end.most_because)
    proof all_are_kept(
      ranges.chronology, because, start.least_because, gap.most_because, end.most_because,
    )
    Findings { verdict: :met, due, days_late, because }
  } else if days_late.least is some(least) and least > 0 {
    because = once_each(start.most_because, gap.least_because, end.least_because)
    proof all_are_kept(
      ranges.chronology, because, start.most_because, gap.least_because, end.least_because,
    )
    Findings { verdict: :missed, due, days_late, because }
  } else {
    Findings { verdict: :unknown, due, days_late, because: [] }
  }
}

fn once_each(first: [Text], second: [Text], third: [Text]) -> List<Text> {
  claim is_union(result, first, second, third)

  Set.of(first + second + third).keys()
}

// The days that the start and the end can have, and the days from one to the other.
data Evidence { start: Explained, end: Explained, gap: Explained }

// One way that a deadline might have gone.
data Outcome { start: Int, due: Int, end: Int }

fn Outcome.days_late(self) -> Int { @end - @due }

// The end is latest when the gap is widest. A start that's too late for that gap is no worse, since
// its end can't be any later, and it isn't due any sooner. Returns none if there's no limit.
fn Evidence.most_late(self, calendar: Calendar) -> Outcome? {
  claim @is_worst(calendar.term, result)

  widest = try @gap.days.most
  starts = Span { least: @start.days.least, most: @end.days.most.map(day => day - widest) }
  waits = calendar.waits(starts)
  Wait { start, due } = waits.shortest
  prove every pair: Pair {
    if @is_under_limits(pair) {
      pair.end - calendar.term.due(pair.start) <= start + widest - due
    }
  } by {
    spec nearest = Day { number: min(pair.start, starts.most else pair.start) }
    due_rises(calendar, nearest.number, pair.start)
  }

  Outcome { start, due, end: start + widest }
}

// The same, the other way round.
fn Evidence.least_late(self, calendar: Calendar) -> Outcome? {
  claim @is_best(calendar.term, result)

  narrowest = try @gap.days.least
  starts = Span { least: @end.days.least.map(day => day - narrowest), most: @start.days.most }
  waits = calendar.waits(starts)
  Wait { start, due } = waits.longest
  prove every pair: Pair {
    if @is_over_limits(pair) {
      pair.end - calendar.term.due(pair.start) >= start + narrowest - due
    }
  } by {
    spec nearest = Day { number: max(pair.start, starts.least else pair.start) }
    due_rises(calendar, pair.start, nearest.number)
  }

  Outcome { start, due, end: start + narrowest }
}
