// The terms in which the steps of a network's points are proved.
part of numbering

// The last step that isn't none, or 0.
pub spec fn last_step(steps: [Int?]) -> Int {
  if steps.is_empty() { return 0 }
  steps[steps.size - 1] else last_step(steps[..steps.size - 1])
}

// Whether a step may end between `first` and `second`, going by those two alone.
spec fn may_part(links: [Link], first: Int, second: Int) -> Bool {
  not is_linked(links, second) or precedes(links, first, second)
}

// Whether each linked point above `until` is before each one from `from` down.
pub spec fn all_precede(links: [Link], points: [Size], until: Int, from: Int) -> Bool {
  every above in 0..points.size {
    every below in 0..points.size {
      if above < until and from <= below and is_linked(links, points[above]) {
        may_part(links, points[above], points[below])
      }
    }
  }
}

// Whether those are the steps of the first of the points.
pub spec fn are_steps_of(steps: [Int?], links: [Link], points: [Size]) -> Bool {
  steps.size <= points.size and every at in 0..steps.size {
    (steps[at] is not none) == is_linked(links, points[at])
      and if steps[at] is some(step) {
        step == last_step(steps[..at]) + if all_precede(links, points, at, at) { 1 } else { 0 }
      }
  }
}

// Whether the links keep each point's days from point 0 in its span.
pub spec fn are_true_spans(spans: [Span], links: [Link]) -> Bool {
  every dating: Dating {
    if dating.meets_all(links) {
      every point, span in spans { span.has(dating.gap(0, point)) }
    }
  }
}
