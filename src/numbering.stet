// Numbers a list of a network's points as steps.
//
// A reader takes all that's in one step to have come before all that's in the next. So it isn't
// enough to compare neighbors: a vague point higher up may still come after both.
import ./network { Dating, is_linked, Link, Network, precedes, Span }

part proofs/numbering

// Returns the step of each of `points`, or none for one that has no link. `spans` has the days by
// which each of the network's points can follow point 0.
pub fn steps_of(network: Network, spans: [Span], points: [Size]) -> List<Int?> {
  proved require are_true_spans(spans, network.links)
  claim are_steps_of(result, network.links, points) and result.size == points.size

  links_by_point = network.links_by_point()
  var steps = List<Int?>(), step = 0, step_end = 0
  for at, point in points {
    invariant steps.size == at
      and step == last_step(steps)
      and are_steps_of(steps, network.links, points)
    invariant every from in at..=points.size {
      all_precede(network.links, points, at, from) == (from >= step_end)
    }

    if links_by_point[point].is_empty() {
      steps.push(none)
      continue
    }

    if at >= step_end {
      step += 1
      step_end = at + 1
    }

    steps.push(step)
    if last_not_after(network, links_by_point, spans, point, points[step_end..]) is some(last) {
      step_end += last + 1
    }
  }

  steps
}

// Returns the position of the last of `others` that has a link, and that `point` isn't before.
fn last_not_after(
  network: Network,
  links_by_point: [List<Size>],
  spans: [Span],
  point: Size,
  others: [Size],
) -> Size? {
  proved require are_true_spans(spans, network.links)
  proved require every each in 0..links_by_point.size {
    links_by_point[each].is_empty() != is_linked(network.links, each)
  }

  claim if result is some(last) {
    last < others.size and not may_part(network.links, point, others[last])
  }

  claim every at in 0..others.size {
    at <= (result else -1) or may_part(network.links, point, others[at])
  }

  // In an ordinary case, the spans answer for most points with no search.
  if others.all(
    other => links_by_point[other].is_empty() or ends_before(spans[point], spans[other])
  ) {
    return none
  }

  followers = network.followers(links_by_point, point)
  others.find_last_where(other => not links_by_point[other].is_empty() and not followers[other])
}

fn ends_before(first: Span, second: Span) -> Bool {
  first.most is some(end) and second.least is some(start) and end < start
}
