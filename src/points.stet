// Numbers a case's events as the points of a network, and turns statements into its links.
import ./network { Dating, Link }
import ./state { Report, State }
import ./story { Story }

// The point that dates count from, which is 1970-01-01. The events are the points after it.
pub const day_zero = 0

pub type Points { pub readonly events: List<Text>, pub readonly numbers: Map<Text, Size> }
  claim every event, point in @numbers {
    1 <= point <= @events.size and @events[point - 1] == event
  }
  claim every event in @events { @numbers.has(event) }

pub fn Points.of(state: State, case: Str) -> Points {
  claim every event: Text {
    result.events.has(event) == (state.events.row((case, event)) is not none)
  }

  events = state.events.all().under(case).keys().map(key => key.1)
  var numbers = Map<Text, Size>()
  for index, event in events {
    invariant every known, point in numbers { 1 <= point <= index and events[point - 1] == known }
    invariant every known in events[..index] { numbers.has(known) }

    numbers[event] = index + 1
  }

  Points { events, numbers }
}

pub fn Points.size(self) -> Size { @events.size + 1 }

// Returns the event's point, or `day_zero` for none.
pub fn Points.of_event(self, event: Str?) -> Size {
  claim @is_point(result, event)

  if event is some(id) {
    @numbers.get(id) else panic("the event is in this case")
  } else {
    day_zero
  }
}

pub fn Points.link_for(self, report: Report) -> Link {
  claim @stands_for(result, report)

  Link {
    from: @of_event(report.when.other_event()),
    to: @of_event(report.event),
    span: report.when.span(),
  }
}

pub spec fn Points.is_point(self, point: Int, event: Str?) -> Bool {
  0 <= point <= @events.size
    and if event is some(id) { @numbers.get(id) == point } else { point == day_zero }
}

// Whether the link is true just when the report is.
pub spec fn Points.stands_for(self, link: Link, report: Report) -> Bool {
  @is_point(link.from, report.when.other_event())
    and @is_point(link.to, report.event)
    and link.span == report.when.span()
}

// Whether the two give each of the case's events the same day.
pub spec fn Points.agree(self, story: Story, dating: Dating) -> Bool {
  every event, point in @numbers { story.day_of(event) == dating.gap(day_zero, point) }
}

pub spec fn Points.story_of(self, dating: Dating) -> Story {
  claim @agree(result, dating)

  Story { points: @numbers, dating }
}

pub spec fn Points.dating_of(self, story: Story) -> Dating {
  claim @agree(story, result)

  Dating { days: [0] + @events.map(event => story.day_of(event)) }
}
