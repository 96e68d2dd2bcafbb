// A slow, plain model of a case, for main.tests to compare the server with. It calls none of the
// server's code. It holds the most days from each point to each other, by Floyd-Warshall.
import time

pub const event_count = 4
pub const calendar = event_count  // The point that stands for 2024-02-20, just before a leap day.

pub type EventNumber = Int where 0 <= it < event_count
pub type FewDays = Int where 0 <= it <= 12

pub type Kind =
  | between
  | no_earlier
  | no_later
  | on_day
  | during
  | from_period
  | until_period
  | after
  | at_least_after
  | just_after
  | before
  | at_least_before
  | within

// Some months and years, whose first and last days were counted from `calendar` by hand.
pub table Period | text: Str | first: Int | last: Int {
  february       | "2024-02" | -19        | 9
  march          | "2024-03" | 10         | 40
  leap_year      | "2024"    | -50        | 315
  december       | "2023-12" | -81        | -51
  last_year      | "2023"    | -415       | -51
}

// A statement. Its two numbers are `low` and `low + extra`, and an event is never its own other.
pub data Saying {
  kind: Kind,
  event: EventNumber,
  skip: Skip,
  low: FewDays,
  extra: FewDays,
  period: Period,
}

pub type Skip = Int where 1 <= it < event_count

fn Saying.other(self) -> Int { (@event + @skip) % event_count }

pub fn date(day: Int) -> Text {
  "{time.Date.of(2024, 2, 20)?.plus_days(day) else panic("that's a date")}"
}

// Its `when`, given the events' ids.
pub fn Saying.json(self, ids: [Text]) -> Text {
  (other, high) = (ids[@other()], @low + @extra)
  fields = match @kind {
    :between => "'type':'between','earliest':'{date(@low)}','latest':'{date(high)}'"
    :no_earlier => "'type':'between','earliest':'{date(@low)}'"
    :no_later => "'type':'between','latest':'{date(high)}'"
    :on_day => "'type':'during','period':'{date(@low)}'"
    :during => "'type':'during','period':'{@period.text}'"
    :from_period => "'type':'between','earliest':'{@period.text}'"
    :until_period => "'type':'between','latest':'{@period.text}'"
    :after => "'type':'after','event':'{other}','min_days':{@low},'max_days':{high}"
    :at_least_after => "'type':'after','event':'{other}','min_days':{@low}"
    :just_after => "'type':'after','event':'{other}'"
    :before => "'type':'before','event':'{other}','min_days':{@low},'max_days':{high}"
    :at_least_before => "'type':'before','event':'{other}','min_days':{@low}"
    :within => "'type':'within','event':'{other}','days':{@low}"
  }

  "\{{fields.replace("'", "\"")}}"
}

// Each (a, b, n) says that b is at most n days after a.
fn Saying.limits(self) -> List<(Int, Int, Int)> {
  (event, other, low, high) = (Int(@event), @other(), Int(@low), @low + @extra)
  match @kind {
    :between => [(event, calendar, -low), (calendar, event, high)]
    :no_earlier => [(event, calendar, -low)]
    :no_later => [(calendar, event, high)]
    :on_day => [(event, calendar, -low), (calendar, event, low)]
    :during => [(event, calendar, -@period.first), (calendar, event, @period.last)]
    :from_period => [(event, calendar, -@period.first)]
    :until_period => [(calendar, event, @period.last)]
    :after => [(event, other, -low), (other, event, high)]
    :at_least_after => [(event, other, -low)]
    :just_after => [(event, other, -1)]
    :before => [(other, event, -low), (event, other, high)]
    :at_least_before => [(other, event, -low)]
    :within => [(event, other, low), (other, event, low)]
  }
}

// A pair of points is left out if nothing limits it.
pub fn most_days(sayings: [Saying]) -> Map<(Int, Int), Int> {
  var most = Map<(Int, Int), Int>()
  for point in 0..=calendar { most[(point, point)] = 0 }
  for (a, b, days) in sayings.flat_map(saying => saying.limits()) {
    most[(a, b)] = min(days, most.get((a, b)) else days)
  }

  for via in 0..=calendar {
    for a in 0..=calendar {
      for b in 0..=calendar {
        days = (most.get((a, via)) else continue) + (most.get((via, b)) else continue)
        most[(a, b)] = min(days, most.get((a, b)) else days)
      }
    }
  }

  most
}

pub fn are_consistent(sayings: [Saying]) -> Bool {
  most_days(sayings).all((pair, days) => pair.0 != pair.1 or days == 0)
}

// Where a stands to b, given `most_days`.
pub fn order(most: Map<(Int, Int), Int>, a: Int, b: Int) -> Text {
  match (most.get((b, a)), most.get((a, b))) {
    (some(back), _) if back < 0 => "before"
    (_, some(onward)) if onward < 0 => "after"
    (some(0), some(0)) => "same_day"
    else => "unordered"
  }
}

pub fn is_named(sayings: [Saying], event: Int) -> Bool {
  sayings.any(saying => saying.limits().any(((a, b, _)) => a == event or b == event))
}

// The steps of the named events, given in the list's order. An event starts one when the event just
// above is before it, unless that would part two events whose order isn't known.
pub fn steps(most: Map<(Int, Int), Int>, named: [Int]) -> List<Int> {
  var found = List<Int>(), step = 1
  for at, event in named {
    if at > 0 and order(most, named[at - 1], event) == "before" {
      would_mislead = named[..at].any(a => named[at..].any(b => order(most, a, b) != "before"))
      if not would_mislead { step += 1 }
    }

    found.push(step)
  }

  found
}

pub type Count = calendar | rolled | business
pub type Holiday = Int where -5 <= it <= 30
pub type Holidays = List<Holiday> where it.size <= 12

// The time that a deadline allows.
pub data Limit { days: Int where 1 <= it <= 15, count: Count, holidays: Holidays }

// The holidays to send.
pub fn Limit.dates(self) -> List<Text> {
  if @count is :calendar { [] } else { @holidays.map(day => date(day)) }
}

// Day 0 was a Tuesday, so days 4 and 5 were a weekend.
fn Limit.is_business_day(self, day: Int) -> Bool {
  day.floor_mod(7) is not (4 | 5) and not @holidays.any(holiday => holiday == day)
}

pub fn Limit.due(self, start: Int) -> Int {
  var day = start
  for _ in 0..@days {
    day += 1
    while @count is :business and not @is_business_day(day) { day += 1 }
  }

  while @count is :rolled and not @is_business_day(day) { day += 1 }
  day
}

// The first and last due dates, and the fewest and most days late, with none for no limit.
pub data Findings { due_earliest: Int?, due_latest: Int?, min_late: Int?, max_late: Int? }

pub fn Findings.verdict(self) -> Text {
  if @max_late is some(days) and days <= 0 { return "met" }
  if @min_late is some(days) and days > 0 { "missed" } else { "unknown" }
}

// Tries each day that the start can have, with the first and last ends that go with it. No saying
// or holiday reaches as far as day -500 or 400, so an open range is cut off there.
pub fn Limit.findings(self, sayings: [Saying], start: Int, end: Int) -> Findings {
  most = most_days(sayings)
  (first, last) = (most.get((start, calendar)).map(days => -days), most.get((calendar, start)))
  (end_back, end_onward) = (most.get((end, calendar)), most.get((calendar, end)))
  (gap_back, gap_onward) = (most.get((end, start)), most.get((start, end)))
  var earliest = List<Int>(), latest = List<Int>()
  for day in (first else -500)..=(last else 400) {
    due = @due(day)
    if gap_back is some(back) {
      earliest.push(max(day - back, -(end_back else (back - day))) - due)
    }

    if gap_onward is some(onward) {
      latest.push(min(day + onward, end_onward else (day + onward)) - due)
    }
  }

  Findings {
    due_earliest: first.map(day => @due(day)),
    due_latest: last.map(day => @due(day)),
    min_late: earliest.min(),
    max_late: latest.max(),
  }
}
