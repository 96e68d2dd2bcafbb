// Why the sums in term.stet agree with counting day by day. A day's rank is the number of business
// days up to it, so the nth business day after a start is the one whose rank is n higher.
part of term

// No run of days off that begins on this day is longer, since every holiday is before the year
// 10000.
spec fn days_off_at_most(day: Int) -> Int {
  3 * max(2_932_897 - day, 0) + if is_weekday(day) { 0 } else { 7 - (day + 3).floor_mod(7) }
}

spec fn are_rising(days: [DayNumber]) -> Bool {
  every later in 0..days.size {
    every earlier in 0..later { days[earlier] < days[later] }
  }
}

spec fn weekdays_to(day: Int) -> Int { 5 * (day + 3).floor_div(7) + min((day + 3).floor_mod(7), 4) }

spec fn is_closed(closed: [DayNumber], day: Int) -> Bool {
  any holiday in closed { holiday == day }
}

spec fn closed_by(closed: [DayNumber], day: Int) -> Int { closed.count(holiday => holiday <= day) }

spec fn rank(closed: [DayNumber], day: Int) -> Int { weekdays_to(day) - closed_by(closed, day) }

proof fn rank_adds_day(it: Calendar, day: Int) {
  claim rank(it.closed, day)
    == rank(it.closed, day - 1) + if it.term.is_business_day(day) { 1 } else { 0 }
}

proof fn rank_rises(it: Calendar, from: Int, to: Int) {
  require from <= to
  decreases to - from
  claim rank(it.closed, from) <= rank(it.closed, to)
  claim if from < to and it.term.is_business_day(to) { rank(it.closed, from) < rank(it.closed, to) }

  if from < to {
    rank_rises(it, from, to - 1)
    rank_adds_day(it, to)
  }
}

spec fn Calendar.is_nth(self, start: Int, n: Int, day: Int) -> Bool {
  @term.is_business_day(day) and rank(@closed, day) == rank(@closed, start) + n
}

proof fn next_has_rank(it: Calendar, day: Int) {
  decreases days_off_at_most(day + 1)
  claim it.is_nth(day, 1, it.term.next_business_day(day))

  rank_adds_day(it, day + 1)
  if not it.term.is_business_day(day + 1) { next_has_rank(it, day + 1) }
}

proof fn nth_has_rank(it: Calendar, start: Int, n: Int) {
  require n >= 1
  claim it.is_nth(start, n, it.term.nth_business_day(start, n))

  if n > 1 { nth_has_rank(it, start, n - 1) }
  next_has_rank(it, it.term.nth_business_day(start, n - 1))
}

proof fn rank_fixes_day(it: Calendar, start: Int, n: Int, day: Int) {
  require n >= 1, it.is_nth(start, n, day)
  claim day == it.term.nth_business_day(start, n)

  nth = it.term.nth_business_day(start, n)
  nth_has_rank(it, start, n)
  if day < nth { rank_rises(it, day, nth) } else { rank_rises(it, nth, day) }
}

// The day that business days are counted from, and how many there are, unless it's a calendar term.
spec fn Term.origin(self, start: Int) -> Int {
  if @count is :rolled { start + @days - 1 } else { start }
}

spec fn Term.business_days(self) -> Int {
  if @count is :rolled { 1 } else { @days }
}

proof fn due_has_rank(it: Calendar, start: Int) {
  claim it.term.due(start) > it.term.origin(start)
  claim if it.term.count is not :calendar {
    it.term.due(start) == it.term.nth_business_day(it.term.origin(start), it.term.business_days())
      and it.is_nth(it.term.origin(start), it.term.business_days(), it.term.due(start))
  }

  (origin, due) = (it.term.origin(start), it.term.due(start))
  if it.term.count is not :calendar {
    nth_has_rank(it, origin, it.term.business_days())
    if due <= origin { rank_rises(it, due, origin) }
  }
}

// A later start is never due sooner.
pub proof fn due_rises(it: Calendar, start: Int, later: Int) {
  claim if start <= later { it.term.due(start) <= it.term.due(later) }

  if start <= later {
    due_has_rank(it, later)
    rank_rises(it, it.term.origin(start), it.term.origin(later))
    if it.term.due(later) < it.term.due(start) {
      rank_rises(it, it.term.due(later), it.term.due(start))
    }
  }
}

pub proof fn wait_is_limited(it: Calendar, start: Int) {
  claim start < it.term.due(start) <= start + 10_000

  (origin, due) = (it.term.origin(start), it.term.due(start))
  due_has_rank(it, start)

  // These weeks have 3,650 business days, even if they have every holiday.
  if due > origin + 7 * 750 { rank_rises(it, origin + 7 * 750, due) }
}

spec fn Waits.are_wider_than(self, other: Waits) -> Bool {
  @shortest.due - @shortest.start <= other.shortest.due - other.shortest.start
    and @longest.due - @longest.start >= other.longest.due - other.longest.start
}

spec fn is_weeks_after(day: Int, later: Int) -> Bool { day <= later and (later - day) % 7 == 0 }

// Whether no holiday is in that many days after this one.
spec fn is_clear(closed: [DayNumber], day: Int, days: Int) -> Bool {
  every holiday in closed { holiday <= day or holiday > day + days }
}

proof fn clear_weeks(it: Calendar, day: Int, weeks: Int) {
  require weeks >= 0, is_clear(it.closed, day, 7 * weeks)
  claim rank(it.closed, day + 7 * weeks) == rank(it.closed, day) + 5 * weeks
  claim if it.term.is_business_day(day) { it.term.is_business_day(day + 7 * weeks) }
}

proof fn same_wait(it: Calendar, start: Int, later: Int) {
  claim it.term.due(start) > it.term.origin(start)
  claim if is_weeks_after(start, later)
      and is_clear(it.closed, it.term.origin(start), later - start)
      and is_clear(it.closed, it.term.due(start), later - start) {
    it.term.due(later) - later == it.term.due(start) - start
  }

  (origin, due, weeks) = (it.term.origin(start), it.term.due(start), (later - start) / 7)
  due_has_rank(it, start)
  if it.term.count is not :calendar
      and is_weeks_after(start, later)
      and is_clear(it.closed, origin, later - start)
      and is_clear(it.closed, due, later - start) {
    // Both ends move on by the same number of business days.
    clear_weeks(it, origin, weeks)
    clear_weeks(it, due, weeks)
    rank_fixes_day(it, it.term.origin(later), it.term.business_days(), due + 7 * weeks)
  }
}

proof fn same_wait_long_ago(it: Calendar, start: Int, later: Int) {
  require is_weeks_after(start, later), later <= long_ago
  claim it.term.due(later) - later == it.term.due(start) - start

  same_wait(it, start, later)
}
