// Why the sums in term.stet agree with counting day by day. A day's rank is the number of business
// days up to it, so the nth business day after a start is the one whose rank is n higher.
part of term

// No run of days off that begins on this day is longer, since every holiday is before the year
// 10000.
spec fn days_off_at_most(day: Int) -> Int {
  3 * max(2_932_897 - day, 0) + if is_weekday(day) { 0 } else { 7 - (day + 3).floor_mod(7) }
}

spec fn are_rising(days: [DayNumber]) -> Bool {
  every later in 0..days.size {
    every earlier in 0..later { days[earlier] < days[later] }
  }
}

spec fn weekdays_to(day: Int) -> Int { 5 * (day + 3).floor_div(7) + min((day + 3).floor_mod(7), 4) }

spec fn is_closed(closed: [DayNumber], day: Int) -> Bool {
  any holiday in closed { holiday == day }
}

spec fn closed_by(closed: [DayNumber], day: Int) -> Int { closed.count(holiday => holiday <= day) }

spec fn rank(closed: [DayNumber], day: Int) -> Int { weekdays_to(day) - closed_by(closed, day) }

proof fn closed_steps(closed: [DayNumber], day: Int) {
  require are_rising(closed)
  claim closed_by(closed, day)
    == closed_by(closed, day - 1) + if is_closed(closed, day) { 1 } else { 0 }

  if closed.size > 0 { closed_steps(closed[..closed.size - 1], day) }
}

proof fn rank_steps(it: Calendar, day: Int) {
  claim rank(it.closed, day)
    == rank(it.closed, day - 1) + if it.term.is_business_day(day) { 1 } else { 0 }

  closed_steps(it.closed, day)
}

proof fn rank_rises(it: Calendar, from: Int, to: Int) {
  require from <= to
  decreases to - from
  claim rank(it.closed, from) <= rank(it.closed, to)
  claim if from < to and it.term.is_business_day(to) { rank(it.closed, from) < rank(it.closed, to) }

  if from < to {
    rank_rises(it, from, to - 1)
    rank_steps(it, to)
  }
}

spec fn Calendar.is_nth(self, start: Int, n: Int, day: Int) -> Bool {
  @term.is_business_day(day) and rank(@closed, day) == rank(@closed, start) + n
}

proof fn next_has_rank(it: Calendar, day: Int) {
  decreases days_off_at_most(day + 1)
  claim it.is_nth(day, 1, it.term.next_business_day(day))

  rank_steps(it, day + 1)
  if not it.term.is_business_day(day + 1) { next_has_rank(it, day + 1) }
}

proof fn nth_has_rank(it: Calendar, start: Int, n: Int) {
  require n >= 1
  claim it.is_nth(start, n, it.term.nth_business_day(start, n))

  if n > 1 { nth_has_rank(it, start, n - 1) }
  next_has_rank(it, it.term.nth_business_day(start, n - 1))
}

proof fn rank_fixes_day(it: Calendar, start: Int, n: Int, day: Int) {
  require n >= 1, it.is_nth(start, n, day)
  claim day == it.term.nth_business_day(start, n)

  nth = it.term.nth_business_day(start, n)
  nth_has_rank(it, start, n)
  if day < nth { rank_rises(it, day, nth) } else { rank_rises(it, nth, day) }
}
