// How long a deadline allows, and so when it's due. Day 0 is 1970-01-01.
import json { Json }
import time { Date, DayNumber }
import ./network { Span }

part proofs/term

pub type Count = calendar | rolled | business
pub type TermDays = Int where 1 <= it <= 3_650
pub type Holidays = List<Date> where it.size <= 100, "must be at most 100 dates"

// `holidays` is as it was sent, in any order and with any repeats.
pub data Term is Json { days: TermDays, count: Count, holidays: Holidays = [] }
  where count is not :calendar or holidays.is_empty(), "has holidays, but counts calendar days"

// What each way of counting means, as README.md gives it.
pub spec fn Term.due(self, start: Int) -> Int {
  match @count {
    :calendar => start + @days
    :rolled => if @is_business_day(start + @days) {
      start + @days
    } else {
      @next_business_day(start + @days)
    }
    :business => @nth_business_day(start, @days)
  }
}

spec fn Term.nth_business_day(self, start: Int, n: Int) -> Int {
  if n <= 0 { start } else { @next_business_day(@nth_business_day(start, n - 1)) }
}

spec fn Term.next_business_day(self, day: Int) -> Int {
  decreases days_off_at_most(day + 1)

  if @is_business_day(day + 1) { day + 1 } else { @next_business_day(day + 1) }
}

spec fn Term.is_business_day(self, day: Int) -> Bool { is_weekday(day) and not @is_holiday(day) }

spec fn Term.is_holiday(self, day: Int) -> Bool {
  any date in @holidays { date.day_number() == day }
}

spec fn is_weekday(day: Int) -> Bool { (day + 3).floor_mod(7) < 5 }

pub proof fn weekdays_are_monday_to_friday(date: Date) {
  claim is_weekday(date.day_number()) == (date.weekday() <= 5)
}

// Counts a term from any start. `closed` has the holidays that fall on weekdays, once each and in
// order.
pub type Calendar { pub readonly term: Term, closed: List<DayNumber> }
  claim @closed.size <= 100 and are_rising(@closed)
  claim every day in @closed { is_weekday(day) and @term.is_holiday(day) }
  claim every date in @term.holidays {
    not is_weekday(date.day_number()) or is_closed(@closed, date.day_number())
  }

pub fn Calendar.new(take term: Term) -> Calendar {
  claim result.term == old term

  var closed = term.holidays.map(date => date.day_number()).filter(day => weekday(day) < 5).sorted()
  closed.dedup()
  Calendar { term, closed }
}

pub fn Calendar.due(self, start: Int) -> Int {
  claim result == @term.due(start)

  match @term.count {
    :calendar => start + @term.days
    :rolled => @business_days_after(@counts_from(start), 1)
    :business => @business_days_after(start, @term.days)
  }
}

// No holiday up to this day affects the due date.
fn Calendar.counts_from(self, start: Int) -> Int {
  if @term.count is :rolled { start + @term.days - 1 } else { start }
}

// The calendar days from a start to its due date.
pub data Wait { start: Int, due: Int }

pub data Waits { shortest: Wait, longest: Wait }

fn Wait.days(self) -> Int { @due - @start }

// Any day at all, since an Int in an `every` stops at 64 bits.
pub spec data Day { number: Int }

pub spec fn Wait.is_of(self, term: Term, starts: Span) -> Bool {
  starts.has(@start) and @due == term.due(@start)
}

pub spec fn Waits.cover(self, term: Term, start: Int) -> Bool {
  @shortest.due - @shortest.start <= term.due(start) - start <= @longest.due - @longest.start
}

// A term that starts by this day is due before the year 0, and so before any holiday.
const long_ago = -800_000

// Returns the shortest and the longest wait of any start in the span. Starts that are whole weeks
// apart wait equally long, unless a holiday comes between them or between their due dates. So this
// tries some 1,400 at most, however wide the span is.
pub fn Calendar.waits(self, starts: Span) -> Waits {
  require not starts.is_empty()
  claim result.shortest.is_of(@term, starts) and result.longest.is_of(@term, starts)
  claim every start: Day {
    if starts.has(start.number) { result.cover(@term, start.number) }
  }

  first = starts.least else (min(starts.most else long_ago, long_ago) - 6)
  wait = Wait { start: first, due: @due(first) }
  var waits = Waits { shortest: wait, longest: wait }
  for offset in 0..7 {
    invariant every start: Day {
      if first <= start.number
          and starts.has(start.number)
          and (start.number - first) % 7 < offset {
        waits.cover(@term, start.number)
      }
    }

    @widen(edit waits, starts, first + offset)
  }

  prove every start: Day {
    if starts.has(start.number) { waits.cover(@term, start.number) }
  } by {
    if start.number < first {
      spec twin = Day { number: first + (start.number - first).floor_mod(7) }
      same_wait_long_ago(self, start.number, twin.number)
      prove waits.cover(@term, twin.number)
    }
  }

  waits
}

// Has the waits cover the start `first`, and those in the span that are whole weeks after it.
fn Calendar.widen(self, edit waits: Waits, starts: Span, first: Int) {
  proved require (starts.least else first) <= first
  proved require waits.shortest.is_of(@term, starts) and waits.longest.is_of(@term, starts)
  claim waits.shortest.is_of(@term, starts) and waits.longest.is_of(@term, starts)
  claim waits.are_wider_than(old waits)
  claim every day: Day {
    if starts.has(day.number) and is_weeks_after(first, day.number) {
      waits.cover(@term, day.number)
    }
  }

  var start = first
  while start <= (starts.most else start) {
    invariant is_weeks_after(first, start) and waits.are_wider_than(old waits)
    invariant every day: Day {
      if day.number < start and is_weeks_after(first, day.number) { waits.cover(@term, day.number) }
    }

    wait = Wait { start, due: @due(start) }
    if wait.days() < waits.shortest.days() { waits.shortest = wait }
    if wait.days() > waits.longest.days() { waits.longest = wait }
    start += 7 * (@weeks_to_change(wait) else break)
  }
}

// How many weeks later a start can first have a different wait, or none if no later one can.
fn Calendar.weeks_to_change(self, wait: Wait) -> Int? {
  proved require wait.due == @term.due(wait.start)
  claim (result else 1) >= 1
  claim every day: Day {
    if is_weeks_after(wait.start, day.number)
        and not (result is some(weeks) and day.number >= wait.start + 7 * weeks) {
      @term.due(day.number) - day.number == wait.due - wait.start
    }
  } by {
    same_wait(self, wait.start, day.number)
  }

  near = try @days_to_holiday(@counts_from(wait.start))
  min(near, @days_to_holiday(wait.due) else near).ceil_div(7)
}

fn Calendar.days_to_holiday(self, day: Int) -> Int? {
  claim (result else 1) >= 1
  claim every holiday in @closed {
    holiday <= day or (result is some(days) and day + days <= holiday)
  }

  (try @closed.first_where(holiday => holiday > day)) - day
}

// Each holiday on the way puts it off by a weekday, which may bring the next one into the way.
fn Calendar.business_days_after(self, start: Int, count: TermDays) -> Int {
  claim result == @term.nth_business_day(start, count)

  var day = weekdays_after(start, count)
  for at, holiday in @closed {
    invariant day > start and is_weekday(day) and not is_closed(@closed[..at], day)
    invariant rank(@closed[..at], day) == rank(@closed[..at], start) + count

    if start < holiday <= day { day = weekdays_after(day, 1) }
  }

  proof rank_fixes_day(self, start, count, day)
  day
}

fn weekdays_after(start: Int, count: TermDays) -> Int {
  claim result > start and is_weekday(result) and weekdays_to(result) == weekdays_to(start) + count

  monday = start - weekday(start)

  // Counting from a weekend is the same as counting from its Friday.
  weekdays = min(weekday(start), 4) + count
  monday + 7 * (weekdays / 5) + weekdays % 5
}

// From 0 for Monday to 6 for Sunday. Day 0 was a Thursday.
fn weekday(day: Int) -> Int { (day + 3).floor_mod(7) }
