// How long a deadline allows, and so when it's due. Day 0 is 1970-01-01.
import json { Json }
import time { Date, DayNumber }
import ./network { Span }

pub type Count = calendar | rolled | business
pub type TermDays = Int where 1 <= it <= 3_650
pub type Holidays = List<Date> where it.size <= 100, "must be at most 100 dates"

// `holidays` is as it was sent, in any order and with any repeats.
pub data Term is Json { days: TermDays, count: Count, holidays: Holidays = [] }
  where count is not :calendar or holidays.is_empty(), "has holidays, but counts calendar days"

// Counts a term from any start. `closed` has the holidays that fall on weekdays, once each and in
// order.
pub type Calendar { pub readonly term: Term, closed: List<DayNumber> }

pub fn Calendar.new(take term: Term) -> Calendar {
  var closed = term.holidays.map(date => date.day_number()).filter(day => weekday(day) < 5).sorted()
  closed.dedup()
  Calendar { term, closed }
}

pub fn Calendar.due(self, start: Int) -> Int {
  match @term.count {
    :calendar => start + @term.days
    :rolled => @business_days_after(@counts_from(start), 1)
    :business => @business_days_after(start, @term.days)
  }
}

// No holiday up to this day affects the due date.
fn Calendar.counts_from(self, start: Int) -> Int {
  if @term.count is :rolled { start + @term.days - 1 } else { start }
}

// A wait is the calendar days from a start to its due date.
pub data Waits { shortest: Int, longest: Int }

// A term that starts by this day is due before the year 0, and so before any holiday.
const long_ago = -800_000

// Returns the shortest and the longest wait of any start in the span. Starts that are whole weeks
// apart wait equally long, unless a holiday comes between them or between their due dates. So this
// tries some 1,400 at most, however wide the span is.
pub fn Calendar.waits(self, starts: Span) -> Waits {
  require not starts.is_empty()

  first = starts.least else (min(starts.most else long_ago, long_ago) - 6)
  var shortest = @due(first) - first, longest = shortest
  for offset in 0..7 {
    var start = first + offset
    while start <= (starts.most else start) {
      due = @due(start)
      shortest = min(shortest, due - start)
      longest = max(longest, due - start)
      start += 7 * (@weeks_to_change(start, due) else break)
    }
  }

  Waits { shortest, longest }
}

// How many weeks later a start can first have a different wait, or none if no later one can.
fn Calendar.weeks_to_change(self, start: Int, due: Int) -> Int? {
  near = try @days_to_holiday(@counts_from(start))
  min(near, @days_to_holiday(due) else near).ceil_div(7)
}

fn Calendar.days_to_holiday(self, day: Int) -> Int? {
  (try @closed.first_where(holiday => holiday > day)) - day
}

// Each holiday on the way puts it off by a weekday, which may bring the next one into the way.
fn Calendar.business_days_after(self, start: Int, count: TermDays) -> Int {
  var day = weekdays_after(start, count)
  for holiday in @closed {
    if start < holiday <= day { day = weekdays_after(day, 1) }
  }

  day
}

fn weekdays_after(start: Int, count: TermDays) -> Int {
  monday = start - weekday(start)

  // Counting from a weekend is the same as counting from its Friday.
  steps = min(weekday(start), 4) + count
  monday + 7 * (steps / 5) + steps % 5
}

// From 0 for Monday to 6 for Sunday. Day 0 was a Thursday.
fn weekday(day: Int) -> Int { (day + 3).floor_mod(7) }
