// How long a deadline allows, and so when it's due. Day 0 is 1970-01-01.
import time { Date, DayNumber }

pub type Count = calendar | rolled | business
pub type TermDays = Int where 1 <= it <= 3_650
pub type Holidays = List<Date> where it.size <= 100, "must be at most 100 dates"

// `holidays` is as it was sent, in any order and with any repeats.
pub data Term { days: TermDays, count: Count, holidays: Holidays }

// Counts a term from any start. `closed` has the holidays that fall on weekdays, once each and in
// order.
pub type Calendar { pub readonly term: Term, closed: List<DayNumber> }

pub fn Calendar.new(take term: Term) -> Calendar {
  var closed = term.holidays.map(date => date.day_number()).filter(day => weekday(day) < 5).sorted()
  closed.dedup()
  Calendar { term, closed }
}

pub fn Calendar.due(self, start: Int) -> Int {
  match @term.count {
    :calendar => start + @term.days
    :rolled => @business_days_after(start + @term.days - 1, 1)
    :business => @business_days_after(start, @term.days)
  }
}

// Each holiday on the way puts it off by a weekday, which may bring the next one into the way.
fn Calendar.business_days_after(self, start: Int, count: TermDays) -> Int {
  var day = weekdays_after(start, count)
  for holiday in @closed {
    if start < holiday <= day { day = weekdays_after(day, 1) }
  }

  day
}

fn weekdays_after(start: Int, count: TermDays) -> Int {
  monday = start - weekday(start)

  // Counting from a weekend is the same as counting from its Friday.
  steps = min(weekday(start), 4) + count
  monday + 7 * (steps / 5) + steps % 5
}

// From 0 for Monday to 6 for Sunday. Day 0 was a Thursday.
fn weekday(day: Int) -> Int { (day + 3).floor_mod(7) }
