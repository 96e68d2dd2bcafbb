// What a statement can say about when an event happened, and what that means in days.
import json { Json }
import time { Date, YearMonth }
import ./network { Span }

// A date that's as vague as its source: 2026, 2026-03 or 2026-03-14.
pub type Period = year(time.Year) | month(YearMonth) | day(Date)

pub Period is Shown {
  fn text(self) -> Text {
    match self {
      :year(year) => year.zero_pad(4)
      :month(month) => "{month}"
      :day(day) => "{day}"
    }
  }
}

pub Period is FromText {
  misfit = "must be a year, a month or a day, such as 2026, 2026-03 or 2026-03-14"

  fn read(text: Str) -> Period? {
    match text.size {
      4 => :year((try YearMonth.parse("{text}-01")).year)
      7 => :month(try YearMonth.parse(text))
      else => :day(try Date.parse(text))
    }
  }
}

// Less than 0 if that day is before the period, 0 if it's in it, and more than 0 if it's after it.
// This goes by the day's date, and not by where the code says that the period starts and ends.
pub spec fn Period.place_of(self, day: Int) -> Int {
  date = time.date_of_epoch_day(day)

  // It's outside the calendar.
  if day != time.epoch_day(date) { return day - time.epoch_day(date) }
  match self {
    :year(year) => date.year - year
    :month(month) => 12 * (date.year - month.year) + date.month - month.month
    :day(exact) => day - time.epoch_day(exact)
  }
}

fn Period.first_day(self) -> time.DayNumber {
  match self {
    :year(year) => YearMonth { year, month: 1 }.first_day().day_number()
    :month(month) => month.first_day().day_number()
    :day(day) => day.day_number()
  }
}

fn Period.last_day(self) -> time.DayNumber {
  match self {
    :year(year) => YearMonth { year, month: 12 }.last_day().day_number()
    :month(month) => month.last_day().day_number()
    :day(day) => day.day_number()
  }
}

// Every year, month and day can be given, and is read as itself.
pub proof fn period_reads_back(period: Period) { claim Period.read(period.text()) == period }

const days_in_400_years = 146_097

// No two dates that can be written are further apart than this.
pub type Days = Int where 0 <= it <= 25 * days_in_400_years

pub type Timing = during(During) | between(Between) | after(Offset) | before(Offset) | within(Near)
pub Timing is Json { tag = :member("type") }

pub data During { period: Period }

// From the start of `earliest` to the end of `latest`.
pub data Between { earliest: Period?, latest: Period? }
  where earliest is not none or latest is not none, "needs earliest, latest or both",
    not (earliest is some(first) and latest is some(last) and first.first_day() > last.last_day()),
    "has earliest after latest"

pub data Offset { event: Text, min_days: Days = 1, max_days: Days? = none }
  where min_days <= (max_days else min_days),
    "has min_days, which is 1 unless it's given, over max_days"

// At most that many days before or after.
pub data Near { event: Text, days: Days }

// The event that the timing counts from, or none if it gives dates.
pub fn Timing.other_event(self) -> Str? {
  // The claims about a chronology rely on this, and so does its code.
  claim (result is none) == (self is (:during(_) | :between(_)))
  claim if self is (:after(offset) | :before(offset)) { result == offset.event }
  claim if self is :within(near) { result == near.event }

  match self {
    :during(_) | :between(_) => none
    :after(offset) | :before(offset) => offset.event
    :within(near) => near.event
  }
}

// The day numbers of an event, and of the one that it's timed from.
pub spec data Occasion { day: Int, other_day: Int }

// What each kind of timing means, as README.md gives it.
pub spec fn Timing.is_true_of(self, occasion: Occasion) -> Bool {
  Occasion { day, other_day } = occasion
  match self {
    :during(During { period }) => period.place_of(day) == 0
    :between(Between { earliest, latest }) => {
      not (earliest is some(first) and first.place_of(day) < 0)
        and not (latest is some(last) and last.place_of(day) > 0)
    }
    :after(offset) => offset.allows(day - other_day)
    :before(offset) => offset.allows(other_day - day)
    :within(near) => (day - other_day).abs() <= near.days
  }
}

spec fn Offset.allows(self, days: Int) -> Bool { @min_days <= days <= (@max_days else days) }

// The days by which the event follows `other_event`, or else day 0, which is 1970-01-01.
pub fn Timing.span(self) -> Span {
  claim never panics
  claim every occasion: Occasion {
    origin = if @other_event() is none { 0 } else { occasion.other_day }
    result.has(occasion.day - origin) == @is_true_of(occasion)
  }

  match self {
    :during(During { period }) => Span { least: period.first_day(), most: period.last_day() }
    :between(Between { earliest, latest }) => Span {
      least: earliest.map(period => Int(period.first_day())),
      most: latest.map(period => Int(period.last_day())),
    }
    :after(offset) => Span { least: offset.min_days, most: offset.max_days }
    :before(offset) => Span { least: offset.max_days.map(days => -days), most: -offset.min_days }
    :within(near) => Span { least: -near.days, most: near.days }
  }
}

// Puts the timing in words that can follow "It was". `other` is what to call `other_event`.
pub fn Timing.describe(self, other: Str) -> Text {
  match self {
    :during(During { period }) => if period is :day(_) { "on {period}" } else { "in {period}" }
    :between(Between { earliest, latest }) => {
      ends = [
        earliest.map(first => "no earlier than {first}"),
        latest.map(last => "no later than {last}"),
      ]
      ends.filter_map(end => end).join(" and ")
    }
    :after(offset) => "{offset.describe()} after {other}"
    :before(offset) => "{offset.describe()} before {other}"
    :within(near) => "within {near.days.with_noun("day", "days")} of {other}"
  }
}

fn Offset.describe(self) -> Text {
  max_days = @max_days else return "at least {@min_days.with_noun("day", "days")}"
  start = if max_days == @min_days { "exactly" } else { "{@min_days.with_commas()} to" }
  "{start} {max_days.with_noun("day", "days")}"
}

// Writes a day number as a date. Gaps can add up to a day outside the years 0 to 9999, which gets
// ISO 8601's expanded form, as in +012026-03-14, so that no range has to be cut short.
pub fn date_text(day: Int) -> Text {
  claim if time.DayNumber.of(day) is some(number) {
    Date.parse(result) == Date.from_day_number(number)
  }

  if time.DayNumber.of(day) is some(number) { return "{Date.from_day_number(number)}" }

  // The calendar repeats itself every 400 years.
  date = Date.from_day_number(day.floor_mod(days_in_400_years))
  year = date.year + 400 * day.floor_div(days_in_400_years)
  sign = if year < 0 { "-" } else { "+" }
  "{sign}{year.abs().zero_pad(6)}-{date.month.zero_pad(2)}-{date.day.zero_pad(2)}"
}
