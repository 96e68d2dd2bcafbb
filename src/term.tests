import ./model
import ./timing { date_text }

fn date(text: Str) -> Date { Date.parse(text) else panic("that's a date") }

fn due(start: Str, days: TermDays, count: Count, holidays: [Str] = []) -> Text {
  term = Term { days, count, holidays: holidays.map(text => date(text)) }
  date_text(Calendar(term).due(date(start).day_number()))
}

test "a rolled term moves on past holidays and weekends, and a calendar one doesn't" {
  expect due("2026-06-03", 30, :calendar) == "2026-07-03"
  expect due("2026-06-04", 30, :calendar) == "2026-07-04"
  expect due("2026-06-03", 30, :rolled) == "2026-07-03"
  expect due("2026-06-03", 30, :rolled, ["2026-07-03"]) == "2026-07-06"
  expect due("2026-06-03", 30, :rolled, ["2026-07-06", "2026-07-03", "2026-06-10"]) == "2026-07-07"
}

test "business days leave out the start, weekends, and each holiday once" {
  expect due("2026-11-02", 20, :business) == "2026-11-30"
  expect due("2026-11-02", 20, :business, ["2026-11-26", "2026-11-11", "2026-11-26"])
    == "2026-12-02"
  expect due("2026-11-02", 20, :business, ["2026-11-02", "2026-11-07", "2026-12-01"])
    == "2026-11-30"
  expect due("2026-03-07", 1, :business) == "2026-03-09"
  expect due("9999-12-30", 1, :business, ["9999-12-31"]) == "+010000-01-03"
}

test "every day has the weekday that the library gives it" {
  for day in -719_528..=2_932_896 {
    expect weekday(day) + 1 == Date.from_day_number(day).weekday()
  }
}

// The model numbers its days from this one.
const model_zero = date(model.date(0)).day_number()

fn calendar_for(limit: model.Limit) -> Calendar {
  count = Count.from_name(limit.count.name) else panic("the model has the same counts")
  Calendar(Term { days: limit.days, count, holidays: limit.dates().map(text => date(text)) })
}

test "a term is due when counting day by day says so" (limit: model.Limit) {
  calendar = calendar_for(limit)
  for start in -60..=60 {
    expect calendar.due(model_zero + start) == model_zero + limit.due(start)
  }
}
