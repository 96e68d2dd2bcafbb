import ./model
import ./timing { date_text }

fn date(text: Str) -> Date { Date.parse(text) else panic("that's a date") }

fn due(start: Str, days: TermDays, count: Count, holidays: [Str] = []) -> Text {
  term = Term { days, count, holidays: holidays.map(text => date(text)) }
  date_text(Calendar(term).due(date(start).day_number()))
}

test "a rolled term moves on past holidays and weekends, and a calendar one doesn't" {
  expect due("2026-06-03", 30, :calendar) == "2026-07-03"
  expect due("2026-06-04", 30, :calendar) == "2026-07-04"
  expect due("2026-06-03", 30, :rolled) == "2026-07-03"
  expect due("2026-06-03", 30, :rolled, ["2026-07-03"]) == "2026-07-06"
  expect due("2026-06-03", 30, :rolled, ["2026-07-06", "2026-07-03", "2026-06-10"]) == "2026-07-07"
}

test "business days leave out the start, weekends, and each holiday once" {
  expect due("2026-11-02", 20, :business) == "2026-11-30"
  expect due("2026-11-02", 20, :business, ["2026-11-26", "2026-11-11", "2026-11-26"])
    == "2026-12-02"
  expect due("2026-11-02", 20, :business, ["2026-11-02", "2026-11-07", "2026-12-01"])
    == "2026-11-30"
  expect due("2026-03-07", 1, :business) == "2026-03-09"
  expect due("9999-12-30", 1, :business, ["9999-12-31"]) == "+010000-01-03"
}

test "every day has the weekday that the library gives it" {
  for day in -719_528..=2_932_896 {
    expect weekday(day) + 1 == Date.from_day_number(day).weekday()
  }
}

// The model numbers its days from this one.
const model_zero = date(model.date(0)).day_number()

fn calendar_for(limit: model.Limit) -> Calendar {
  count = Count.from_name(limit.count.name) else panic("the model has the same counts")
  Calendar(Term { days: limit.days, count, holidays: limit.dates().map(text => date(text)) })
}

test "a term is due when counting day by day says so" (limit: model.Limit) {
  calendar = calendar_for(limit)
  for start in -60..=60 {
    expect calendar.due(model_zero + start) == model_zero + limit.due(start)
  }
}

type Nearby = Int where -60 <= it <= 60

test "the waits are those of trying every start" (limit: model.Limit, from: Nearby?, to: Nearby?) {
  // A fortnight further out, the model has nothing new.
  (first, last) = (from else -75, to else 75)
  if first > last { return }
  tried = List.filled_by(last - first + 1, i => limit.due(first + i) - (first + i))
  starts = Span { least: from.map(day => model_zero + day), most: to.map(day => model_zero + day) }
  Waits { shortest, longest } = calendar_for(limit).waits(starts)
  expect shortest.days() == tried.min() and longest.days() == tried.max()
}

test "the waits of the longest term are exact, with holidays at both ends of the calendar" {
  ends = [-719_528, 20_000, 2_932_896 - 330]
  holidays = List.filled_by(100, i => Date.from_day_number(ends[i % 3] + i * i / 30))
  calendar = Calendar(Term { days: 3_650, count: each(:rolled, :business), holidays })
  tried = ends
    .map(end => List.filled_by(6_000, i => end - 5_500 + i))
    .map(starts => starts.map(start => calendar.due(start) - start))

  spans = [
    (Span {}, tried.flat_map(waits => copy waits)),
    (Span { most: 0 }, tried[0]),
    (Span { least: -700_000, most: 2_000_000 }, tried[1]),
    (Span { least: 30_000 }, tried[2]),
    (Span { most: -9_000_000 }, tried[0].first_items(7)),
  ]

  for (starts, waits) in spans {
    Waits { shortest, longest } = calendar.waits(starts)
    expect shortest.days() == waits.min() and longest.days() == waits.max()
  }
}
