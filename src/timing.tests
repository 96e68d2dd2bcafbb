fn read(text: Str) -> Timing { json.decode_strict<Timing>(text) }

// The dates that a timing allows, with ".." for an open end.
fn dates(text: Str) -> Text {
  span = read(text).span()
  [span.least, span.most].map(end => end.map(day => date_text(day)) else "..").join(" to ")
}

test "a period runs from its first day to its last" {
  expect dates(`{"type":"during","period":"2026"}`) == "2026-01-01 to 2026-12-31"
  expect dates(`{"type":"during","period":"2026-02"}`) == "2026-02-01 to 2026-02-28"
  expect dates(`{"type":"during","period":"2024-02"}`) == "2024-02-01 to 2024-02-29"
  expect dates(`{"type":"during","period":"1969-12-31"}`) == "1969-12-31 to 1969-12-31"
  expect dates(`{"type":"between","earliest":"2026-03-20","latest":"2026-03"}`)
    == "2026-03-20 to 2026-03-31"
  expect dates(`{"type":"between","earliest":"2026-03"}`) == "2026-03-01 to .."
  expect dates(`{"type":"between","latest":"2026"}`) == ".. to 2026-12-31"
}

test "a relative timing counts days from the other event" {
  expect read(`{"type":"after","event":"e"}`).span() == Span { least: 1 }
  expect read(`{"type":"before","event":"e"}`).span() == Span { most: -1 }
  expect read(`{"type":"after","event":"e","min_days":0,"max_days":3}`).span()
    == Span { least: 0, most: 3 }
  expect read(`{"type":"before","event":"e","min_days":2,"max_days":3}`).span()
    == Span { least: -3, most: -2 }
  expect read(`{"type":"within","event":"e","days":7}`).span() == Span { least: -7, most: 7 }
}

test "a timing that no day could meet, or that says nothing, isn't read" {
  text = each(
    `{"type":"during","period":"2026-02-29"}`,
    `{"type":"during","period":"2026-13"}`,
    `{"type":"during","period":"-202"}`,
    `{"type":"during","period":"March"}`,
    `{"type":"between"}`,
    `{"type":"between","earliest":"2026-04","latest":"2026-03-31"}`,
    `{"type":"after","event":"e","min_days":4,"max_days":3}`,
    `{"type":"after","event":"e","max_days":0}`,
    `{"type":"before","event":"e","min_days":-1}`,
    `{"type":"within","event":"e","days":9223372036854775807}`,
  )

  expect read(text) fails json.Error { .. }
}

test "every timing can be met, and reads back the same" (timing: Timing) {
  expect not timing.span().is_empty()
  expect read(json.encode(timing)) == timing
}

test "a day is written as the library writes it" (day: time.DayNumber) {
  expect date_text(day) == "{Date.from_day_number(day)}"
}

test "the calendar repeats itself outside its own years" (day: time.DayNumber) {
  (date, shift) = (Date.from_day_number(day), 25 * days_in_400_years)
  rest = "{date}"[4..]
  expect date_text(day + shift) == "+0{date.year + 10_000}{rest}"
  expect date_text(day - shift) == "-{(10_000 - date.year).zero_pad(6)}{rest}"
}

test "a day outside the calendar gets an expanded year" {
  expect date_text(2_932_896) == "9999-12-31" and date_text(2_932_897) == "+010000-01-01"
  expect date_text(-719_528) == "0000-01-01" and date_text(-719_529) == "-000001-12-31"
}

fn words(text: Str) -> Text { read(text).describe("B") }

test "a timing is put in words" {
  expect words(`{"type":"during","period":"2026-03"}`) == "in 2026-03"
  expect words(`{"type":"during","period":"2026-03-14"}`) == "on 2026-03-14"
  expect words(`{"type":"between","latest":"2026"}`) == "no later than 2026"
  expect words(`{"type":"between","earliest":"2025","latest":"2026"}`)
    == "no earlier than 2025 and no later than 2026"
  expect words(`{"type":"after","event":"e"}`) == "at least 1 day after B"
  expect words(`{"type":"after","event":"e","min_days":7,"max_days":7}`) == "exactly 7 days after B"
  expect words(`{"type":"before","event":"e","min_days":0,"max_days":3}`) == "0 to 3 days before B"
  expect words(`{"type":"within","event":"e","days":2}`) == "within 2 days of B"
}
