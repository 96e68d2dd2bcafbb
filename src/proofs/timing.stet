// Why a period's first and last days are the right ones.
part of timing

proof fn period_has_its_ends(period: Period, day: Int) {
  claim (period.place_of(day) < 0) == (day < period.first_day())
  claim (period.place_of(day) > 0) == (day > period.last_day())

  date = time.date_of_epoch_day(day)
  time.date_round_trip_from_day(day)
  match period {
    :year(year) => {
      time.epoch_day_is_monotonic(date, Date { year, month: 1, day: 1 })
      time.epoch_day_is_monotonic(Date { year, month: 12, day: 31 }, date)
    }
    :month(month) => {
      time.epoch_day_is_monotonic(date, month.first_day())
      time.epoch_day_is_monotonic(month.last_day(), date)
    }
    :day(_) => {}
  }
}
