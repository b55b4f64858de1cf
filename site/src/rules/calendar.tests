test "the months follow one another, and fill the year" {
  var day = 0
  for month in Month.all {
    expect month.first_day == day
    day = month.end_day()
  }

  expect day == days_in_year
}

fn dates(month: Month, pace: Pace) -> List<(Int, Int)> {
  month.periods(pace).map(period => (month.date_of(period.first), month.date_of(period.end - 1)))
}

expect dates(:jul, :ten_days) == [(1, 10), (11, 20), (21, 31)]
expect dates(:feb, :five_days) == [(1, 5), (6, 11), (12, 16), (17, 22), (23, 28)]
expect dates(:feb, :half_month) == [(1, 14), (15, 28)]
expect dates(:dec, :month) == [(1, 31)]

test "a month's periods differ by a day at most" (month: Month, pace: Pace) {
  lengths = month.periods(pace).map(period => period.end - period.first)
  expect lengths.all(length => lengths.all(other => length - other <= 1))
}
