// What a ministry needs to see, and which satellites can show it.
import ./calendar { Month, Pace, Period }
import ./places { Place }
import ./satellites { Positive, Satellite }

// With fewer pixels than this across it, a thing can't be told from what's around it.
pub const pixels_across = 3

pub const longest_side_km = 1000

pub type Kilometers = Int where 1 <= it <= longest_side_km
pub type Confidence = Int where 50 <= it <= 99

pub data Need {
  subject_meters: Positive,
  needs_color: Bool,
  pace: Pace,
  place: Place,
  width_km: Kilometers,
  length_km: Kilometers,
  months: Set<Month>,
  // The chance of a usable view that each period should have, in percent.
  confidence: Confidence,
  // Whether to pay for the best chance there is, in a period that can't reach that confidence.
  buys_long_shots: Bool = true,
}

pub type Fit = usable | too_coarse | colorless

pub fn Need.coarsest_pixel_cm(self) -> Int { @subject_meters * 100 / pixels_across }

pub fn Need.fit(self, satellite: Satellite) -> Fit {
  claim (result == :too_coarse) == (3 * satellite.pixel_cm > 100 * @subject_meters)
  claim if result != :too_coarse {
    (result == :colorless) == (@needs_color and satellite.sensor == :radar)
  }

  if satellite.pixel_cm > @coarsest_pixel_cm() { return :too_coarse }
  if @needs_color and satellite.sensor == :radar { :colorless } else { :usable }
}

pub fn Need.can_use(self, satellite: Satellite) -> Bool {
  claim result
    == (3 * satellite.pixel_cm <= 100 * @subject_meters
      and not (@needs_color and satellite.sensor == :radar))

  @fit(satellite) == :usable
}

// The months that matter, from January on.
pub fn Need.season(self) -> List<Month> {
  claim every month: Month { result.has(month) == @months.has(month) }
  claim every i in 1..result.size { Int(result[i - 1]) < Int(result[i]) }

  Month.all.filter(month => @months.has(month))
}

// The month that an order's dates are listed from. That's January, unless the season crosses New
// Year, and then it's the first of the unbroken run of months that has December.
pub fn Need.opening_month(self) -> Month {
  spec crosses =
    @months.has(:dec) and @months.has(:jan) and (any month: Month { not @months.has(month) })
  claim (result != :jan) == crosses
  claim if crosses {
    not @months.has(Month.all[Int(result) - 1])
      and (every month: Month { Int(month) < Int(result) or @months.has(month) })
  }

  if not (@months.has(:dec) and @months.has(:jan)) { return :jan }
  last_break = Month.all.find_last_where(month => not @months.has(month)) else return :jan
  Month.all[last_break + 1]
}

pub spec fn Need.is_in_season(self, day: Int) -> Bool {
  any month in @months { month.first_day <= day < month.end_day() }
}

pub fn Need.periods(self) -> List<Period> {
  claim every period: Period {
    result.has(period) == (@months.has(period.month) and period.month.periods(@pace).has(period))
  }

  // They take in every day of the season, and no other.
  claim every day: Int {
    @is_in_season(day) == (any period in result { period.first <= day < period.end })
  }

  periods = @season().flat_map(month => month.periods(@pace))
  proof joins_periods(@season(), @pace)
  prove every month in @months {
    every period in month.periods(@pace) { periods.has(period) }
  }

  prove every month in @months {
    every day in month.first_day..month.end_day() {
      any period in periods { period.first <= day < period.end }
    }
  }

  periods
}

pub proof fn no_day_is_in_two_periods(need: Need, one: Period, other: Period) {
  require need.periods().has(one) and need.periods().has(other)
  claim one == other or one.end <= other.first or other.end <= one.first

  calendar.no_day_is_in_two_months(one.month, other.month)
}

proof fn joins_periods(months: [Month], pace: Pace) {
  claim every period: Period {
    months.flat_map(month => month.periods(pace)).has(period)
      == (months.has(period.month) and period.month.periods(pace).has(period))
  }

  if months.size > 0 { joins_periods(months[..months.size - 1], pace) }
}

pub proof fn periods_run_in_order(need: Need) {
  claim calendar.run_in_order(need.periods(), calendar.days_in_year)

  months_run_in_order(need.season(), need.pace)
}

proof fn months_run_in_order(months: [Month], pace: Pace) {
  require every i in 1..months.size { Int(months[i - 1]) < Int(months[i]) }
  claim calendar.run_in_order(
    months.flat_map(month => month.periods(pace)),
    if months.last() is some(last) { last.end_day() } else { 0 },
  )

  if months.size > 0 { months_run_in_order(months[..months.size - 1], pace) }
}
