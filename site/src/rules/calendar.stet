// The planning year, which has 365 days, and the periods that its months are cut into.

pub const days_in_year = 365

// A day of the year, where 1 January is 0.
pub type Day = Int where 0 <= it < days_in_year

pub table Month | title: Str  | short: Str | first_day: Int | length: Int {
  jan           | "January"   | "Jan"      | 0              | 31
  feb           | "February"  | "Feb"      | 31             | 28
  mar           | "March"     | "Mar"      | 59             | 31
  apr           | "April"     | "Apr"      | 90             | 30
  may           | "May"       | "May"      | 120            | 31
  jun           | "June"      | "Jun"      | 151            | 30
  jul           | "July"      | "Jul"      | 181            | 31
  aug           | "August"    | "Aug"      | 212            | 31
  sep           | "September" | "Sep"      | 243            | 30
  oct           | "October"   | "Oct"      | 273            | 31
  nov           | "November"  | "Nov"      | 304            | 30
  dec           | "December"  | "Dec"      | 334            | 31
}

pub fn Month.end_day(self) -> Int { @first_day + @length }

pub proof fn no_day_is_in_two_months(one: Month, other: Month) {
  claim one == other or one.end_day() <= other.first_day or other.end_day() <= one.first_day
}

// The day's number in this month, from 1.
pub fn Month.date_of(self, day: Int) -> Int { day - @first_day + 1 }

pub fn Month.containing(day: Day) -> Month {
  claim result.first_day <= day < result.end_day()

  Month.all.first_where(month => day < month.end_day()) else panic("every day is in a month")
}

// The days from this month's first until `day` next comes, which may be after New Year.
pub fn Month.days_until(self, day: Day) -> Int {
  claim 0 <= result < days_in_year and (@first_day + result) % days_in_year == day

  (day - @first_day).floor_mod(days_in_year)
}

// How fast the subject changes, and so how often it has to be seen. February has fewer of the short
// periods, or some would fit between two passes of a satellite that comes often enough.
pub table Pace | periods_a_month: Int | in_february: Int | label: Str | how_often: Str {
  three_days   | 10                   | 9                | "3 days"   | "about every 3 days"
  five_days    | 6                    | 5                | "5 days"   | "about every 5 days"
  ten_days     | 3                    | 3                | "10 days"  | "about every 10 days"
  half_month   | 2                    | 2                | "15 days"  | "twice a month"
  month        | 1                    | 1                | "Month"    | "once a month"
}

pub fn Month.period_count(self, pace: Pace) -> Int {
  if self == :feb { pace.in_february } else { pace.periods_a_month }
}

// A run of days in which one usable view is needed. It stops just before `end`.
pub data Period { month: Month, first: Int, end: Int } where 0 <= first < end <= days_in_year

// Whether each period is over before the next begins, and the last is over by `end`.
pub spec fn run_in_order(periods: [Period], end: Int) -> Bool {
  (every i in 1..periods.size { periods[i - 1].end <= periods[i].first })
    and (periods.size == 0 or periods[periods.size - 1].end <= end)
}

// Cuts a month into periods that are as even as whole days allow.
pub fn Month.periods(self, pace: Pace) -> List<Period> {
  // No day is left out, and none is in two periods.
  claim result.size == @period_count(pace)
  claim result[0].first == @first_day and result[result.size - 1].end == @end_day()
  claim every i in 1..result.size { result[i - 1].end == result[i].first }
  claim every period in result {
    period.month == self and @first_day <= period.first and period.end <= @end_day()
  }

  claim every day in @first_day..@end_day() {
    any period in result { period.first <= day < period.end }
  }

  List.filled_by(@period_count(pace), i => Period {
    month: self,
    first: @boundary(pace, i),
    end: @boundary(pace, i + 1),
  })
}

fn Month.boundary(self, pace: Pace, index: Int) -> Int {
  @first_day + index * @length / @period_count(pace)
}
