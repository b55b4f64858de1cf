// Why dropping idle passes changes no chance, and why each pass that's kept is needed.
part of idle

// Whether no pass is new, every free one is kept, and each period has the same chance.
pub spec fn is_thinned(need: Need, before: [Booking], after: [Booking]) -> Bool {
  is_within(after, before)
    and has_free_passes(after, before)
    and (every i, booking in after { booking.days.size <= before[i].days.size })
    and (every period in need.periods() {
      period_chance(need, after, period) == period_chance(need, before, period)
    })
}

// Whether each paid pass that this booking has in the period before `end` is needed.
spec fn are_needed(
  need: Need,
  bookings: [Booking],
  period: Period,
  booking: Booking,
  end: Int,
) -> Bool {
  every day in period.first..period.end {
    if day < end and booking.satellite.scene_price > 0 and booking.days.has(day) {
      is_needed(need, bookings, period, booking.satellite, day)
    }
  }
}

// Whether another satellite sees as much on this day, or another day is certain.
spec fn is_outdone(need: Need, bookings: [Booking], period: Period, i: Int, day: Day) -> Bool {
  require 0 <= i < bookings.size

  clear = need.place.clear_days(period.month)
  own = bookings[i].chance_on(need, day, clear)
  own == 0
    or (any other in bookings {
      other.satellite != bookings[i].satellite and other.chance_on(need, day, clear) >= own
    })
    or (any other_day in period.first..period.end {
      other_day != day and day_chance(need, bookings, other_day, clear) == 100
    })
}

proof fn one_sure_day_is_enough(need: Need, bookings: [Booking], period: Period, day: Day) {
  require period.first <= day < period.end
  require day_chance(need, bookings, day, need.place.clear_days(period.month)) == 100
  claim period_chance(need, bookings, period) == certain

  prove every end in period.first..=period.end {
    end <= day or chance.miss_until(need, bookings, period, end) == 0
  }
}

proof fn chances_are_kept(
  need: Need,
  before: [Booking],
  after: [Booking],
  period: Period,
  i: Int,
  day: Day,
) {
  require 0 <= i < before.size and need.periods().has(period) and period.first <= day < period.end
  require is_outdone(need, before, period, i, day) and is_within(after, before)
  require every j, booking in before {
    every kept in booking.days { after[j].days.has(kept) or (j == i and kept == day) }
  }

  claim every other in need.periods() {
    period_chance(need, after, other) == period_chance(need, before, other)
  }

  prove every other in need.periods() {
    every kept in other.first..other.end {
      if kept != day {
        day_chance(need, after, kept, need.place.clear_days(other.month))
          == day_chance(need, before, kept, need.place.clear_days(other.month))
      }
    }
  }

  prove every other in need.periods() {
    if other != period {
      period_chance(need, after, other) == period_chance(need, before, other)
    }
  } by {
    no_day_is_in_two_periods(need, period, other)
    chance.same_days_same_chance(need, after, before, other)
  }

  clear = need.place.clear_days(period.month)
  if day_chance(need, after, day, clear) == day_chance(need, before, day, clear) {
    chance.same_days_same_chance(need, after, before, period)
  } else {
    prove every sure in period.first..period.end {
      if sure != day and day_chance(need, before, sure, clear) == 100 {
        period_chance(need, after, period) == period_chance(need, before, period)
      }
    } by {
      one_sure_day_is_enough(need, before, period, sure)
      one_sure_day_is_enough(need, after, period, sure)
    }
  }
}

proof fn doubtful_days_may_all_miss(chances: [Percent]) {
  require not chances.has(100)
  claim exact_miss(chances) > 0

  if chances.size > 0 { doubtful_days_may_all_miss(chances[..chances.size - 1]) }
}

proof fn pass_that_adds_is_needed(
  need: Need,
  bookings: [Booking],
  period: Period,
  i: Int,
  day: Day,
  others: [Percent],
) {
  require 0 <= i < bookings.size
    and leaves_out(need, bookings, period, bookings[i].satellite, day, others)

  spec clear = need.place.clear_days(period.month)
  spec own = bookings[i].chance_on(need, day, clear)
  spec at = day - period.first

  claim if others[at] < own and not others.has(100) {
    is_needed(need, bookings, period, bookings[i].satellite, day)
  }

  if others[at] < own and not others.has(100) {
    doubtful_days_may_all_miss(others)
    placement.one_factor_changes(others, at, own)
    prove day_chances(need, bookings, period) == others.with_item_at(at, own)
    prove every after: List<Booking> {
      if is_only_pass_dropped(bookings[i].satellite, day, bookings, after) {
        day_chances(need, after, period) == others
      }
    } by {
      prove every other in period.first..period.end {
        if other != day {
          day_chance(need, after, other, clear) == day_chance(need, bookings, other, clear)
        }
      } by {
        moves.day_is_no_worse(need, after, bookings, other, clear)
        moves.day_is_no_worse(need, bookings, after, other, clear)
      }

      prove every booking in after {
        if booking.days.has(day) {
          has_pass(after, booking.satellite, day)
            and booking.satellite != bookings[i].satellite
            and has_pass(bookings, booking.satellite, day)
        }
      }

      prove every booking in bookings {
        if booking.days.has(day) {
          booking.satellite == bookings[i].satellite or has_pass(after, booking.satellite, day)
        }
      }

      prove day_chance(need, after, day, clear) == others[at]
    }
  }
}
