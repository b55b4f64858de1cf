// When a paid pass is needed, and when it could be dropped.
part of promises

pub spec fn no_pass_is_idle(need: Need, bookings: [Booking]) -> Bool {
  every period in need.periods() {
    every booking in bookings {
      every day in period.first..period.end {
        if booking.satellite.scene_price > 0 and booking.days.has(day) {
          is_needed(need, bookings, period, booking.satellite, day)
        }
      }
    }
  }
}

// Whether dropping this pass would lower its period's exact chance.
pub spec fn is_needed(
  need: Need,
  bookings: [Booking],
  period: Period,
  satellite: Satellite,
  day: Day,
) -> Bool {
  every after: List<Booking> {
    if is_only_pass_dropped(satellite, day, bookings, after) {
      exact_miss(day_chances(need, after, period)) > exact_miss(day_chances(need, bookings, period))
    }
  }
}

// Whether `after` has just the passes of `before`, apart from this one.
pub spec fn is_only_pass_dropped(
  satellite: Satellite,
  day: Day,
  before: [Booking],
  after: [Booking],
) -> Bool {
  every other: Satellite {
    every other_day: Day {
      has_pass(after, other, other_day)
        == (has_pass(before, other, other_day) and not (other == satellite and other_day == day))
    }
  }
}
