// When moving a paid pass to another day would help its period.
part of promises

pub spec fn no_move_helps(need: Need, bookings: [Booking]) -> Bool {
  every period in need.periods() {
    every move: Move { not would_help(move, need, bookings, period) }
  }
}

pub spec fn would_help(move: Move, need: Need, bookings: [Booking], period: Period) -> Bool {
  is_open(move, need, bookings, period)
    and (any after: List<Booking> {
      is_only_move_made(move, bookings, after) and improves(need, period, bookings, after)
    })
}

// Whether a move takes a paid pass to a day of the same period on which its satellite is overhead
// and not yet booked.
pub spec fn is_open(move: Move, need: Need, bookings: [Booking], period: Period) -> Bool {
  move.satellite.scene_price > 0
    and period.first <= move.from < period.end
    and period.first <= move.to < period.end
    and move.satellite.passes_over(need.place, move.to)
    and has_pass(bookings, move.satellite, move.from)
    and not has_pass(bookings, move.satellite, move.to)
}

// Whether `after` has just the passes of `before`, once this move is made.
pub spec fn is_only_move_made(move: Move, before: [Booking], after: [Booking]) -> Bool {
  every satellite: Satellite {
    every day: Day {
      has_pass(after, satellite, day)
        == if satellite == move.satellite and (day == move.from or day == move.to) {
          day == move.to
        } else {
          has_pass(before, satellite, day)
        }
    }
  }
}

// Whether `after` is better for the period, and its rounding leaves it what it's owed.
pub spec fn improves(need: Need, period: Period, before: [Booking], after: [Booking]) -> Bool {
  is_better(day_chances(need, after, period), day_chances(need, before, period))
    and period_chance(need, after, period) >= chance_owed(need, period_chance(need, before, period))
}

// Whether a period's days give a better chance than before, or keep one that's under 100% and have
// wider gaps.
pub spec fn is_better(after: [Percent], before: [Percent]) -> Bool {
  exact_miss(after) < exact_miss(before)
    or (exact_miss(after) == exact_miss(before)
      and exact_miss(before) > 0
      and has_wider_gaps(after, before))
}
