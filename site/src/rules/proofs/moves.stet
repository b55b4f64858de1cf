// Why moves keep what the mix has, and why none that would help is left.
part of moves

// Whether the same satellites have as many passes, every free pass is where it was, any new day is
// a real pass, and no period has lost what it's owed.
pub spec fn is_rearranged(need: Need, before: [Booking], after: [Booking]) -> Bool {
  after.size == before.size
    and (every i, booking in after {
      booking.satellite == before[i].satellite
        and booking.days.size == before[i].days.size
        and (every day in booking.days {
          before[i].days.has(day) or is_pass(need, booking.satellite, day)
        })
        and (every day in before[i].days {
          booking.days.has(day) or not booking.satellite.is_free()
        })
    })
    and (every period in need.periods() {
      period_chance(need, after, period) >= chance_owed(need, period_chance(need, before, period))
    })
}

// Whether no move would help, of any pass that this booking has before `end`.
spec fn stays_put(
  need: Need,
  bookings: [Booking],
  period: Period,
  booking: Booking,
  end: Int,
) -> Bool {
  every move: Move {
    if move.satellite == booking.satellite and booking.days.has(move.from) and move.from < end {
      not would_help(move, need, bookings, period)
    }
  }
}

// Whether these are the chances of the period's days, without the satellite's pass on `from`.
pub spec fn leaves_out(
  need: Need,
  bookings: [Booking],
  period: Period,
  satellite: Satellite,
  from: Day,
  others: [Percent],
) -> Bool {
  clear = need.place.clear_days(period.month)
  at = from - period.first
  others.size == period.end - period.first
    and 0 <= at < others.size
    and (every i, today in others {
      i == at or today == day_chance(need, bookings, period.first + i, clear)
    })
    and (every booking in bookings {
      booking.satellite == satellite or booking.chance_on(need, from, clear) <= others[at]
    })
    and (others[at] == 0
      or (any booking in bookings {
        booking.satellite != satellite and booking.chance_on(need, from, clear) == others[at]
      }))
}

// Only radar brings the rounded miss to 0, and it does that to the exact one too.
proof fn no_miss_is_exact(need: Need, bookings: [Booking], period: Period, days: Int) {
  require 0 <= days <= period.end - period.first
  claim if chance.miss_until(need, bookings, period, period.first + days) == 0 {
    exact_miss(chance.day_chances(need, bookings, period)[..days]) == 0
  }

  if days > 0 { no_miss_is_exact(need, bookings, period, days - 1) }
}

proof fn certain_periods_are_settled(need: Need, bookings: [Booking], period: Period) {
  require period_chance(need, bookings, period) == certain
  claim every move: Move { not would_help(move, need, bookings, period) }

  no_miss_is_exact(need, bookings, period, period.end - period.first)
}

proof fn move_rearranges(
  need: Need,
  start: [Booking],
  bookings: [Booking],
  period: Period,
  move: Move,
) {
  require is_rearranged(need, start, bookings) and need.periods().has(period)
  require period.first <= move.from < period.end and period.first <= move.to < period.end
  require move.satellite.passes_over(need.place, move.to) and not move.satellite.is_free()
  require keeps_aim(need, bookings, period, move)
  claim is_rearranged(need, start, after_move(bookings, move))

  moved = after_move(bookings, move)
  prove is_pass(need, move.satellite, move.to)
  prove every other in need.periods() {
    if other != period {
      period_chance(need, moved, other) == period_chance(need, bookings, other)
    }
  } by {
    no_day_is_in_two_periods(need, period, other)
    chance.same_days_same_chance(need, moved, bookings, other)
  }
}

// A day's chance depends only on which satellites have a pass on it.
pub proof fn same_passes_same_chances(
  need: Need,
  one: [Booking],
  other: [Booking],
  period: Period,
) {
  require every satellite: Satellite {
    every day: Day {
      has_pass(one, satellite, day) == has_pass(other, satellite, day)
    }
  }

  claim chance.day_chances(need, one, period) == chance.day_chances(need, other, period)
  claim period_chance(need, one, period) == period_chance(need, other, period)

  clear = need.place.clear_days(period.month)
  prove every day in period.first..period.end {
    day_chance(need, one, day, clear) == day_chance(need, other, day, clear)
  }
}

// On any one day, bookings that have all of another lot's passes see as much.
pub proof fn day_is_no_worse(
  need: Need,
  fewer: [Booking],
  more: [Booking],
  day: Day,
  clear: Percent,
) {
  require every satellite: Satellite {
    not has_pass(fewer, satellite, day) or has_pass(more, satellite, day)
  }

  claim day_chance(need, fewer, day, clear) <= day_chance(need, more, day, clear)
}

// After a move, the pass adds to its new day just as it did to its old one.
proof fn pass_is_moved(
  need: Need,
  bookings: [Booking],
  period: Period,
  move: Move,
  others: [Percent],
  after: [Booking],
) {
  require is_open(move, need, bookings, period) and is_only_move_made(move, bookings, after)
  require leaves_out(need, bookings, period, move.satellite, move.from, others)

  spec clear = need.place.clear_days(period.month)
  spec own = if need.can_use(move.satellite) { move.satellite.sensor.chance(clear) } else { 0 }

  claim chance.day_chances(need, bookings, period)
    == with_pass(others, own, move.from - period.first)
  claim chance.day_chances(need, after, period) == with_pass(others, own, move.to - period.first)

  prove every day in period.first..period.end {
    if day != move.from and day != move.to {
      day_chance(need, after, day, clear) == day_chance(need, bookings, day, clear)
    }
  } by {
    day_is_no_worse(need, after, bookings, day, clear)
    day_is_no_worse(need, bookings, after, day, clear)
  }

  day_is_no_worse(need, bookings, after, move.to, clear)
  prove has_pass(after, move.satellite, move.to) and not has_pass(after, move.satellite, move.from)
  prove every booking in after {
    if booking.days.has(move.to) {
      booking.satellite == move.satellite or has_pass(bookings, booking.satellite, move.to)
    }
  }

  prove day_chance(need, after, move.to, clear)
    == max(day_chance(need, bookings, move.to, clear), own)
  prove every booking in after {
    if booking.days.has(move.from) {
      booking.satellite != move.satellite and has_pass(bookings, booking.satellite, move.from)
    }
  }

  prove every booking in bookings {
    if booking.days.has(move.from) {
      booking.satellite == move.satellite or has_pass(after, booking.satellite, move.from)
    }
  }

  prove day_chance(need, after, move.from, clear) == others[move.from - period.first]
}

proof fn no_more_merit_is_no_help(
  need: Need,
  bookings: [Booking],
  period: Period,
  move: Move,
  others: [Percent],
) {
  require period.first <= move.to < period.end
  require leaves_out(need, bookings, period, move.satellite, move.from, others)

  spec own = move.satellite.sensor.chance(need.place.clear_days(period.month))
  spec from = move.from - period.first
  spec to = move.to - period.first

  require merit(others, own, to) <= merit(others, own, from)

  claim not would_help(move, need, bookings, period)

  placement.merit_misses_nothing(others, own, from, to)
  prove every after: List<Booking> {
    if is_open(move, need, bookings, period) and is_only_move_made(move, bookings, after) {
      not improves(need, period, bookings, after)
    }
  } by {
    pass_is_moved(need, bookings, period, move, others, after)
  }
}

// Dropping empty bookings changes no pass.
pub proof fn still_no_move_helps(need: Need, chosen: [Booking]) {
  spec kept = chosen.filter(booking => not booking.days.is_empty())

  require no_move_helps(need, chosen)

  claim no_move_helps(need, kept)

  prove every satellite: Satellite {
    every day: Day {
      has_pass(chosen, satellite, day) == has_pass(kept, satellite, day)
    }
  }

  prove every period in need.periods() {
    every move: Move {
      would_help(move, need, kept, period) == would_help(move, need, chosen, period)
    }
  } by {
    same_passes_same_chances(need, chosen, kept, period)
  }
}
