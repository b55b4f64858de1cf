// The chance of a usable view, given the pictures that are booked.
//
// A day has one sky, so it gives one chance, however many satellites pass. Different days are taken
// to have independent skies.
import ./calendar { Day, Period }
import ./need { Need }
import ./satellites { Satellite }
import ./sky { Percent }

// Chances are counted in billionths, so that comparing them is exact.
pub const certain = 1_000_000_000
pub const one_percent = certain / 100

pub type Chance = Int where 0 <= it <= certain

// The days on which one satellite photographs the whole area.
pub data Booking { satellite: Satellite, days: Set<Day> }

// The chance that this booking alone gives a usable view on this day.
pub fn Booking.chance_on(self, need: Need, day: Day, clear: Percent) -> Percent {
  if need.can_use(@satellite) and @days.has(day) { @satellite.sensor.chance(clear) } else { 0 }
}

// Whatever sky one sensor sees through, a better one does too. So the day's chance is that of its
// best pass, and the other passes add nothing.
pub fn day_chance(need: Need, bookings: [Booking], day: Day, clear: Percent) -> Percent {
  claim every booking in bookings { booking.chance_on(need, day, clear) <= result }
  claim result == 0 or (any booking in bookings { booking.chance_on(need, day, clear) == result })

  var best: Percent = 0
  for booking in bookings { best = max(best, booking.chance_on(need, day, clear)) }
  best
}

pub fn day_chances(need: Need, bookings: [Booking], period: Period) -> List<Percent> {
  claim result.size == period.end - period.first
  claim every i, today in result {
    today == day_chance(need, bookings, period.first + i, need.place.clear_days(period.month))
  }

  clear = need.place.clear_days(period.month)
  List.filled_by(
    period.end - period.first,
    i => day_chance(need, bookings, period.first + i, clear),
  )
}

// A day is as good as each usable sensor that's booked for it, and no better than the best of them.
pub proof fn sensors_set_the_day(need: Need, bookings: [Booking], day: Day, clear: Percent) {
  spec today = day_chance(need, bookings, day, clear)
  spec overhead =
    bookings.filter(booking => need.can_use(booking.satellite) and booking.days.has(day))

  claim every booking in overhead { booking.satellite.sensor.chance(clear) <= today }
  claim today == 0 or (any booking in overhead { booking.satellite.sensor.chance(clear) == today })
}

// The chance of still having no view, after one more day. It's rounded up, so that the chance of a
// view is never overstated.
pub fn miss_after(miss: Chance, day_chance: Percent) -> Chance {
  claim 0 <= result * 100 - miss * (100 - day_chance) < 100
  claim result <= miss

  (miss * (100 - day_chance) + 99) / 100
}

// Rounding never lets a worse start or a worse day come out ahead.
pub proof fn better_days_miss_less(
  miss: Chance,
  day: Percent,
  worse_miss: Chance,
  worse_day: Percent,
) {
  require miss <= worse_miss and day >= worse_day
  claim miss_after(miss, day) <= miss_after(worse_miss, worse_day)
}

// The chance of no view on any day from the period's first until just before `end`.
pub spec fn miss_until(need: Need, bookings: [Booking], period: Period, end: Int) -> Chance {
  require period.first <= end <= period.end
  decreases end - period.first

  if end == period.first { return certain }
  today = day_chance(need, bookings, end - 1, need.place.clear_days(period.month))
  miss_after(miss_until(need, bookings, period, end - 1), today)
}

// The chance of at least one usable view in the period.
pub fn period_chance(need: Need, bookings: [Booking], period: Period) -> Chance {
  claim result == certain - miss_until(need, bookings, period, period.end)

  clear = need.place.clear_days(period.month)
  var miss: Chance = certain
  for day in period.first..period.end {
    // Each day is taken once, whatever passes on it.
    invariant miss == miss_until(need, bookings, period, day)

    miss = miss_after(miss, day_chance(need, bookings, day, clear))
  }

  certain - miss
}

fn confidence_as_chance(need: Need) -> Chance { need.confidence * one_percent }

// Whether a period with this chance is covered.
pub fn reaches_confidence(need: Need, chance: Chance) -> Bool {
  chance >= confidence_as_chance(need)
}

// A period that can't reach the confidence aims for its best chance, or else is left to free
// passes.
pub fn aim_for(need: Need, best: Chance) -> Chance {
  if reaches_confidence(need, best) { return confidence_as_chance(need) }
  if need.buys_long_shots { best } else { 0 }
}

// Rounds down, so that 79.9% doesn't read as reaching 80%.
pub fn whole_percent(chance: Chance) -> Percent {
  claim result * certain <= 100 * chance < (result + 1) * certain

  chance / one_percent
}

spec fn is_sharp_enough(need: Need, satellite: Satellite) -> Bool {
  3 * satellite.pixel_cm <= 100 * need.subject_meters
}

// Two sets of bookings that are as good as each other on every day are as good over the period.
pub proof fn same_days_same_chance(
  need: Need,
  some_bookings: [Booking],
  others: [Booking],
  period: Period,
) {
  spec clear = need.place.clear_days(period.month)

  require every day in period.first..period.end {
    day_chance(need, some_bookings, day, clear) == day_chance(need, others, day, clear)
  }

  claim period_chance(need, some_bookings, period) == period_chance(need, others, period)
}

// Whether the second lot of bookings has each usable pass of the first.
pub spec fn has_passes_of(need: Need, fewer: [Booking], more: [Booking]) -> Bool {
  every booking in fewer {
    every day in booking.days {
      not need.can_use(booking.satellite)
        or (any other in more { other.satellite == booking.satellite and other.days.has(day) })
    }
  }
}

// Booking more passes never lowers a period's chance.
pub proof fn more_passes_never_hurt(need: Need, fewer: [Booking], more: [Booking], period: Period) {
  require has_passes_of(need, fewer, more)
  claim period_chance(need, fewer, period) <= period_chance(need, more, period)

  more_passes_miss_less(need, fewer, more, period, period.end)
}

proof fn more_passes_miss_less(
  need: Need,
  fewer: [Booking],
  more: [Booking],
  period: Period,
  end: Int,
) {
  require has_passes_of(need, fewer, more) and period.first <= end <= period.end
  decreases end - period.first
  claim miss_until(need, more, period, end) <= miss_until(need, fewer, period, end)

  if end > period.first {
    more_passes_miss_less(need, fewer, more, period, end - 1)
    clear = need.place.clear_days(period.month)
    better_days_miss_less(
      miss_until(need, more, period, end - 1),
      day_chance(need, more, end - 1, clear),
      miss_until(need, fewer, period, end - 1),
      day_chance(need, fewer, end - 1, clear),
    )
  }
}

// A source that's too coarse never counts: taking every such booking away changes no chance.
pub proof fn coarse_sources_never_count(need: Need, bookings: [Booking], period: Period) {
  spec sharp = bookings.filter(booking => is_sharp_enough(need, booking.satellite))
  claim period_chance(need, bookings, period) == period_chance(need, sharp, period)

  same_days_same_chance(need, bookings, sharp, period)
}

// If every source is too coarse, there's no chance at all.
pub proof fn coarse_sources_see_nothing(need: Need, bookings: [Booking], period: Period) {
  require every booking in bookings { not is_sharp_enough(need, booking.satellite) }
  claim period_chance(need, bookings, period) == 0

  prove every end in period.first..=period.end {
    miss_until(need, bookings, period, end) == certain
  }
}

// Passes on one day share its cloud: a booking adds nothing if each of its days already has a
// usable pass with the same kind of sensor.
pub proof fn second_passes_add_nothing(
  need: Need,
  bookings: [Booking],
  extra: Booking,
  period: Period,
) {
  require bookings.size < Size.max_items()
  require every day in extra.days {
    any booking in bookings {
      booking.days.has(day)
        and need.can_use(booking.satellite)
        and booking.satellite.sensor == extra.satellite.sensor
    }
  }

  claim period_chance(need, bookings + [extra], period) == period_chance(need, bookings, period)

  same_days_same_chance(need, bookings + [extra], bookings, period)
}

// However many cameras pass on a single day, they can't beat the chance that the day is clear.
pub proof fn one_day_is_one_chance(need: Need, bookings: [Booking], only_day: Day, period: Period) {
  spec best = need.place.clear_days(period.month) * one_percent

  require every booking in bookings {
    booking.satellite.sensor == :camera and (every day in booking.days { day == only_day })
  }

  claim period_chance(need, bookings, period) <= best

  prove every end in period.first..=period.end {
    miss_until(need, bookings, period, end)
      >= if end <= only_day { certain } else { certain - best }
  }
}
